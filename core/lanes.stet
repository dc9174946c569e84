// Keeps some of a vector's eight lanes, and moves them to its front without a branch.

pub type Lane = Int where 0 <= it < 8

// For each byte, the positions of its set bits, and then zeros.
const set_bits: List<[u32; 8]> = List.filled_by(256, byte => {
  var positions = [u32(0); 8], count = 0
  for bit in 0..8 {
    if ((byte >> bit) & 1) == 1 {
      positions[count] = u32(bit)
      count += 1
    }
  }

  positions
})

// Returns the lanes whose bits are set in `kept`, in order. The lanes after them mean nothing.
pub inline fn packed(lanes: [u32; 8], kept: u8) -> [u32; 8] {
  claim result[..kept.count_ones()] == kept_lanes(lanes, kept, 8)

  positions = set_bits[kept]
  var front = [u32(0); 8]
  for k in 0..8 { front[k] = lanes[Int(positions[k] & 7)] }
  prove every k in 0..8 {
    if has_bit(kept, k) { front[rank(kept, k)] == lanes[k] }
  } by {
    table_is_right(kept, k)
  }

  prove every k in 0..9 { front[..rank(kept, k)] == kept_lanes(lanes, kept, k) }
  front
}

// Writes `first` plus the position of each set bit, and returns how many there are.
pub inline fn write_set_bits(bits: u64, first: u32, edit out: [u32]) -> Size {
  require out.size == 64, first < 1 << 31

  var count: Size = 0
  for byte in 0..8 {
    kept = u8.wrap(bits >> (8 * byte))
    positions = set_bits[kept]
    for k in 0..8 { out[count + k] = first + u32(8 * byte) + (positions[k] & 7) }
    count += kept.count_ones()
  }

  count
}

// Those of the first `count` lanes whose bits are set.
pub spec fn kept_lanes(lanes: [u32], kept: u8, count: Int) -> [u32] {
  if not (0 < count <= lanes.size) { return [] }
  earlier = kept_lanes(lanes, kept, count - 1)
  if has_bit(kept, count - 1) { earlier + [lanes[count - 1]] } else { earlier }
}

// How many of the bits below `position` are set. If that bit is set too, it's where its lane goes.
spec fn rank(kept: u8, position: Int) -> Int {
  claim 0 <= result <= max(position, 0)

  if position <= 0 { 0 } else { rank(kept, position - 1) + Int(has_bit(kept, position - 1)) }
}

proof fn table_is_right(kept: u8, k: Lane) {
  claim if has_bit(kept, k) { set_bits[kept][rank(kept, k)] == k }

  cases kept, k
}
