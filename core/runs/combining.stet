// Combines two rows, pixel by pixel, without unpacking them.
part of runs

// Applies `rule` to each pair of pixels, in time that depends only on the number of runs. Where one
// side is flat, the rule has to leave the other as it is if it does so for both 0 and `full`, and
// has to give one answer if it gives those the same.
pub inline fn combined(
  a: SharedRow,
  b: SharedRow,
  rule: fn(Coverage, Coverage) -> Coverage,
) -> SharedRow {
  require a.width() == b.width()

  if b.runs.size == 1 and keeps(ours => rule(ours, b.runs[0].coverage())) { return a }
  if a.runs.size == 1 and keeps(theirs => rule(a.runs[0].coverage(), theirs)) { return b }
  var row = Row(), i: Size = 0, j: Size = 0
  row.reserve(a.runs.size + b.runs.size)
  while i < a.runs.size {
    (ours, theirs) = (a.runs[i], b.runs[j])
    if a.runs.get(i + many) is some(later) and later.end() < theirs.end() {
      i += row.extend_until(theirs.end(), a, i, each => rule(each, theirs.coverage()))
    } else if b.runs.get(j + many) is some(later) and later.end() < ours.end() {
      j += row.extend_until(ours.end(), b, j, each => rule(ours.coverage(), each))
    } else {
      end = min(ours.end(), theirs.end())
      row.fill_to(end, rule(ours.coverage(), theirs.coverage()))
      i += Int(ours.end() == end)
      j += Int(theirs.end() == end)
    }
  }

  if row.runs.size < (a.runs.size + b.runs.size) * 7 / 8 - many { row.runs.shrink_to_fit() }
  Frozen.of(row)
}

// With more runs than this beside one of the other row's, they're worth taking together.
const many = 8

inline fn keeps(change: fn(Coverage) -> Coverage) -> Bool {
  change(0) == 0 and change(full) == full
}

// Adds another row's runs from `first` on that end before a column, with their coverage changed.
// Returns how many there were.
inline fn Row.extend_until(
  edit self,
  column: Position,
  other: Row,
  first: Size,
  change: fn(Coverage) -> Coverage,
) -> Size {
  taken = other.runs[first..other.index_at(column - 1)]
  if keeps(change) {
    @extend(taken)
  } else if change(0) == change(full) {
    @fill_to(taken[taken.size - 1].end(), change(0))
  } else {
    for run in taken { @fill_to(run.end(), change(run.coverage())) }
  }

  taken.size
}
