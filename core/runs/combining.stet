// Combines two rows, pixel by pixel, without unpacking them.
part of runs

// Applies `rule` to each pair of pixels, in time that depends only on the number of runs.
pub inline fn combined(
  a: SharedRow,
  b: SharedRow,
  rule: fn(Coverage, Coverage) -> Coverage,
) -> SharedRow {
  require a.width() == b.width()
  spec suits_shortcuts = every flat: Coverage {
    is_known_by_its_ends(ours => rule(ours, flat))
      and is_known_by_its_ends(theirs => rule(flat, theirs))
  }

  claim result.width() == a.width()
  claim if suits_shortcuts {
    every x in 0..a.width() {
      result.coverage_at(x) == rule(a.coverage_at(x), b.coverage_at(x))
    }
  }

  if b.runs.size == 1 and keeps(ours => rule(ours, b.runs[0].coverage())) { return a }
  if a.runs.size == 1 and keeps(theirs => rule(a.runs[0].coverage(), theirs)) { return b }
  var row = Row(), i: Size = 0, j: Size = 0
  row.reserve(a.runs.size + b.runs.size)
  while i < a.runs.size {
    invariant row.width() <= a.width()
    invariant i == a.index_at(row.width()) and j == b.index_at(row.width())
    invariant if suits_shortcuts {
      every x in 0..row.width() {
        row.coverage_at(x) == rule(a.coverage_at(x), b.coverage_at(x))
      }
    }

    decreases a.width() - row.width()

    (ours, theirs) = (a.runs[i], b.runs[j])
    if a.runs.get(i + many) is some(later) and later.end() < theirs.end() {
      i += row.extend_until(theirs.end(), a, i, each => rule(each, theirs.coverage()))
    } else if b.runs.get(j + many) is some(later) and later.end() < ours.end() {
      j += row.extend_until(ours.end(), b, j, each => rule(ours.coverage(), each))
    } else {
      end = min(ours.end(), theirs.end())
      row.fill_to(end, rule(ours.coverage(), theirs.coverage()))
      i += Int(ours.end() == end)
      j += Int(theirs.end() == end)
    }
  }

  if row.runs.size < (a.runs.size + b.runs.size) * 7 / 8 - many { row.runs.shrink_to_fit() }
  Frozen.of(row)
}

// With more runs than this beside one of the other row's, they're worth taking together.
const many = 8

inline fn keeps(change: fn(Coverage) -> Coverage) -> Bool {
  change(0) == 0 and change(full) == full
}

// The shortcuts only try a change on 0 and `full`. So if it keeps both it has to keep every
// coverage, and if it gives them one answer it has to give that for all.
pub spec fn is_known_by_its_ends(change: fn(Coverage) -> Coverage) -> Bool {
  every coverage: Coverage {
    (if change(0) == 0 and change(full) == full { change(coverage) == coverage })
      and (if change(0) == change(full) { change(coverage) == change(0) })
  }
}

// Adds another row's runs from `first` on that end before a column, with their coverage changed.
// Returns how many there were.
inline fn Row.extend_until(
  edit self,
  column: Position,
  other: Row,
  first: Size,
  change: fn(Coverage) -> Coverage,
) -> Size {
  proved require first == other.index_at(@width()) and first < other.index_at(column - 1)
  claim old @width() < @width() < column and @width() <= other.width()
  claim first + result == other.index_at(@width())
  claim if is_known_by_its_ends(change) {
    every x in 0..@width() {
      @coverage_at(x)
        == if x < old @width() { (old self).coverage_at(x) } else { change(other.coverage_at(x)) }
    }
  }

  taken = other.runs[first..other.index_at(column - 1)]
  if keeps(change) {
    @extend(taken)
  } else if change(0) == change(full) {
    @fill_to(taken[taken.size - 1].end(), change(0))
  } else {
    for k, run in taken {
      invariant @width() == if k == 0 { old @width() } else { taken[k - 1].end() }
      invariant every x in 0..@width() {
        @coverage_at(x)
          == if x < old @width() { (old self).coverage_at(x) } else { change(other.coverage_at(x)) }
      }

      @fill_to(run.end(), change(run.coverage()))
    }
  }

  taken.size
}
