part of last

// Which triangles one side draws, and in what sequence, depends only on its own runs.
proof fn sides_follow_runs(runs: [Run], is_last: [Bool], side: Bool) {
  claim turns_on_side(runs, is_last, side) == turns_of(runs_on_side(runs, is_last, side))
  claim every part: Int {
    drawn_by(runs_on_side(runs, is_last, side), part)
      == if side_of(part, is_last) == side { drawn_by(runs, part) } else { 0 }
  }

  if runs.last() is some(run) {
    sides_follow_runs(runs[..runs.size - 1], is_last, side)
    start = drawn_by(runs[..runs.size - 1], run.part)
    added = turns(run.part, start, start + run.size)
    prove added.filter(turn => side_of(turn.part, is_last) == side)
      == if side_of(run.part, is_last) == side { added } else { [] }
  }
}

// Runs draw the same triangles after those of other parts as they do alone.
proof fn turns_join(earlier: [Run], later: [Run]) {
  require every run in later { drawn_by(earlier, run.part) == 0 }
  claim turns_of(earlier + later) == turns_of(earlier) + turns_of(later)

  if later.size > 0 { turns_join(earlier, later[..later.size - 1]) }
}
