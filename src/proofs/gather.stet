part of gather

spec fn kept_runs(runs: [Run], outcomes: [Outcome]) -> List<Run> {
  runs.filter(run => is_kept(run.part, outcomes))
}

// Which triangles the kept parts draw, and in what sequence, depends only on their own runs.
proof fn kept_turns_follow_runs(runs: [Run], outcomes: [Outcome]) {
  claim kept_turns(runs, outcomes) == turns_of(kept_runs(runs, outcomes))
  claim every part: Int {
    if is_kept(part, outcomes) {
      drawn_by(kept_runs(runs, outcomes), part) == drawn_by(runs, part)
    }
  }

  if runs.last() is some(last) {
    kept_turns_follow_runs(runs[..runs.size - 1], outcomes)
    start = drawn_by(runs[..runs.size - 1], last.part)
    added = model.turns(last.part, start, start + last.size)
    prove added.filter(turn => is_kept(turn.part, outcomes))
      == if is_kept(last.part, outcomes) { added } else { [] }
  }
}
