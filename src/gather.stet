// Brings each reordered part's runs together, and leaves the kept parts' runs as they are.
import ./model { Run, drawn_by, turns_follow_runs }
import ./reorder_rules { Outcome, are_all_kept, is_kept, kept_turns }

// Joins a reordered part's runs where the first one was, so that a viewer draws it in one go. Runs
// with a material aren't joined to those without, because OBJ can't unset a material.
pub fn gathered(runs: [Run], outcomes: [Outcome]) -> List<Run> {
  claim every run in result { run.part < outcomes.size }
  claim every part in 0..outcomes.size { drawn_by(result, part) == drawn_by(runs, part) }
  claim kept_turns(result, outcomes) == kept_turns(runs, outcomes)
  claim if are_all_kept(outcomes) { result == runs }

  var joined = List<Run>(), places = Map<(Size, Bool), Size>()
  for at, run in runs {
    invariant every key, place in places { place < joined.size and joined[place].part == key.0 }
    invariant every one in joined { one.part < outcomes.size }
    invariant kept_runs(joined, outcomes) == kept_runs(runs[..at], outcomes)

    place = if outcomes[run.part].verdict is :reordered {
      places.get_or_insert((run.part, run.has_material), joined.size)
    } else {
      joined.size
    }

    if place == joined.size { joined.push(run) } else { joined[place].size += run.size }
  }

  proof turns_follow_runs(runs, part => is_kept(part, outcomes))
  proof turns_follow_runs(joined, part => is_kept(part, outcomes))
  joined
}

spec fn kept_runs(runs: [Run], outcomes: [Outcome]) -> List<Run> {
  runs.filter(run => is_kept(run.part, outcomes))
}
