part of model

// Runs that draw all of a part draw each of its triangles once, and in the part's own sequence.
pub proof fn each_is_drawn_once(runs: [Run], part: Int) {
  claim turns_of(runs).filter(turn => turn.part == part) == turns(part, 0, drawn_by(runs, part))

  if runs.last() is some(last) {
    each_is_drawn_once(runs[..runs.size - 1], part)
    start = drawn_by(runs[..runs.size - 1], last.part)
    added = turns(last.part, start, start + last.size)
    prove added.filter(turn => turn.part == part) == if last.part == part { added } else { [] }
  }
}

pub proof fn draws_at_least_each_part(runs: [Run]) {
  claim every part: Int { turns_of(runs).size >= drawn_by(runs, part) }

  if runs.size > 0 { draws_at_least_each_part(runs[..runs.size - 1]) }
}

pub proof fn span_has_its_look(spans: [Span], number: Int) {
  require 0 <= number < spans.size
  decreases spans.size
  claim span_start(spans, number + 1) == span_start(spans, number) + spans[number].size
  claim span_start(spans, number + 1) <= looks_in(spans).size
  claim every at in span_start(spans, number)..span_start(spans, number + 1) {
    looks_in(spans)[at] == spans[number].look
  }

  if number + 1 < spans.size { span_has_its_look(spans[..spans.size - 1], number) }
}

// Which triangles some of the parts draw, and in what sequence, depends only on their own runs.
pub proof fn turns_follow_runs(runs: [Run], is_chosen: fn(Int) -> Bool) {
  spec own = runs.filter(run => is_chosen(run.part))

  claim turns_of(runs).filter(turn => is_chosen(turn.part)) == turns_of(own)
  claim every part: Int {
    drawn_by(own, part) == if is_chosen(part) { drawn_by(runs, part) } else { 0 }
  }

  if runs.last() is some(last) {
    turns_follow_runs(runs[..runs.size - 1], is_chosen)
    start = drawn_by(runs[..runs.size - 1], last.part)
    added = turns(last.part, start, start + last.size)
    prove added.filter(turn => is_chosen(turn.part))
      == if is_chosen(last.part) { added } else { [] }
  }
}

// Runs draw the same triangles after those of other parts as they do alone.
pub proof fn turns_join(earlier: [Run], later: [Run]) {
  require every run in later { drawn_by(earlier, run.part) == 0 }
  claim turns_of(earlier + later) == turns_of(earlier) + turns_of(later)

  if later.size > 0 { turns_join(earlier, later[..later.size - 1]) }
}
