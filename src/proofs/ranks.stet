part of ranks

spec fn rank_in(spans: [Span], at: Int, ranks: Ranks) -> u32 {
  if 0 <= at < spans.size { rank_of(spans[at].look, ranks) } else { 0 }
}

proof fn looks_move_with_spans(sorted: [Span], spans: [Span]) {
  require is_permutation(sorted, spans)
  claim is_permutation(looks_in(sorted), looks_in(spans))

  prove every look: u32 {
    looks_in(sorted).count_of(look) == looks_in(spans).count_of(look)
  } by {
    count_of_look(sorted, look)
  }
}

spec fn size_with(span: Span, look: u32) -> Int {
  model.repeated(span.look, span.size).count_of(look)
}

proof fn count_of_look(spans: [Span], look: u32) {
  claim looks_in(spans).count_of(look) == spans.sum(span => size_with(span, look))
}
