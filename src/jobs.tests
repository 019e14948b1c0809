test "the largest start first, and each comes back to its place" (given: List<u8>) {
  sizes = given.map(size => Int(size))
  all = largest_first(List.filled_by(sizes.size, at => at), sizes)
  expect all.items.map(at => sizes[at]) == sizes.sorted().reversed()
  expect all.into_given_order() == List.filled_by(sizes.size, at => at)
}
