part of first_use

// Whether `count` vertices have new numbers, which are different and go up to `count`.
spec fn has_given(new_numbers: [u32], count: Int) -> Bool {
  new_numbers.size > 0
    and new_numbers[0] == 0
    and new_numbers.count(number => number != 0) == count
    and (every number in new_numbers { number <= count })
    and every i, number in new_numbers {
      every j in 0..i { number == 0 or new_numbers[j] != number }
    }
}

spec fn keeps_given(new_numbers: [u32], before: [u32]) -> Bool {
  new_numbers.size == before.size
    and every vertex, number in before { number == 0 or new_numbers[vertex] == number }
}

spec fn is_renumbered(numbers: [u32], given: [u32], new_numbers: [u32]) -> Bool {
  numbers.size == given.size and every at, vertex in given {
    vertex < new_numbers.size
      and numbers[at] == new_numbers[vertex]
      and (vertex == 0) == (numbers[at] == 0)
  }
}

// First-use order, in the batches' lists of corners.
spec fn is_listed_in_order(batches: [List<u32>]) -> Bool {
  opaque
  every batch, numbers in batches { follows_in_order(batches[..batch], numbers) }
}

spec fn follows_in_order(earlier: [List<u32>], numbers: [u32]) -> Bool {
  opaque
  every at, number in numbers {
    number <= 1 or is_listed(earlier, numbers, at, Int(number) - 1)
  }
}

spec fn has_all_up_to(earlier: [List<u32>], numbers: [u32], count: Int) -> Bool {
  opaque
  every number in 1..count + 1 { is_listed(earlier, numbers, numbers.size, number) }
}

spec fn is_listed(earlier: [List<u32>], numbers: [u32], end: Int, number: Int) -> Bool {
  is_in_a_batch(earlier, number) or any at, other in numbers { at < end and other == number }
}

spec fn is_in_a_batch(batches: [List<u32>], number: Int) -> Bool {
  any numbers in batches {
    any other in numbers { other == number }
  }
}

// A batch lists its corners as it first uses them, so the order of the lists is that of the uses.
proof fn uses_follow_lists(table: Table, batches: [Batch]) {
  require is_listed_in_order(table.numbers), table.numbers.size == batches.size
  require every at, batch in batches { uses_in_order(batch.uses, table.numbers[at].size) }
  claim is_in_first_use_order(table, batches)
}
