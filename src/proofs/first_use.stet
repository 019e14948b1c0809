part of first_use

// Whether `count` vertices have new numbers, which are different and go up to `count`.
spec fn has_given(new_numbers: [u32], count: Int) -> Bool {
  new_numbers.size > 0
    and new_numbers[0] == 0
    and new_numbers.count(number => number != 0) == count
    and (every number in new_numbers { number <= count })
    and every i, number in new_numbers {
      every j in 0..i { number == 0 or new_numbers[j] != number }
    }
}

spec fn keeps_given(new_numbers: [u32], before: [u32]) -> Bool {
  new_numbers.size == before.size
    and every vertex, number in before { number == 0 or new_numbers[vertex] == number }
}

spec fn is_renumbered(numbers: [u32], given: [u32], new_numbers: [u32]) -> Bool {
  numbers.size == given.size and every at, vertex in given {
    vertex < new_numbers.size
      and numbers[at] == new_numbers[vertex]
      and (vertex == 0) == (numbers[at] == 0)
  }
}

proof fn counts_the_given(new_numbers: [u32], count: Int) {
  require has_given(new_numbers, count)
  claim count < new_numbers.size
  claim if count == new_numbers.size - 1 {
    every number in new_numbers[1..] { number != 0 }
  }

  prove count == new_numbers[1..].count(number => number != 0)
}

// First-use order, in the batches' lists of corners.
spec fn is_listed_in_order(batches: [List<u32>]) -> Bool {
  opaque
  every batch, numbers in batches { follows_in_order(batches[..batch], numbers) }
}

spec fn follows_in_order(earlier: [List<u32>], numbers: [u32]) -> Bool {
  opaque
  every at, number in numbers {
    number <= 1 or is_listed(earlier, numbers, at, Int(number) - 1)
  }
}

spec fn has_all_up_to(earlier: [List<u32>], numbers: [u32], count: Int) -> Bool {
  opaque
  every number in 1..count + 1 { is_listed(earlier, numbers, numbers.size, number) }
}

spec fn is_listed(earlier: [List<u32>], numbers: [u32], end: Int, number: Int) -> Bool {
  is_in_a_batch(earlier, number) or any at, other in numbers { at < end and other == number }
}

spec fn is_in_a_batch(batches: [List<u32>], number: Int) -> Bool {
  any numbers in batches {
    any other in numbers { other == number }
  }
}

proof fn one_more_number(earlier: [List<u32>], numbers: [u32], count: Int, number: u32) {
  require follows_in_order(earlier, numbers),
    has_all_up_to(earlier, numbers, count),
    number <= count + 1
  claim follows_in_order(earlier, numbers + [number])
  claim has_all_up_to(earlier, numbers + [number], max(count, Int(number)))

  prove (numbers + [number])[numbers.size] == number
  prove every at, other in numbers { (numbers + [number])[at] == other }
  prove number <= 1 or is_listed(earlier, numbers, numbers.size, Int(number) - 1)
}

proof fn one_more_batch(earlier: [List<u32>], numbers: [u32]) {
  spec all = earlier + [numbers]

  require is_listed_in_order(earlier), follows_in_order(earlier, numbers)

  claim is_listed_in_order(all)
  claim every count: u32 {
    if has_all_up_to(earlier, numbers, count) { has_all_up_to(all, [], count) }
  }

  prove all[earlier.size] == numbers and all[..earlier.size] == earlier
  prove every at, other in earlier { all[at] == other and all[..at] == earlier[..at] }
}

// A batch lists its corners as it first uses them, so the order of the lists is that of the uses.
proof fn uses_follow_lists(table: Table, batches: [Batch]) {
  require is_listed_in_order(table.numbers), table.numbers.size == batches.size
  require every at, batch in batches { uses_in_order(batch.uses, table.numbers[at].size) }
  claim is_in_first_use_order(table, batches)

  prove every batch, one in batches {
    every at, use in one.uses {
      table.number_for(batch, use) <= 1
        or is_drawn_before(table, batches, batch, at, Int(table.number_for(batch, use)) - 1)
    }
  } by {
    one_use_follows(table, batches, batch, at)
  }
}

proof fn one_use_follows(table: Table, batches: [Batch], batch: Int, at: Int) {
  spec use = batches[batch].uses[at]
  spec wanted = Int(table.number_for(batch, use)) - 1

  require is_listed_in_order(table.numbers), table.numbers.size == batches.size
  require every i, one in batches { uses_in_order(one.uses, table.numbers[i].size) }
  require 0 <= batch < batches.size, 0 <= at < batches[batch].uses.size

  claim wanted <= 0 or is_drawn_before(table, batches, batch, at, wanted)

  if wanted <= 0 { return }
  prove follows_in_order(table.numbers[..batch], table.numbers[batch])
  prove is_listed(table.numbers[..batch], table.numbers[batch], use, wanted)
  prove every earlier in 0..batch + 1 {
    every i, number in table.numbers[earlier] {
      if earlier < batch or i < use { is_drawn_before(table, batches, batch, at, number) }
    }
  } by {
    uses = batches[earlier].uses
    prove is_used_before(uses, if earlier < batch { uses.size } else { at }, i)
  }
}
