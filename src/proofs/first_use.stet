part of first_use

// Whether each listed corner has the same vertex in both tables.
spec fn has_same_corners(table: Table, before: Table) -> Bool {
  table.numbers.size == before.numbers.size and every batch, numbers in table.numbers {
    given = before.numbers[batch]
    numbers.size == given.size
      and every at, number in numbers { table.vertex(number) == before.vertex(given[at]) }
  }
}

// Whether `count` vertices have new numbers, which are different and go up to `count`.
spec fn has_given(new_numbers: [u32], count: Int) -> Bool {
  new_numbers.size > 0
    and new_numbers[0] == 0
    and new_numbers.count(number => number != 0) == count
    and (every number in new_numbers { number <= count })
    and every i, number in new_numbers {
      every j in 0..i { number == 0 or new_numbers[j] != number }
    }
}

spec fn keeps_given(new_numbers: [u32], before: [u32]) -> Bool {
  new_numbers.size == before.size
    and every vertex, number in before { number == 0 or new_numbers[vertex] == number }
}

spec fn is_renumbered(numbers: [u32], given: [u32], new_numbers: [u32]) -> Bool {
  numbers.size == given.size and every at, vertex in given {
    vertex < new_numbers.size
      and numbers[at] == new_numbers[vertex]
      and (vertex == 0) == (numbers[at] == 0)
  }
}

proof fn counts_the_given(new_numbers: [u32], count: Int) {
  require has_given(new_numbers, count)
  claim count < new_numbers.size
  claim if count == new_numbers.size - 1 {
    every number in new_numbers[1..] { number != 0 }
  }

  prove count == new_numbers[1..].count(number => number != 0)
}
