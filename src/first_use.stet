// Moves a model's vertices into the order in which its triangles first use them.
part proofs/first_use

import ./drawing { Batch, Drawing, Table, uses_in_order }
import ./moving { move_in_place }
import ./orders { are_places }
import ./paint

// The tables don't affect each other, so each gets a core.
pub fn arrange(edit drawing: Drawing) {
  proved require drawing.is_well_formed()
  claim identical(drawing, Drawing { ..old drawing, tables: drawing.tables })

  // Every corner has the same vertex and the same paint as before, and no vertex is lost or
  // altered.
  claim every kind, table in drawing.tables { has_same_vertices(table, (old drawing.tables)[kind]) }

  // No vertex is used before the one that's ahead of it.
  claim every table in drawing.tables { is_in_first_use_order(table, drawing.batches) }

  drawing.tables.parallel_each((done, edit table) => {
    invariant every kind in 0..done {
      has_same_vertices(drawing.tables[kind], (old drawing.tables)[kind])
        and is_listed_in_order(drawing.tables[kind].numbers)
    }

    arrange_table(edit table)
  })

  prove every kind, table in drawing.tables { is_in_first_use_order(table, drawing.batches) } by {
    prove has_same_corners(table, (old drawing.tables)[kind])
    uses_follow_lists(table, drawing.batches)
  }
}

spec fn has_same_vertices(table: Table, before: Table) -> Bool {
  has_same_corners(table, before) and is_permutation(table.all_vertices(), before.all_vertices())
}

// Whether each listed corner has the same vertex in both tables.
spec fn has_same_corners(table: Table, before: Table) -> Bool {
  table.numbers.size == before.numbers.size and every batch, numbers in table.numbers {
    given = before.numbers[batch]
    numbers.size == given.size and every at, number in numbers {
      table.vertex(number) == before.vertex(given[at]) and (number == 0) == (given[at] == 0)
    }
  }
}

pub spec fn is_in_first_use_order(table: Table, batches: [Batch]) -> Bool {
  every batch, one in batches {
    every at, use in one.uses {
      number = table.number_for(batch, use)
      number <= 1 or is_drawn_before(table, batches, batch, at, Int(number) - 1)
    }
  }
}

spec fn is_drawn_before(table: Table, batches: [Batch], batch: Int, at: Int, number: Int) -> Bool {
  any earlier, one in batches {
    any i, use in one.uses {
      (earlier < batch or (earlier == batch and i < at))
        and table.number_for(earlier, use) == number
    }
  }
}

fn arrange_table(edit table: Table) {
  claim has_same_vertices(table, old table) and is_listed_in_order(table.numbers)

  var places = renumber(edit table.numbers, table.vertices.size)
  spec new_numbers = places
  if not table.colors.is_empty() {
    var color_places = copy places[1..]
    move_in_place(edit table.colors, paint.color_size, edit color_places)
  }

  table.vertices.move_to(edit places[1..])
  prove orders.is_moved((old table).all_vertices(), table.all_vertices(), new_numbers[1..])
  proof orders.moving_loses_nothing(
    (old table).all_vertices(),
    table.all_vertices(),
    new_numbers[1..],
  )
}

// How many corners ahead their new numbers are asked for.
const lookahead = 32

// Gives the vertices new numbers as they come, and returns those by the old ones. Vertices that no
// triangle uses go last, in their old order.
fn renumber(edit batches: [List<u32>], vertex_count: Size) -> List<u32> {
  claim result.size == vertex_count + 1 and result[0] == 0 and are_places(result[1..])
  claim every batch, numbers in batches { is_renumbered(numbers, (old batches)[batch], result) }
  claim is_listed_in_order(batches)

  var new_numbers = List.filled(vertex_count + 1, u32(0)), count = u32(0)
  for batch in 0..batches.size {
    invariant new_numbers.size == vertex_count + 1 and has_given(new_numbers, count)
    invariant every later in batch..batches.size { batches[later] == (old batches)[later] }
    invariant is_listed_in_order(batches[..batch]) and has_all_up_to(batches[..batch], [], count)

    spec earlier = batches[..batch]
    edit numbers = batches[batch]
    spec given = numbers
    for at in 0..numbers.size {
      invariant numbers.size == given.size and numbers[at..] == given[at..]
      invariant is_renumbered(numbers[..at], given[..at], new_numbers)
      invariant follows_in_order(earlier, numbers[..at])
        and has_all_up_to(earlier, numbers[..at], count)

      if numbers.get(at + lookahead) is some(later) { new_numbers.prefetch(later) }
      vertex = numbers[at]
      known = new_numbers[vertex]
      is_new = (known == 0) & (vertex != 0)
      count += u32(is_new)
      new_number = if is_new { count } else { known }
      (new_numbers[vertex], numbers[at]) = (new_number, new_number)
    }

    prove batches[..batch + 1] == earlier + [batches[batch]]
  }

  if count == vertex_count { return new_numbers }
  spec of_used = new_numbers
  for vertex in 1..new_numbers.size {
    invariant has_given(new_numbers, count) and keeps_given(new_numbers, of_used)

    if new_numbers[vertex] != 0 { continue }
    count += 1
    new_numbers[vertex] = count
  }

  new_numbers
}
