// Moves a model's vertices into the order in which its triangles first use them.
part proofs/first_use

import ./drawing { Drawing, Table }
import ./moving { move_in_place }
import ./orders { are_places }
import ./paint

// The tables don't affect each other, so each gets a core.
pub fn arrange(edit drawing: Drawing) {
  drawing.tables.parallel_each((_, edit table) => arrange_table(edit table))
}

fn arrange_table(edit table: Table) {
  // Every corner has the same vertex and the same paint as before.
  claim has_same_corners(table, old table)

  // No vertex is lost or altered.
  claim is_permutation(table.all_vertices(), (old table).all_vertices())

  var places = renumber(edit table.numbers, table.vertices.size)
  spec new_numbers = places
  if not table.colors.is_empty() {
    var color_places = copy places[1..]
    move_in_place(edit table.colors, paint.color_size, edit color_places)
  }

  table.vertices.move_to(edit places[1..])
  prove orders.is_moved((old table).all_vertices(), table.all_vertices(), new_numbers[1..])
  proof orders.moving_loses_nothing(
    (old table).all_vertices(),
    table.all_vertices(),
    new_numbers[1..],
  )
  prove every number, new_number in new_numbers {
    table.vertex(new_number) == (old table).vertex(number)
  }
}

// How many corners ahead their new numbers are asked for.
const lookahead = 32

// Gives the vertices new numbers as they come, and returns those by the old ones. Vertices that no
// triangle uses go last, in their old order.
fn renumber(edit batches: [List<u32>], vertex_count: Size) -> List<u32> {
  claim result.size == vertex_count + 1 and result[0] == 0 and are_places(result[1..])
  claim every batch, numbers in batches { is_renumbered(numbers, (old batches)[batch], result) }

  var new_numbers = List.filled(vertex_count + 1, u32(0)), count = u32(0)
  for batch in 0..batches.size {
    invariant new_numbers.size == vertex_count + 1 and has_given(new_numbers, count)
    invariant every done in 0..batch {
      is_renumbered(batches[done], (old batches)[done], new_numbers)
    }

    invariant every later in batch..batches.size { batches[later] == (old batches)[later] }

    edit numbers = batches[batch]
    spec given = numbers
    spec numbers_before = new_numbers
    for at in 0..numbers.size {
      invariant new_numbers.size == vertex_count + 1 and has_given(new_numbers, count)
      invariant keeps_given(new_numbers, numbers_before)
      invariant numbers.size == given.size and numbers[at..] == given[at..]
      invariant is_renumbered(numbers[..at], given[..at], new_numbers)

      if numbers.get(at + lookahead) is some(later) { new_numbers.prefetch(later) }
      vertex = numbers[at]
      known = new_numbers[vertex]
      is_new = (known == 0) & (vertex != 0)
      count += u32(is_new)
      new_number = if is_new { count } else { known }
      (new_numbers[vertex], numbers[at]) = (new_number, new_number)
    }
  }

  proof counts_the_given(new_numbers, count)
  if count == vertex_count { return new_numbers }
  spec of_used = new_numbers
  for vertex in 1..new_numbers.size {
    invariant has_given(new_numbers, count) and keeps_given(new_numbers, of_used)
    invariant every earlier in 1..vertex { new_numbers[earlier] != 0 }

    if new_numbers[vertex] != 0 { continue }
    count += 1
    new_numbers[vertex] = count
  }

  proof counts_the_given(new_numbers, count)
  new_numbers
}
