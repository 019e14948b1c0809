// Moves a model's vertices into the order in which its triangles first use them.
import ./drawing { Drawing, Table }
import ./moving { move_in_place }
import ./paint

// The tables don't affect each other, so each gets a core.
pub fn arrange(edit drawing: Drawing) {
  drawing.tables.parallel_each((_, edit table) => arrange_table(edit table))
}

fn arrange_table(edit table: Table) {
  // Every corner has the same vertex and the same paint as before.
  tested claim at_corners(table.vertices.packed_rows(), table)
    == old at_corners(table.vertices.packed_rows(), table)
  tested claim if not table.colors.is_empty() {
    at_corners(colors_of(table), table) == old at_corners(colors_of(table), table)
  }

  // No vertex is lost or altered.
  tested claim is_permutation(table.vertices.packed_rows(), old table.vertices.packed_rows())

  var places = renumber(edit table.numbers, table.vertices.size)
  if not table.colors.is_empty() {
    var color_places = copy places[1..]
    move_in_place(edit table.colors, paint.color_size, edit color_places)
  }

  table.vertices.edit_rows((edit rows, width) => move_in_place(edit rows, width, edit places[1..]))
}

// How many corners ahead their new numbers are asked for.
const lookahead = 32

// Gives the vertices new numbers as they come, and returns those by the old ones. Vertices that no
// triangle uses go last, in their old order.
fn renumber(edit batches: [List<u32>], vertex_count: Size) -> List<u32> {
  var new_numbers = List.filled(vertex_count + 1, u32(0)), count = u32(0)
  for edit numbers in batches {
    for at in 0..numbers.size {
      if numbers.get(at + lookahead) is some(later) { new_numbers.prefetch(later) }
      vertex = numbers[at]
      known = new_numbers[vertex]
      is_new = (known == 0) & (vertex != 0)
      count += u32(is_new)
      new_number = if is_new { count } else { known }
      (new_numbers[vertex], numbers[at]) = (new_number, new_number)
    }
  }

  if count == vertex_count { return new_numbers }
  for edit number in new_numbers[1..] {
    if number != 0 { continue }
    count += 1
    number = count
  }

  new_numbers
}

// The row that each corner of each batch has, if any.
spec fn at_corners(rows: [List<u8>], table: Table) -> List<List<List<u8>?>> {
  table.numbers.map(
    numbers => numbers.map(number => rows.get(Int(number) - 1).map(row => copy row))
  )
}

spec fn colors_of(table: Table) -> List<List<u8>> {
  table.colors.chunks(paint.color_size).map(color => copy color)
}
