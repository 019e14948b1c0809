// Moves the rows of a table to new places, with no second copy of the table.
//
// Following each cycle would wait for memory at every step. So one pass swaps each row into the
// right section, which is small enough for the processor's cache, and a second settles each
// section.
import parallel

const section_bits = 14

// Places count from 1, and have to be all different. They're left in no useful order.
pub fn move_in_place(edit rows: [u8], width: Size, edit places: [u32], bits: Int = section_bits) {
  require 8 <= width <= 32, rows.size == places.size * width, 0 <= bits <= section_bits
  tested claim every i, place in old places {
    rows.chunk(Int(place) - 1, width) == (old rows).chunk(i, width)
  }

  section_size = 1 << bits
  swap_into_sections(edit rows, width, edit places, bits)
  parallel.each_index(places.size.ceil_div(section_size), section => {
    own = places.chunk_up_to(section, section_size)
    settle(edit rows.chunk_up_to(section, section_size * width), width, own, section * section_size)
  })
}

// Each swap puts one row in its section, and none depends on the one before.
fn swap_into_sections(edit rows: [u8], width: Size, edit places: [u32], bits: Int) {
  require 8 <= width <= 32, 0 <= bits <= section_bits

  count = places.size.ceil_div(1 << bits)
  var next_free = List.filled_by(count, section => section << bits), is_done = count <= 1
  while not is_done {
    is_done = true
    for section in 0..count {
      for from in next_free[section]..min((section + 1) << bits, places.size) {
        edit to = next_free[(Int(places[from]) - 1) >> bits]
        rows.prefetch((from + 32) * width)
        places.prefetch(to + 16)
        rows.prefetch((to + 8) * width)
        places.swap(from, to)
        swap_rows(edit rows, from * width, to * width, width)
        to += 1
        is_done = false
      }
    }
  }
}

// A row is moved as whole words, of which the last may overlap the one before.
inline fn swap_rows(edit rows: [u8], a: Size, b: Size, width: Size) {
  (last_a, last_b) = (rows.load_le64(a + width - 8), rows.load_le64(b + width - 8))
  var at = 0
  while at + 8 < width {
    (word_a, word_b) = (rows.load_le64(a + at), rows.load_le64(b + at))
    rows.store_le64(a + at, word_b)
    rows.store_le64(b + at, word_a)
    at += 8
  }

  rows.store_le64(a + width - 8, last_b)
  rows.store_le64(b + width - 8, last_a)
}

// Settles a section that has `before` rows before it.
fn settle(edit rows: [u8], width: Size, places: [u32], before: Size) {
  require 8 <= width <= 32

  given = copy rows
  var is_taken = List.filled(places.size, false)
  for from, place in places {
    to = Int(place) - 1 - before
    if is_taken[to] { panic("two vertices were given one place") }
    is_taken[to] = true
    row = given.chunk(from, width)
    edit target = rows.chunk(to, width)
    var at = 0
    while at + 8 < width {
      target.store_le64(at, row.load_le64(at))
      at += 8
    }

    target.store_le64(width - 8, row.load_le64(width - 8))
  }
}
