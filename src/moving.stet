// Moves the rows of a table to new places, with no second copy of the table.
//
// Following each cycle would wait for memory at every step. So one pass swaps each row into the
// right section, which is small enough for the processor's cache, and a second settles each
// section.
part proofs/moving

import parallel

const section_bits = 14

// Places count from 1, and have to be all different. They're left in no useful order.
pub fn move_in_place(edit rows: [u8], width: Size, edit places: [u32], bits: Int = section_bits) {
  require 8 <= width <= 32, rows.size == places.size * width, 0 <= bits <= section_bits
  claim every i, place in old places {
    row_at(rows, Int(place) - 1, width) == row_at(old rows, i, width)
  }

  section_size = 1 << bits
  swap_into_sections(edit rows, width, edit places, bits)
  spec unsettled = rows
  parallel.each_index(places.size.ceil_div(section_size), section => {
    spec start = min(section * section_size, places.size)

    invariant every i in start..places.size {
      row_at(rows, i, width) == row_at(unsettled, i, width)
    }

    invariant every i in 0..start {
      1 <= places[i] <= start
        and row_at(rows, Int(places[i]) - 1, width) == row_at(unsettled, i, width)
    }

    spec before = rows
    own = places.chunk_up_to(section, section_size)
    settle(edit rows.chunk_up_to(section, section_size * width), width, own, section * section_size)
    proof section_has_its_rows(before, rows, start, own.size, width)
  })
}

// Each swap puts one row in its section, and none depends on the one before.
fn swap_into_sections(edit rows: [u8], width: Size, edit places: [u32], bits: Int) {
  require 8 <= width <= 32, 0 <= bits <= section_bits
  proved require rows.size == places.size * width
  claim has_every_pair(rows, places, old rows, old places, width)

  count = places.size.ceil_div(1 << bits)
  var next_free = List.filled_by(count, section => section << bits), is_done = count <= 1
  while not is_done {
    is_done = true
    for section in 0..count {
      for from in next_free[section]..min((section + 1) << bits, places.size) {
        edit to = next_free[(Int(places[from]) - 1) >> bits]
        rows.prefetch((from + 32) * width)
        places.prefetch(to + 16)
        rows.prefetch((to + 8) * width)
        spec (rows_before, places_before) = (rows, places)
        places.swap(from, to)
        swap_rows(edit rows, from * width, to * width, width)
        proof swaps_two_rows(rows_before, rows, from, to, width)
        to += 1
        is_done = false
      }
    }
  }
}

// A row is moved as whole words, of which the last may overlap the one before.
inline fn swap_rows(edit rows: [u8], a: Size, b: Size, width: Size) {
  proved require width >= 8, a == b or a + width <= b or b + width <= a
  claim is_swapped(old rows, rows, a, b, width)

  (last_a, last_b) = (rows.load_le64(a + width - 8), rows.load_le64(b + width - 8))
  var at = 0
  while at + 8 < width {
    invariant 0 <= at < width and is_swapped(old rows, rows, a, b, at)

    (word_a, word_b) = (rows.load_le64(a + at), rows.load_le64(b + at))
    rows.store_le64(a + at, word_b)
    rows.store_le64(b + at, word_a)
    at += 8
  }

  rows.store_le64(a + width - 8, last_b)
  rows.store_le64(b + width - 8, last_a)
}

// Settles a section that has `before` rows before it.
fn settle(edit rows: [u8], width: Size, places: [u32], before: Size) {
  require 8 <= width <= 32
  claim every i, place in places {
    before < place <= before + places.size
      and row_at(rows, Int(place) - 1 - before, width) == row_at(old rows, i, width)
  }

  given = copy rows
  var is_taken = List.filled(places.size, false)
  for from, place in places {
    invariant every i in 0..from {
      taken = Int(places[i]) - 1 - before
      0 <= taken < places.size
        and is_taken[taken]
        and row_at(rows, taken, width) == row_at(given, i, width)
    }

    to = Int(place) - 1 - before
    if is_taken[to] { panic("two vertices were given one place") }
    is_taken[to] = true
    copy_row(given.chunk(from, width), edit rows.chunk(to, width), width)
  }
}

inline fn copy_row(row: [u8], edit target: [u8], width: Size) {
  proved require row.size == width, target.size == width
  claim target == row

  var at = 0
  while at + 8 < width {
    invariant 0 <= at <= width and every k in 0..at { target[k] == row[k] }

    target.store_le64(at, row.load_le64(at))
    at += 8
  }

  target.store_le64(width - 8, row.load_le64(width - 8))
}

// Rows count from 0, and one that isn't there is empty.
pub spec fn row_at(rows: [u8], number: Int, width: Int) -> [u8] {
  opaque
  start = number * width
  if 0 <= start <= start + width <= rows.size { rows[start..start + width] } else { [] }
}
