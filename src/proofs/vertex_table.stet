part of vertex_table

// Whether the table's rows stand for these lines.
spec fn holds_lines(
  rows: [u8],
  width: Width,
  prefix: [u8],
  others: [u8],
  lines: [List<u8>],
) -> Bool {
  lines.size * width <= rows.size
    and every i, line in lines { holds_line(padded(rows, i, width), prefix, others, line) }
}

// A row, with zeros after it up to the greatest width.
spec fn padded(rows: [u8], number: Int, width: Width) -> [u8] {
  opaque

  claim result.size == row_margin

  row = row_at(rows, number, width)
  row + repeated_byte(0, row_margin - row.size)
}

spec fn holds_line(row: [u8], prefix: [u8], others: [u8], line: [u8]) -> Bool {
  require row.size == row_margin

  first = row.load_le64(0)
  if first & 15 == 0 { return is_line_at(others, line, Int(first >> 4)) }
  if not prefix.size <= line.size <= prefix.size + max_characters { return false }
  rest = line[prefix.size..]
  line[..prefix.size] == prefix
    and packs(first, row.load_le64(8), head(rest))
    and packs(row.load_le64(16), row.load_le64(24), tail(rest))
}

spec fn is_line_at(others: [u8], line: [u8], at: Int) -> Bool {
  0 <= at < others.size - line.size
    and others[at + line.size] == '\n'
    and others[at..at + line.size] == line
    and not line.has('\n')
}

spec fn head(text: [u8]) -> [u8] { text[..min(text.size, 32)] }
spec fn tail(text: [u8]) -> [u8] { text[min(text.size, 32)..] }

// Whether two words have the codes of the text, and then zeros.
spec fn packs(first: u64, second: u64, text: [u8]) -> Bool {
  opaque
  text.size <= 32 and (every byte in text { code_of(byte) != 0 }) and every k in 0..16 {
    code_in(first, k) == code_at(text, k) and code_in(second, k) == code_at(text, 16 + k)
  }
}

spec fn code_at(text: [u8], k: Int) -> u8 {
  if 0 <= k < text.size { code_of(text[k]) } else { 0 }
}

spec fn code_in(word: u64, k: Int) -> u8 {
  opaque

  require 0 <= k < 16

  if k < 8 { byte_of(word, k) & 15 } else { byte_of(word, k - 8) >> 4 }
}

proof fn word_has_codes(codes: [u8], at: Int) {
  require 0 <= at <= codes.size - 16, every code in codes { code < 16 }
  claim every k in 0..16 {
    code_in(codes.load_le64(at) | codes.load_le64(at + 8) <<% 4, k) == codes[at + k]
  }
}

proof fn halves_have_codes(codes: [u8], at: Int, word: u64) {
  require has_le64(codes, at, word & low_halves), has_le64(codes, at + 8, word >> 4 & low_halves)
  claim every k in at..at + 16 { codes[k] == code_in(word, k - at) } by { cases k - at }
}

// A word with few codes ends in zeros, which a narrow row leaves out.
proof fn stored_words(row: [u8], a: u64, b: u64, c: u64, d: u64, text: [u8]) {
  require row.size == row_margin, 0 < text.size <= max_characters
  require row.load_le64(0) == a,
    row.load_le64(8) == b,
    row.load_le64(16) == c,
    row.load_le64(24) == d
  require packs(a, b, head(text)), packs(c, d, tail(text))
  claim a & 15 != 0 by { prove code_in(a, 0) != 0 }
  claim every k in text.size / 16 * 8 + min(text.size % 16, 8)..row_margin { row[k] == 0 } by {
    word = row.load_le64(k / 8 * 8)
    prove code_in(word, k % 8) == 0 and code_in(word, k % 8 + 8) == 0
  }
}

proof fn earlier_rows_stay(before: [u8], after: [u8], count: Int, width: Width) {
  require 0 <= count * width <= min(before.size, after.size)
  require after[..count * width] == before[..count * width]
  claim every i in 0..count { padded(after, i, width) == padded(before, i, width) }
}

proof fn one_more_line(
  before: [u8],
  after: [u8],
  width: Width,
  prefix: [u8],
  others: [u8],
  lines: [List<u8>],
  line: [u8],
) {
  spec start = lines.size * width

  require holds_lines(before, width, prefix, others, lines)
  require start + row_margin <= after.size, after[..start] == before[..start]
  require holds_line(after[start..start + row_margin], prefix, others, line)
  require every k in start + width..start + row_margin { after[k] == 0 }

  claim holds_lines(after, width, prefix, others, lines + [line])

  earlier_rows_stay(before, after, lines.size, width)
}

proof fn more_others(
  rows: [u8],
  width: Width,
  prefix: [u8],
  others: [u8],
  longer: [u8],
  lines: [List<u8>],
) {
  require holds_lines(rows, width, prefix, others, lines), others.is_prefix_of(longer)
  claim holds_lines(rows, width, prefix, longer, lines)
}

proof fn one_row_widened(before: [u8], after: [u8], at: Int, narrow: Width, wide: Width) {
  require narrow <= wide, 0 <= at, at * wide + wide <= before.size, after.size == before.size
  require after[..at * wide] == before[..at * wide]
  require after[at * wide..at * wide + narrow] == before[at * narrow..at * narrow + narrow]
  require every k in at * wide + narrow..at * wide + wide { after[k] == 0 }
  require after[at * wide + wide..] == before[at * wide + wide..]
  claim every i in 0..at { padded(after, i, narrow) == padded(before, i, narrow) }

  claim padded(after, at, wide) == padded(before, at, narrow)
  claim every i: Int {
    if i > at { padded(after, i, wide) == padded(before, i, wide) }
  }
}

proof fn joined_rows(
  first: [u8],
  second: [u8],
  both: [u8],
  width: Width,
  prefix: [u8],
  others: [u8],
  lines: [List<u8>],
  more: [List<u8>],
) {
  spec start = lines.size * width
  spec size = more.size * width

  require holds_lines(first, width, prefix, others, lines),
    holds_lines(second, width, prefix, [], more)
  require start + size <= both.size, both[..start] == first[..start]
  require both[start..start + size] == second[..size]

  claim holds_lines(both, width, prefix, others, lines + more)

  prove every i in lines.size..lines.size + more.size {
    padded(both, i, width) == padded(second, i - lines.size, width)
  }
}

proof fn offset_moves(
  row: [u8],
  moved: [u8],
  prefix: [u8],
  earlier: [u8],
  others: [u8],
  line: [u8],
) {
  require row.size == row_margin, moved.size == row_margin, holds_line(row, prefix, others, line)
  require if row.load_le64(0) & 15 == 0 {
    moved.load_le64(0) == row.load_le64(0) + 16 * earlier.size
  } else {
    moved == row
  }

  claim holds_line(moved, prefix, earlier + others, line)
}

// Masking off the next row's bytes gives the words of the padded row.
proof fn masked_words(rows: [u8], number: Int, width: Width) {
  spec row = rows[number * width..][..row_margin]
  spec own = padded(rows, number, width)

  require 0 <= number * width <= rows.size - row_margin

  claim own.load_le64(0) == row.load_le64(0)
  claim own.load_le64(8) == row.load_le64(8) & low_bytes(width - 8)
  claim own.load_le64(16) == row.load_le64(16) & low_bytes(width - 16)
  claim own.load_le64(24) == row.load_le64(24) & low_bytes(width - 24)

  masked_word(row, own, width, 8)
  masked_word(row, own, width, 16)
}

proof fn masked_word(row: [u8], own: [u8], width: Width, at: Int) {
  require row.size == row_margin, own.size == row_margin, 0 <= at <= 24
  require every k in 0..row_margin {
    own[k] == if k < width { row[k] } else { 0 }
  }

  claim own.load_le64(at) == row.load_le64(at) & low_bytes(width - at)

  masked_bytes(row.load_le64(at), own.load_le64(at), width - at)
}

proof fn masked_bytes(word: u64, own: u64, count: Int) {
  require -32 <= count <= 32
  require every k in 0..8 {
    byte_of(own, k) == if k < count { byte_of(word, k) } else { 0 }
  }

  claim own == word & low_bytes(count) by bits
}

proof fn moved_lines(
  before: [u8],
  after: [u8],
  width: Width,
  prefix: [u8],
  others: [u8],
  lines: [List<u8>],
  places: [u32],
) {
  spec size = lines.size * width

  require holds_lines(before, width, prefix, others, lines), after.size == before.size
  require are_places(places), places.size == lines.size
  require every i, place in places {
    row_at(after[..size], Int(place) - 1, width) == row_at(before[..size], i, width)
  }

  claim holds_lines(after, width, prefix, others, placed(lines, places))

  prove every i, place in places {
    padded(after, Int(place) - 1, width) == padded(before, i, width)
  }

  orders.no_place_is_free(places)
}
