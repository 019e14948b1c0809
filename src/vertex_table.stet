// A table of vertex lines, kept as they're written. No coordinate is ever printed from a number, so
// none can be rounded.
//
// Numbers are written with few characters, so each takes four bits. A line is a row of 64-bit
// words, each with 16 characters: eight in the low halves of its bytes, and the next eight in the
// high halves. All rows have the width of the longest, so they can be moved in place.
part proofs/vertex_table

import masks
import ./moving { move_in_place, row_at }
import ./orders { are_places, is_moved, placed }

// Code 0 ends a line.
const characters: [u8; 16] = [
  '\n', '0', '1', '2', '3', '4', '5', '6', '7', '8', '9', '-', '.', ' ', 'e', '+',
]

const low_halves: u64 = 0x0F0F_0F0F_0F0F_0F0F

// Longer lines aren't packed, since one would widen every row.
const max_characters = 63

// How far past its start a line may be read, and a row read or written.
pub const line_margin = 64
const row_margin = 32

type Width = Int where 8 <= it <= row_margin

pub type Vertices {
  pub readonly prefix: Text,  // Such as "vt ", which the rows leave out.
  pub readonly size: Size = 0,
  width: Width = 8,
  rows: List<u8> = [],  // There's spare room at the end.

  // The lines that can't be packed, whole, each ending in LF. The row of one begins with code 0,
  // and its first word has the line's offset above that.
  others: List<u8> = [],

  // The lines as they were given, which is what `write` is proved to give back.
  pub readonly given: ProofOnly<List<List<u8>>> = proof_only([]),
}
  claim @prefix.size <= 8 and @given.size == @size
  claim holds_lines(@rows, @width, @prefix, @others, @given)

pub fn Vertices.new(keyword: Str) -> Vertices {
  require keyword.size < 8
  claim result.size == 0

  Vertices { prefix: "{keyword} " }
}

// Up to 32 characters, as far as the first control character.
data Packed { words: [u64; 2], size: Size, all_have_codes: Bool = true }

inline fn code_of(byte: u8) -> u8 {
  var code = if byte -% '0' < 10 { byte -% ('0' - 1) } else { 0 }
  code = if byte -% '-' < 2 { byte -% ('-' - 11) } else { code }
  code = if byte == ' ' { 13 } else { code }
  code = if byte == 'e' { 14 } else { code }
  if byte == '+' { 15 } else { code }
}

inline fn pack(text: [u8], at: Size) -> Packed {
  require at + 32 <= text.size
  claim result.size <= 32
  claim if result.all_have_codes {
    packs(result.words[0], result.words[1], text[at..at + result.size])
  }

  var codes = [u8(0); 32]
  for k in 0..32 { codes[k] = code_of(text[at + k]) }
  size = u8(masks.bitmask_x32(k => text[at + k] < ' ').trailing_zeros())
  all_have_codes = masks.bitmask_x32(k => codes[k] == 0).trailing_zeros() == size
  for k in 0..32 {
    codes[k] = if u8(k) < size { codes[k] } else { 0 }
  }

  words = [
    codes.load_le64(0) | codes.load_le64(8) <<% 4,
    codes.load_le64(16) | codes.load_le64(24) <<% 4,
  ]

  proof word_has_codes(codes, 0)
  proof word_has_codes(codes, 16)
  Packed { words, size, all_have_codes }
}

// Adds the line whose text after the keyword and its space is at `at`, and returns where it ends.
// Returns none, and adds nothing, unless it can be packed and needs no trimming.
pub inline fn Vertices.push_packed(edit self, text: [u8], at: Size) -> Size? {
  require at + line_margin <= text.size
  claim @prefix == old @prefix
  claim match result {
    some(end) => at < end < text.size
      and (text[end] == '\n' or text[end] == '\r')
      and @given == old @given + [@prefix.bytes + text[at..end]]
    none => @given == old @given
  }

  first = pack(text, at)
  second = if first.size == 32 { pack(text, at + 32) } else { Packed { words: [0, 0], size: 0 } }
  size = first.size + second.size
  if size == 0 or size > max_characters { return none }
  if not first.all_have_codes or not second.all_have_codes { return none }
  end = at + size
  if (text[end] != '\n' and text[end] != '\r') or text[end - 1] == ' ' { return none }

  width = size / 16 * 8 + min(size % 16, 8)
  if width > @width { @widen(width) }
  spec before = @rows
  edit row = spare_row(edit @rows, @size * @width)
  row.store_le64(0, first.words[0])
  row.store_le64(8, first.words[1])
  row.store_le64(16, second.words[0])
  row.store_le64(24, second.words[1])
  spec line = @prefix.bytes + text[at..end]
  proof stored_words(
    row,
    first.words[0],
    first.words[1],
    second.words[0],
    second.words[1],
    text[at..end],
  )
  prove line[@prefix.size..] == text[at..end]
  prove holds_line(row, @prefix, @others, line)
  proof one_more_line(before, @rows, @width, @prefix, @others, @given, line)
  @size += 1
  @given = proof_only(@given + [line])
  end
}

// Adds any line, which has been trimmed.
pub fn Vertices.push(edit self, line: [u8]) {
  proved require is_one_line(line)
  claim @given == old @given + [line] and @prefix == old @prefix

  if line.strip_prefix(@prefix) is some(rest) and rest.size <= max_characters {
    var ended = [u8('\n'); line_margin]
    ended[..rest.size].copy_from(rest)
    if @push_packed(ended, 0) is not none { return }
  }

  offset = u64(@others.size)
  spec (before, others_before) = (@rows, @others)
  @others.extend(line)
  @others.push('\n')
  edit row = spare_row(edit @rows, @size * @width)
  row.fill(0)
  row.store_le64(0, offset << 4)
  prove holds_line(row, @prefix, @others, line)
  proof one_more_line(before, @rows, @width, @prefix, @others, @given, line)
  @size += 1
  @given = proof_only(@given + [line])
}

// The result runs on past the row's end, into room that's spare.
inline fn spare_row(edit rows: List<u8>, start: Size) -> edit [u8] {
  if start + row_margin > rows.size { rows.grow_to(start + row_margin + min(start, 4096), 0) }
  rows[start..start + row_margin]
}

fn Vertices.widen(edit self, width: Width) {
  require width >= @width
  claim @width == width and @given == old @given
  claim @prefix == old @prefix and @others == old @others

  @rows.grow_to(@size * width + row_margin, 0)
  for at in reverse 0..@size {
    invariant every i in 0..at { padded(@rows, i, @width) == padded(old @rows, i, @width) }
    invariant every i in at..@size { padded(@rows, i, width) == padded(old @rows, i, @width) }

    spec before = @rows
    @rows.copy_items(at * @width, at * width, @width)
    @rows[at * width + @width..(at + 1) * width].fill(0)
    proof one_row_widened(before, @rows, at, @width, width)
  }

  @width = width
}

// Adds all of another table's lines.
pub fn Vertices.extend(edit self, more: Vertices) {
  require more.prefix == @prefix
  claim @given == old @given + more.given and @prefix == old @prefix

  if more.width > @width { @widen(more.width) }
  if more.width == @width and more.others.is_empty() {
    spec before = @rows
    @rows.truncate(@size * @width)
    @rows.extend(more.rows.first_items(more.size * @width))
    @rows.grow_by(row_margin, 0)
    proof joined_rows(before, more.rows, @rows, @width, @prefix, @others, @given, more.given)
    @size += more.size
    @given = proof_only(@given + more.given)
    return
  }

  others_before = @others.size
  proof more_others(@rows, @width, @prefix, @others, @others + more.others, @given)
  spec earlier = @others
  @others.extend(more.others)
  for number in 0..more.size {
    invariant @given == old @given + more.given[..number] and @given.size == @size

    spec (before, line) = (@rows, more.given[number])
    edit row = spare_row(edit @rows, @size * @width)
    row.fill(0)
    row[..more.width].copy_from(more.rows.chunk(number, more.width))
    spec copied = padded(more.rows, number, more.width)
    prove row == copied
    first = row.load_le64(0)
    if first & 15 == 0 { row.store_le64(0, first + (u64(others_before) << 4)) }
    proof offset_moves(copied, row, @prefix, earlier, more.others, line)
    proof one_more_line(before, @rows, @width, @prefix, @others, @given, line)
    @size += 1
    @given = proof_only(@given + [line])
  }
}

// Moves each line to its place, as `move_in_place` does.
pub fn Vertices.move_to(edit self, edit places: [u32]) {
  proved require are_places(places)
  claim is_moved(old @given, @given, old places)

  spec moved = placed(@given, places)
  move_in_place(edit @rows[..@size * @width], @width, edit places)
  proof moved_lines(old @rows, @rows, @width, @prefix, @others, @given, old places)
  @given = proof_only(moved)
}

// Adds up to `count` lines from `start` on to `out`, each ending in LF.
pub simd fn Vertices.write(self, start: Size, count: Size, edit out: List<u8>) {
  claim if start <= @size {
    out == old out + with_line_ends(@given[start..min(start + count, @size)])
  }

  end = min(start + count, @size)
  prefix = @prefix.bytes.load_le64_padded()
  room = 8 + line_margin
  masks_in = [low_bytes(@width - 8), low_bytes(@width - 16), low_bytes(@width - 24)]
  var at = out.size

  for number in start..end {
    invariant if start <= @size { out[..at] == old out + with_line_ends(@given[start..number]) }

    spec (line, done) = (@given[number], out[..at])
    if at + room > out.size {
      out.grow_to(at + room + min(32 * (end - number), 1 << 14), 0)
    }

    row = @rows[number * @width..][..row_margin]
    first = row.load_le64(0)
    proof masked_words(@rows, number, @width)
    prove holds_line(padded(@rows, number, @width), @prefix, @others, line)
    if first & 15 == 0 {
      other = @others[Int(first >> 4)..]
      out.truncate(at)
      out.extend(other[..other.find_or_end('\n') + 1])
      at = out.size
      continue
    }

    spec rest = line[@prefix.size..]
    out.store_le64(at, prefix)
    at += @prefix.size
    size = unpack(first, row.load_le64(8) & masks_in[0], edit out, at, proof_only(head(rest)))
    at += size
    if size == 32 {
      (third, fourth) = (row.load_le64(16) & masks_in[1], row.load_le64(24) & masks_in[2])
      at += unpack(third, fourth, edit out, at, proof_only(tail(rest)))
    }

    prove out[..at] == done + line and out[at] == '\n'
    at += 1
  }

  out.truncate(at)
}

// A mask for that many of a word's bytes.
inline fn low_bytes(count: Int) -> u64 {
  if count >= 8 { u64.max_value() } else { (u64(1) << (8 * max(count, 0))) - 1 }
}

// Writes 32 characters, and returns how many come before the line's end.
inline fn unpack(
  first: u64,
  second: u64,
  edit out: [u8],
  at: Size,
  _text: ProofOnly<List<u8>>,
) -> Size {
  require at + 32 <= out.size
  proved require packs(first, second, _text)
  claim result == _text.size and out[..at + result] == (old out)[..at] + _text
  claim result == 32 or out[at + result] == '\n'

  var codes = [u8(0); 32]
  codes.store_le64(0, first & low_halves)
  codes.store_le64(8, first >> 4 & low_halves)
  codes.store_le64(16, second & low_halves)
  codes.store_le64(24, second >> 4 & low_halves)
  proof halves_have_codes(codes, 0, first)
  prove every k in 0..32 { codes[k] == code_at(_text, k) }
  prove every k, byte in _text { codes[k] != 0 and characters[Int(codes[k] & 15)] == byte }

  for k in 0..32 { out[at + k] = characters[Int(codes[k] & 15)] }
  size = masks.bitmask_x32(k => codes[k] == 0).trailing_zeros()
  prove size == _text.size
  size
}

pub spec fn is_one_line(text: [u8]) -> Bool { not text.has('\n') and not text.has('\r') }
spec fn with_line_ends(lines: [List<u8>]) -> [u8] { lines.flat_map(line => line + ['\n']) }

// Every line, for tests.
pub fn Vertices.lines(self) -> List<List<u8>> {
  var text = List<u8>()
  @write(0, @size, edit text)
  text.lines().map(line => copy line)
}
