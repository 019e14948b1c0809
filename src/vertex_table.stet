// A table of vertex lines, kept as they're written. No coordinate is ever parsed or printed, so
// none can be rounded.
//
// Numbers are written with few characters, so each takes four bits. A line is a row of 64-bit
// words, each with 16 characters: eight in the low halves of its bytes, and the next eight in the
// high halves. All rows have the width of the longest, so they can be moved in place.
import masks

// Code 0 ends a line.
const characters: [u8; 16] = [
  '\n', '0', '1', '2', '3', '4', '5', '6', '7', '8', '9', '-', '.', ' ', 'e', '+',
]

const low_halves: u64 = 0x0F0F_0F0F_0F0F_0F0F

// Longer lines aren't packed, since one would widen every row.
const max_characters = 63

// How far past its start a line may be read, and a row read or written.
pub const line_margin = 64
const row_margin = 32

type Width = Int where 8 <= it <= row_margin

pub type Vertices {
  pub readonly prefix: Text,  // Such as "vt ", which the rows leave out.
  pub readonly size: Size = 0,
  width: Width = 8,
  rows: List<u8> = [],  // There's spare room at the end.

  // The lines that can't be packed, whole, each ending in LF. The row of one begins with code 0,
  // and its first word has the line's offset above that.
  others: List<u8> = [],
}

pub fn Vertices.new(keyword: Str) -> Vertices { Vertices { prefix: "{keyword} " } }

// Up to 32 characters, as far as the first control character.
data Packed { words: [u64; 2], size: Size, all_have_codes: Bool = true }

inline fn code_of(byte: u8) -> u8 {
  var code = if byte -% '0' < 10 { byte -% ('0' - 1) } else { 0 }
  code = if byte -% '-' < 2 { byte -% ('-' - 11) } else { code }
  code = if byte == ' ' { 13 } else { code }
  code = if byte == 'e' { 14 } else { code }
  if byte == '+' { 15 } else { code }
}

inline fn pack(text: [u8], at: Size) -> Packed {
  require at + 32 <= text.size

  var codes = [u8(0); 32]
  for k in 0..32 { codes[k] = code_of(text[at + k]) }
  size = u8(masks.bitmask_x32(k => text[at + k] < ' ').trailing_zeros())
  all_have_codes = masks.bitmask_x32(k => codes[k] == 0).trailing_zeros() == size
  for k in 0..32 {
    codes[k] = if u8(k) < size { codes[k] } else { 0 }
  }

  words = [
    codes.load_le64(0) | codes.load_le64(8) <<% 4,
    codes.load_le64(16) | codes.load_le64(24) <<% 4,
  ]

  Packed { words, size, all_have_codes }
}

// Adds the line whose text after the keyword and its space is at `at`, and returns where it ends.
// Returns none, and adds nothing, unless it can be packed and needs no trimming.
pub inline fn Vertices.push_packed(edit self, text: [u8], at: Size) -> Size? {
  require at + line_margin <= text.size

  first = pack(text, at)
  second = if first.size == 32 { pack(text, at + 32) } else { Packed { words: [0, 0], size: 0 } }
  size = first.size + second.size
  if size == 0 or size > max_characters { return none }
  if not first.all_have_codes or not second.all_have_codes { return none }
  end = at + size
  if (text[end] != '\n' and text[end] != '\r') or text[end - 1] == ' ' { return none }

  width = size / 16 * 8 + min(size % 16, 8)
  if width > @width { @widen(width) }
  edit row = @new_row()
  row.store_le64(0, first.words[0])
  row.store_le64(8, first.words[1])
  row.store_le64(16, second.words[0])
  row.store_le64(24, second.words[1])
  end
}

// Adds any line, which has been trimmed.
pub fn Vertices.push(edit self, line: [u8]) {
  if line.strip_prefix(@prefix) is some(rest) and rest.size <= max_characters {
    var padded = [u8('\n'); line_margin]
    padded[..rest.size].copy_from(rest)
    if @push_packed(padded, 0) is not none { return }
  }

  offset = u64(@others.size)
  edit row = @new_row()
  row.fill(0)
  row.store_le64(0, offset << 4)
  @others.extend(line)
  @others.push('\n')
}

// The result runs on past the row's end, into room that's spare.
inline fn Vertices.new_row(edit self) -> edit [u8] {
  start = @size * @width
  if start + row_margin > @rows.size { @rows.grow_to(start + row_margin + min(start, 4096), 0) }
  @size += 1
  @rows[start..start + row_margin]
}

fn Vertices.widen(edit self, width: Width) {
  require width >= @width

  @rows.grow_to(@size * width + row_margin, 0)
  for at in reverse 0..@size {
    @rows.copy_items(at * @width, at * width, @width)
    @rows[at * width + @width..(at + 1) * width].fill(0)
  }

  @width = width
}

// Adds all of another table's lines.
pub fn Vertices.extend(edit self, more: Vertices) {
  if more.width > @width { @widen(more.width) }
  if more.width == @width and more.others.is_empty() {
    @rows.truncate(@size * @width)
    @rows.extend(more.rows.first_items(more.size * @width))
    @rows.grow_by(row_margin, 0)
    @size += more.size
    return
  }

  others_before = u64(@others.size)
  for number in 0..more.size {
    edit row = @new_row()
    row.fill(0)
    row[..more.width].copy_from(more.rows.chunk(number, more.width))
    if row[0] & 15 == 0 { row.store_le64(0, row.load_le64(0) + (others_before << 4)) }
  }

  @others.extend(more.others)
}

// Gives `move` the rows and their width, to put them in another order.
pub fn Vertices.edit_rows(edit self, move: fn(edit [u8], Size)) {
  move(edit @rows[..@size * @width], @width)
}

// Adds up to `count` lines from `start` on to `out`, each ending in LF.
pub simd fn Vertices.write(self, start: Size, count: Size, edit out: List<u8>) {
  end = min(start + count, @size)
  prefix = @prefix.bytes.load_le64_padded()
  room = 8 + line_margin
  var masks_in = [u64(0); 4], at = out.size
  for k in 0..@width { masks_in[k / 8] |= u64(0xFF) << (k % 8 * 8) }

  for number in start..end {
    if at + room > out.size {
      out.grow_to(at + room + min(32 * (end - number), 1 << 14), 0)
    }

    row = @rows[number * @width..][..row_margin]
    first = row.load_le64(0)
    if first & 15 == 0 {
      other = @others[Int(first >> 4)..]
      out.truncate(at)
      out.extend(other[..other.find_or_end('\n') + 1])
      at = out.size
      continue
    }

    out.store_le64(at, prefix)
    at += @prefix.size
    size = unpack(first, row.load_le64(8) & masks_in[1], edit out, at)
    at += size
    if size == 32 {
      at += unpack(row.load_le64(16) & masks_in[2], row.load_le64(24) & masks_in[3], edit out, at)
    }

    at += 1
  }

  out.truncate(at)
}

// Writes 32 characters, and returns how many come before the line's end.
inline fn unpack(first: u64, second: u64, edit out: [u8], at: Size) -> Size {
  require at + 32 <= out.size

  var codes = [u8(0); 32]
  codes.store_le64(0, first & low_halves)
  codes.store_le64(8, first >> 4 & low_halves)
  codes.store_le64(16, second & low_halves)
  codes.store_le64(24, second >> 4 & low_halves)
  for k in 0..32 { out[at + k] = characters[Int(codes[k] & 15)] }
  masks.bitmask_x32(k => codes[k] == 0).trailing_zeros()
}

// Every row, for claims. A line follows from its row alone, wherever the row is.
pub spec fn Vertices.packed_rows(self) -> List<List<u8>> {
  List.filled_by(@size, number => copy @rows.chunk(number, @width))
}

// Every line, for tests.
pub fn Vertices.lines(self) -> List<List<u8>> {
  var text = List<u8>()
  @write(0, @size, edit text)
  text.lines().map(line => copy line)
}
