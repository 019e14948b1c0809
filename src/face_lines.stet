// Reads runs of faces that are written in the usual way, as `f 1/2/3 4/5/6 7/8/9` with single
// spaces and numbers of up to eight digits. Any other line is left for piece.stet, which knows all
// of OBJ.
import masks
import ./corners { Faces }
import ./mesh { Triangle }

// How far past its start a line may be read.
pub const face_margin = 128

// `highest` is the highest number used in each table. A number that's 0 counts as too high for any.
pub data Progress { at: Size, highest: [Int; 3] = [0; 3] }

// Reads as many lines as it can from `at`, which may be none. The text ends at `end`, with a margin
// of line ends after it.
pub simd fn read_faces(text: [u8], at: Size, end: Size, edit faces: Faces) -> Progress {
  require at < end, end + face_margin <= text.size

  fields = fields_at(text[at..][..face_margin], 2)
  if text[at + fields.ends[0]] != '/' { return read_run(text, at, end, false, false, edit faces) }
  if text[at + fields.ends[1]] != '/' { return read_run(text, at, end, true, false, edit faces) }
  if fields.ends[1] == fields.ends[0] + 1 {
    return read_run(text, at, end, false, true, edit faces)
  }

  read_run(text, at, end, true, true, edit faces)
}

inline fn read_run(
  text: [u8],
  start: Size,
  end: Size,
  has_textures: Bool,
  has_normals: Bool,
  edit faces: Faces,
) -> Progress {
  var at = start, below_highest = [u32(0); 3]
  if has_textures { faces.pad_textures() }
  if has_normals { faces.pad_normals() }
  while at < end {
    line = text[at..][..face_margin]
    if line[0] != 'f' or line[1] != ' ' { break }
    var numbers = [[u32(0); 3]; 3], line_size = 0
    if has_textures or has_normals {
      a = corner_at(line, 2, has_textures, has_normals) else break
      b = corner_at(line, a.end + 1, has_textures, has_normals) else break
      c = corner_at(line, b.end + 1, has_textures, has_normals) else break
      if line[a.end] != ' ' or line[b.end] != ' ' { break }
      for kind in 0..3 {
        numbers[kind] = [a.numbers[kind], b.numbers[kind], c.numbers[kind]]
      }

      line_size = past_line_end(line, c.end) else break
    } else {
      fields = fields_at(line, 2)
      if line[fields.ends[0]] != ' '
          or line[fields.ends[1]] != ' '
          or not fields.are_numbers(true, true) {
        break
      }

      numbers[0] = fields.numbers
      line_size = past_line_end(line, fields.ends[2]) else break
    }

    for kind in 0..3 {
      for k in 0..3 {
        below_highest[kind] = max(below_highest[kind], numbers[kind][k] -% 1)
      }
    }

    faces.positions.push(Triangle { corners: numbers[0] })
    if has_textures { faces.textures.push(Triangle { corners: numbers[1] }) }
    if has_normals { faces.normals.push(Triangle { corners: numbers[2] }) }
    at += line_size
  }

  if at == start { return Progress { at } }
  highest = [
    Int(below_highest[0]) + 1,
    if has_textures { Int(below_highest[1]) + 1 } else { 0 },
    if has_normals { Int(below_highest[2]) + 1 } else { 0 },
  ]

  Progress { at, highest }
}

// The next three runs of digits, each of which ends at one other byte.
data Fields { numbers: [u32; 3], sizes: [Int; 3], ends: [Int; 3] }

// Whether the first has one to eight digits, and so has each other one that's wanted.
inline fn Fields.are_numbers(self, wants_second: Bool, wants_third: Bool) -> Bool {
  second = if wants_second { @sizes[1] - 1 } else { 0 }
  third = if wants_third { @sizes[2] - 1 } else { 0 }
  0 <= ((@sizes[0] - 1) | second | third) < 8
}

inline fn fields_at(line: [u8], at: Int) -> Fields {
  require line.size == face_margin, 0 <= at <= 80

  // The extra bits end any runs that don't end in these 32 bytes, of which one is then too long.
  var stops = u64(masks.bitmask_x32(k => line[at + k] -% '0' >= 10)) | 7 << 32
  first = stops.trailing_zeros()
  stops &= stops -% 1
  second = stops.trailing_zeros()
  stops &= stops -% 1
  third = stops.trailing_zeros()
  sizes = [first, second - first - 1, third - second - 1]
  numbers = [
    number_at(line, at, sizes[0]),
    number_at(line, at + first + 1, sizes[1]),
    number_at(line, at + second + 1, sizes[2]),
  ]

  Fields { numbers, sizes, ends: [at + first, at + second, at + third] }
}

// Converts up to eight digits at once: into pairs, then fours, and then the whole.
inline fn number_at(line: [u8], at: Int, size: Int) -> u32 {
  digits = line.load_le64(at) <<% ((64 - 8 * size) & 63)
  pairs = ((digits & 0x0F0F_0F0F_0F0F_0F0F) *% (10 << 8 | 1)) >> 8
  fours = ((pairs & 0x00FF_00FF_00FF_00FF) *% (100 << 16 | 1)) >> 16
  u32(((fours & 0x0000_FFFF_0000_FFFF) *% (10_000 << 32 | 1)) >> 32)
}

data ReadCorner { numbers: [u32; 3], end: Int }

inline fn corner_at(line: [u8], at: Int, has_textures: Bool, has_normals: Bool) -> ReadCorner? {
  fields = fields_at(line, at)
  if line[fields.ends[0]] != '/' or not fields.are_numbers(has_textures, has_normals) {
    return none
  }

  if not has_normals {
    return ReadCorner { numbers: fields.numbers, end: fields.ends[1] }
  }

  if line[fields.ends[1]] != '/' or (not has_textures and fields.sizes[1] != 0) { return none }
  ReadCorner { numbers: fields.numbers, end: fields.ends[2] }
}

// Returns where the next line starts, if this one ends at `at` or after one more space.
pub inline fn past_line_end(text: [u8], at: Int) -> Int? {
  if text[at] == '\n' { return at + 1 }
  end = if text[at] == ' ' { at + 1 } else { at }
  if text[end] == '\r' and text[end + 1] == '\n' { return end + 2 }
  if text[end] == '\r' or text[end] == '\n' { end + 1 } else { none }
}
