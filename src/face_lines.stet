// Reads runs of faces that are written in the usual way, as `f 1/2/3 4/5/6 7/8/9` with single
// spaces and numbers of up to eight digits. Any other line is left for piece.stet, which knows all
// of OBJ.
//
// Lines are first checked, and the eight bytes before the end of each number are set aside. Those
// are then converted several at a time.
part proofs/face_lines

import masks
import ./faces { Face, Faces, Limits, VertexCounts, number_at }
import ./mesh { Triangle }
import ./model { Corner }

// How far past its start a line may be read, and how far before.
pub const face_margin = 128
const lead = 8

// `highest` is the highest number used in each table. A number that's 0 counts as too high for any.
pub data Progress { at: Size, highest: VertexCounts = VertexCounts {} }

// Reads as many lines as it can from `at`, which may be none. The text ends at `end`, with a margin
// of line ends after it.
pub simd fn read_faces(text: [u8], at: Size, end: Size, edit faces: Faces) -> Progress {
  require at < end, end + face_margin <= text.size
  proved require faces.are_aligned()

  // It adds just the faces that are written in the lines that it passes.
  claim at <= result.at <= text.size and adds_written(faces, old faces, text[at..result.at])

  // It notes the highest numbers, so that no face can refer to a vertex that isn't there.
  claim adds_within(faces, old faces, result.highest)

  if at < lead { return Progress { at } }
  first = stop_from(text, at + 2)
  second = stop_from(text, first + 1)
  if text[first] != '/' { return read_run(text, at, end, false, false, edit faces) }
  if text[second] != '/' { return read_run(text, at, end, true, false, edit faces) }
  if second == first + 1 { return read_run(text, at, end, false, true, edit faces) }
  read_run(text, at, end, true, true, edit faces)
}

inline fn stop_from(text: [u8], at: Int) -> Int { at + stops_at(text, at).trailing_zeros() }

// A bit for each of 32 bytes that isn't a digit.
inline fn stops_at(text: [u8], at: Int) -> u32 {
  claim at + 32 <= text.size and every k in 0..32 { has_bit(result, k) or text[at + k].is_digit() }

  window = text[at..][..32]
  masks.bitmask_x32(k => window[k] -% '0' >= 10)
}

const group_size = 32
type Words = [u64; 3 * group_size]

// The words of a group of lines, which wait to be converted. A named constant as the default would
// be copied, which is slower than zeroing.
data SetAside {
  positions: Words = [0; 3 * group_size],
  textures: Words = [0; 3 * group_size],
  normals: Words = [0; 3 * group_size],
}

inline fn read_run(
  text: [u8],
  start: Size,
  end: Size,
  has_textures: Bool,
  has_normals: Bool,
  edit faces: Faces,
) -> Progress {
  proved require faces.are_aligned(), start <= text.size
  claim start <= result.at <= text.size and adds_written(faces, old faces, text[start..result.at])
  claim adds_within(faces, old faces, result.highest)

  var at = start, highest = VertexCounts {}, words = SetAside {}
  loop {
    invariant start <= at <= text.size and adds_written(faces, old faces, text[start..at])

    // With a constant limit, the compiler would unroll this loop beyond what the processor caches.
    limit = min(group_size, end - at)
    var count = 0
    spec (before, earlier) = (faces, faces.all()[(old faces).size()..])
    while count < limit and at < end {
      spec waiting = faces_of(words, has_textures, has_normals, count)

      invariant spells_faces(text[start..at], earlier + waiting)

      spec (line_start, words_before) = (at, words)
      line = text[at - lead..][..lead + face_margin]
      at += read_line(line, has_textures, has_normals, edit words, 3 * count) else break
      proof one_more_face(
        text,
        start,
        line_start,
        at,
        earlier + faces_of(words, has_textures, has_normals, count),
        face_of(words, has_textures, has_normals, 3 * count),
      )
      count += 1
    }

    if count == 0 { return Progress { at, highest } }
    if has_textures {
      faces.pad_textures()
      highest.textures = max(highest.textures, convert(words.textures, count, edit faces.textures))
    }

    if has_normals {
      faces.pad_normals()
      highest.normals = max(highest.normals, convert(words.normals, count, edit faces.normals))
    }

    highest.positions =
      max(highest.positions, convert(words.positions, count, edit faces.positions))
    proof faces_are_added(before, faces, words, has_textures, has_normals, count)
  }
}

// Sets aside the words of a line that begins at `line[lead]`, and returns its size.
inline fn read_line(
  line: [u8],
  has_textures: Bool,
  has_normals: Bool,
  edit words: SetAside,
  slot: Int,
) -> Int? {
  claim keeps_words(words, old words, slot)
  claim if result is some(size) {
    0 <= size <= line.size - lead
      and spells_face(line[lead..lead + size], face_of(words, has_textures, has_normals, slot))
  }

  if line[lead] != 'f' or line[lead + 1] != ' ' { return none }
  ends = try if has_textures or has_normals {
    read_corners(line, has_textures, has_normals, edit words, slot)
  } else {
    read_positions(line, edit words, slot)
  }

  next = try past_line_end(line, ends[2])
  next - lead
}

// These return where each of the line's corners ends.
inline fn read_positions(line: [u8], edit words: SetAside, slot: Int) -> [Int; 3]? {
  proved require line.get(lead + 1) == ' '
  claim keeps_words(words, old words, slot)
  claim if result is some(ends) { has_corners(line, ends, face_of(words, false, false, slot)) }

  ends = try number_ends(line, lead + 2, true, true)
  if line[ends[0]] != ' ' or line[ends[1]] != ' ' { return none }
  for k in 0..3 { words.positions[slot + k] = line.load_le64(ends[k] - 8) }
  proof word_has_number(line, lead + 2, ends[0])
  ends
}

inline fn read_corners(
  line: [u8],
  has_textures: Bool,
  has_normals: Bool,
  edit words: SetAside,
  slot: Int,
) -> [Int; 3]? {
  proved require line.get(lead + 1) == ' '
  claim keeps_words(words, old words, slot)
  claim if result is some(ends) {
    has_corners(line, ends, face_of(words, has_textures, has_normals, slot))
  }

  first = try read_corner(line, lead + 2, has_textures, has_normals, edit words, slot)
  if line[first] != ' ' { return none }
  second = try read_corner(line, first + 1, has_textures, has_normals, edit words, slot + 1)
  if line[second] != ' ' { return none }
  [
    first,
    second,
    try read_corner(line, second + 1, has_textures, has_normals, edit words, slot + 2),
  ]
}

inline fn read_corner(
  line: [u8],
  at: Int,
  has_textures: Bool,
  has_normals: Bool,
  edit words: SetAside,
  slot: Int,
) -> Int? {
  proved require line.get(at - 1) == ' '
  claim keeps_words(words, old words, slot)
  claim if result is some(end) {
    at < end <= line.size
      and spells_corner(line[at..end], corner_of(words, has_textures, has_normals, slot))
  }

  ends = try number_ends(line, at, has_textures, has_normals)
  if line[ends[0]] != '/' or (has_normals and line[ends[1]] != '/') { return none }
  words.positions[slot] = line.load_le64(ends[0] - 8)
  if has_textures { words.textures[slot] = line.load_le64(ends[1] - 8) }
  if has_normals { words.normals[slot] = line.load_le64(ends[2] - 8) }
  proof {
    word_has_number(line, at, ends[0])
    corner_is_spelled(
      line,
      at,
      ends,
      has_normals,
      corner_of(words, has_textures, has_normals, slot),
    )
  }

  if has_normals { ends[2] } else { ends[1] }
}

// Returns where the next three runs of digits end. The first has to have one to eight, and so has
// each other that's wanted. If only the third is, the second has to be empty.
inline fn number_ends(line: [u8], at: Int, wants_second: Bool, wants_third: Bool) -> [Int; 3]? {
  claim if result is some(ends) {
    is_number(line, at, ends[0])
      and (if wants_second {
        is_number(line, ends[0] + 1, ends[1])
      } else {
        ends[1] == ends[0] + 1
      })
      and (not wants_third or is_number(line, ends[1] + 1, ends[2]))
  }

  var stops = stops_at(line, at)
  first = stops.trailing_zeros()
  stops &= stops -% 1
  second = stops.trailing_zeros()
  stops &= stops -% 1
  third = stops.trailing_zeros()

  second_excess = if wants_second { second - first - 2 } else { 8 * (second - first - 1) }
  third_excess = if wants_third { third - second - 2 } else { 0 }
  if not 0 <= ((first - 1) | second_excess | third_excess) < 8 { return none }
  proof all_are_small(first - 1, second_excess, third_excess)

  [at + first, at + second, at + third]
}

// Adds `count` triangles' numbers to the column, and returns the highest.
inline fn convert(words: Words, count: Int, edit column: List<Triangle>) -> Int {
  claim is_converted(column, old column, words, count)
  claim every at in old column.size..column.size {
    result > u32.max_value() or column[at].is_in_range(result + 1)
  }

  var numbers = [u32(0); 3 * group_size], below_highest = u32(0)
  for at in 0..3 * count { numbers[at] = number_of(words[at]) }
  for number in numbers[..3 * count] { below_highest = max(below_highest, number -% 1) }
  for at in 0..count {
    column.push(Triangle { corners: [numbers[3 * at], numbers[3 * at + 1], numbers[3 * at + 2]] })
  }

  Int(below_highest) + 1
}

// Converts the digits at the end of eight bytes: into pairs, then fours, and then the whole.
inline fn number_of(word: u64) -> u32 {
  pairs = pairs_of(last_digits(word))
  four_digits(u32.wrap(pairs)) *% 10_000 +% four_digits(u32.wrap(pairs >> 32))
}

// Before the digits is a space or a slash, neither of which has the bit 0x10 that a digit has.
inline fn last_digits(word: u64) -> u64 {
  var before = ~word & 0x1010_1010_1010_1010
  before |= before >> 8
  before |= before >> 16
  before |= before >> 32
  word & 0x0F0F_0F0F_0F0F_0F0F & ~(before -% (before >> 4))
}

inline fn pairs_of(digits: u64) -> u64 {
  ((digits <<% 3) +% (digits <<% 1) +% (digits >> 8)) & 0x00FF_00FF_00FF_00FF
}

inline fn four_digits(pairs: u32) -> u32 { (pairs *% (100 << 16 | 1)) >> 16 }

// Returns where the next line starts, if this one ends at `at` or after one more space.
pub inline fn past_line_end(text: [u8], at: Int) -> Int? {
  claim if result is some(next) { at < next <= text.size and is_line_end(text[at..next]) }

  if text[at] == '\n' { return at + 1 }
  end = if text[at] == ' ' { at + 1 } else { at }
  if text[end] == '\r' and text[end + 1] == '\n' { return end + 2 }
  if text[end] == '\r' or text[end] == '\n' { end + 1 } else { none }
}

spec fn adds_within(faces: Faces, before: Faces, highest: VertexCounts) -> Bool {
  every limits: Limits {
    is_enough = limits.positions >= highest.positions
      and limits.textures >= highest.textures
      and limits.normals >= highest.normals
    if before.are_within(limits) and is_enough { faces.are_within(limits) }
  }
}

spec fn adds_written(faces: Faces, before: Faces, text: [u8]) -> Bool {
  faces.are_aligned()
    and before.all().is_prefix_of(faces.all())
    and spells_faces(text, faces.all()[before.positions.size..])
}

// The grammar of face lines.
spec fn spells_faces(text: [u8], faces: [Face]) -> Bool {
  decreases faces.size

  last = faces.last() else return text.size == 0
  any at in 0..text.size {
    spells_faces(text[..at], faces[..faces.size - 1]) and spells_face(text[at..], last)
  }
}

spec fn spells_face(line: [u8], face: Face) -> Bool {
  opaque
  line.get(0) == 'f' and line.get(1) == ' ' and any i in 2..line.size {
    any j in i + 1..line.size {
      any k in j + 1..line.size {
        spells_corner(line[2..i], face.a)
          and line[i] == ' '
          and spells_corner(line[i + 1..j], face.b)
          and line[j] == ' '
          and spells_corner(line[j + 1..k], face.c)
          and is_line_end(line[k..])
      }
    }
  }
}

spec fn spells_corner(text: [u8], corner: Corner) -> Bool {
  opaque
  (spells_number(text, corner.position) and corner.texture == 0 and corner.normal == 0)
    or any at, byte in text {
      byte == '/'
        and spells_number(text[..at], corner.position)
        and spells_after_position(text[at + 1..], corner)
    }
}

spec fn spells_after_position(text: [u8], corner: Corner) -> Bool {
  opaque
  (spells_number(text, corner.texture) and corner.normal == 0) or any at, byte in text {
    byte == '/'
      and spells_number(text[..at], corner.texture)
      and spells_number(text[at + 1..], corner.normal)
  }
}

// With no digits it's 0, which means none.
spec fn spells_number(text: [u8], number: Int) -> Bool {
  opaque
  (every byte in text { byte.is_digit() }) and value_of_digits(text, 10) == number
}

spec fn is_line_end(text: [u8]) -> Bool {
  rest = if text.get(0) == ' ' { text[1..] } else { text }
  rest == "\n" or rest == "\r" or rest == "\r\n"
}
