// Reads runs of faces that are written in the usual way, as `f 1/2/3 4/5/6 7/8/9` with single
// spaces and numbers of up to eight digits. Any other line is left for piece.stet, which knows all
// of OBJ.
//
// Lines are first checked, and the eight bytes before the end of each number are set aside. Those
// are then converted several at a time.
import masks
import ./corners { Faces, Limits }
import ./mesh { Triangle }

// How far past its start a line may be read, and how far before.
pub const face_margin = 128
const lead = 8

// `highest` is the highest number used in each table. A number that's 0 counts as too high for any.
pub data Progress { at: Size, highest: [Int; 3] = [0; 3] }

// Reads as many lines as it can from `at`, which may be none. The text ends at `end`, with a margin
// of line ends after it.
pub simd fn read_faces(text: [u8], at: Size, end: Size, edit faces: Faces) -> Progress {
  require at < end, end + face_margin <= text.size

  // It notes the highest numbers, so that no face can refer to a vertex that isn't there.
  claim adds_within(faces, old faces, result.highest)

  if at < lead { return Progress { at } }
  first = stop_from(text, at + 2)
  second = stop_from(text, first + 1)
  if text[first] != '/' { return read_run(text, at, end, false, false, edit faces) }
  if text[second] != '/' { return read_run(text, at, end, true, false, edit faces) }
  if second == first + 1 { return read_run(text, at, end, false, true, edit faces) }
  read_run(text, at, end, true, true, edit faces)
}

inline fn stop_from(text: [u8], at: Int) -> Int { at + stops_at(text, at).trailing_zeros() }

// A bit for each of 32 bytes that isn't a digit.
inline fn stops_at(text: [u8], at: Int) -> u32 {
  window = text[at..][..32]
  masks.bitmask_x32(k => window[k] -% '0' >= 10)
}

const group_size = 32
type Words = [u64; 3 * group_size]

inline fn read_run(
  text: [u8],
  start: Size,
  end: Size,
  has_textures: Bool,
  has_normals: Bool,
  edit faces: Faces,
) -> Progress {
  claim adds_within(faces, old faces, result.highest)

  var at = start, highest = [0; 3], words = [[u64(0); 3 * group_size]; 3]
  loop {
    invariant adds_within(faces, old faces, highest)

    // With a constant limit, the compiler would unroll this loop beyond what the processor caches.
    limit = min(group_size, end - at)
    var count = 0
    while count < limit and at < end {
      line = text[at - lead..][..lead + face_margin]
      at += read_line(line, has_textures, has_normals, edit words, 3 * count) else break
      count += 1
    }

    if count == 0 { return Progress { at, highest } }
    if has_textures {
      faces.pad_textures()
      highest[1] = max(highest[1], convert(words[1], count, edit faces.textures))
    }

    if has_normals {
      faces.pad_normals()
      highest[2] = max(highest[2], convert(words[2], count, edit faces.normals))
    }

    highest[0] = max(highest[0], convert(words[0], count, edit faces.positions))
  }
}

// Sets aside the words of a line that begins at `line[lead]`, and returns its size.
inline fn read_line(
  line: [u8],
  has_textures: Bool,
  has_normals: Bool,
  edit words: [Words; 3],
  slot: Int,
) -> Int? {
  if line[lead] != 'f' or line[lead + 1] != ' ' { return none }
  var at = lead + 2
  if has_textures or has_normals {
    for k in 0..3 {
      ends = try number_ends(line, at, has_textures, has_normals)
      if line[ends[0]] != '/' or (has_normals and line[ends[1]] != '/') { return none }
      words[0][slot + k] = line.load_le64(ends[0] - 8)
      if has_textures { words[1][slot + k] = line.load_le64(ends[1] - 8) }
      if has_normals { words[2][slot + k] = line.load_le64(ends[2] - 8) }
      at = if has_normals { ends[2] } else { ends[1] }
      if k == 2 { break }
      if line[at] != ' ' { return none }
      at += 1
    }
  } else {
    ends = try number_ends(line, at, true, true)
    if line[ends[0]] != ' ' or line[ends[1]] != ' ' { return none }
    for k in 0..3 { words[0][slot + k] = line.load_le64(ends[k] - 8) }
    at = ends[2]
  }

  (try past_line_end(line, at)) - lead
}

// Returns where the next three runs of digits end. The first has to have one to eight, and so has
// each other that's wanted. If only the third is, the second has to be empty.
inline fn number_ends(line: [u8], at: Int, wants_second: Bool, wants_third: Bool) -> [Int; 3]? {
  var stops = stops_at(line, at)
  first = stops.trailing_zeros()
  stops &= stops -% 1
  second = stops.trailing_zeros()
  stops &= stops -% 1
  third = stops.trailing_zeros()

  second_excess = if wants_second { second - first - 2 } else { 8 * (second - first - 1) }
  third_excess = if wants_third { third - second - 2 } else { 0 }
  if not 0 <= ((first - 1) | second_excess | third_excess) < 8 { return none }
  [at + first, at + second, at + third]
}

// Adds `count` triangles' numbers to the column, and returns the highest.
inline fn convert(words: Words, count: Int, edit column: List<Triangle>) -> Int {
  claim (old column).is_prefix_of(column)
  claim every at in old column.size..column.size {
    result > u32.max_value() or column[at].is_in_range(result + 1)
  }

  var numbers = [u32(0); 3 * group_size], below_highest = u32(0)
  for at in 0..3 * count { numbers[at] = number_of(words[at]) }
  for number in numbers[..3 * count] { below_highest = max(below_highest, number -% 1) }
  for at in 0..count {
    column.push(Triangle { corners: [numbers[3 * at], numbers[3 * at + 1], numbers[3 * at + 2]] })
  }

  Int(below_highest) + 1
}

// Converts the digits at the end of eight bytes: into pairs, then fours, and then the whole. Before
// them is a space or a slash, neither of which has the bit 0x10 that a digit has.
inline fn number_of(word: u64) -> u32 {
  var before = ~word & 0x1010_1010_1010_1010
  before |= before >> 8
  before |= before >> 16
  before |= before >> 32
  digits = word & 0x0F0F_0F0F_0F0F_0F0F & ~(before -% (before >> 4))
  pairs = ((digits <<% 3) +% (digits <<% 1) +% (digits >> 8)) & 0x00FF_00FF_00FF_00FF
  high = u32.wrap(pairs)
  low = u32.wrap(pairs >> 32)
  four_digits(high) *% 10_000 +% four_digits(low)
}

inline fn four_digits(pairs: u32) -> u32 { (pairs *% (100 << 16 | 1)) >> 16 }

// Returns where the next line starts, if this one ends at `at` or after one more space.
pub inline fn past_line_end(text: [u8], at: Int) -> Int? {
  if text[at] == '\n' { return at + 1 }
  end = if text[at] == ' ' { at + 1 } else { at }
  if text[end] == '\r' and text[end + 1] == '\n' { return end + 2 }
  if text[end] == '\r' or text[end] == '\n' { end + 1 } else { none }
}

spec fn adds_within(faces: Faces, before: Faces, highest: [Int; 3]) -> Bool {
  every limits: Limits {
    is_enough = limits.positions >= highest[0]
      and limits.textures >= highest[1]
      and limits.normals >= highest[2]
    if before.are_within(limits) and is_enough { faces.are_within(limits) }
  }
}
