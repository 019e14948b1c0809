part of face_lines

spec fn has_bit(bits: u32, k: Int) -> Bool { 0 <= k < 32 and (u64(bits) >> k) & 1 == 1 }

// Whether there are one to eight digits from `start` up to `end`.
spec fn is_number(line: [u8], start: Int, end: Int) -> Bool {
  0 <= start < end <= min(start + 8, line.size) and every at in start..end { line[at].is_digit() }
}

// What the words that are set aside will be converted to.
spec fn number_in(words: Words, slot: Int) -> u32 { converted(words.get(slot) else 0) }

spec fn converted(word: u64) -> u32 {
  opaque
  number_of(word)
}

spec fn corner_of(words: SetAside, has_textures: Bool, has_normals: Bool, slot: Int) -> Corner {
  Corner {
    position: number_in(words.positions, slot),
    texture: if has_textures { number_in(words.textures, slot) } else { 0 },
    normal: if has_normals { number_in(words.normals, slot) } else { 0 },
  }
}

spec fn face_of(words: SetAside, has_textures: Bool, has_normals: Bool, slot: Int) -> Face {
  Face {
    a: corner_of(words, has_textures, has_normals, slot),
    b: corner_of(words, has_textures, has_normals, slot + 1),
    c: corner_of(words, has_textures, has_normals, slot + 2),
  }
}

spec fn faces_of(words: SetAside, has_textures: Bool, has_normals: Bool, count: Int) -> List<Face> {
  range_list(0, count).map(at => face_of(words, has_textures, has_normals, 3 * at))
}

spec fn keeps_words(words: SetAside, before: SetAside, count: Int) -> Bool {
  every slot in 0..min(count, 3 * group_size) {
    words.positions[slot] == before.positions[slot]
      and words.textures[slot] == before.textures[slot]
      and words.normals[slot] == before.normals[slot]
  }
}

spec fn is_converted(column: [Triangle], before: [Triangle], words: Words, count: Int) -> Bool {
  before.is_prefix_of(column)
    and column.size == before.size + count
    and every at in before.size..column.size {
      every k in 0..3 {
        column[at].corners[k] == number_in(words, 3 * (at - before.size) + k)
      }
    }
}

// Whether a column has the numbers that it had for `size` faces, and then the words' or none.
spec fn is_extended(
  column: [Triangle],
  before: [Triangle],
  size: Int,
  is_used: Bool,
  words: Words,
  count: Int,
) -> Bool {
  column.size <= size + count and every at in 0..size + count {
    every k in 0..3 {
      number_at(column, at, k)
        == if at < size {
          number_at(before, at, k)
        } else if is_used {
          number_in(words, 3 * (at - size) + k)
        } else {
          0
        }
    }
  }
}

proof fn faces_are_added(
  before: Faces,
  faces: Faces,
  words: SetAside,
  has_textures: Bool,
  has_normals: Bool,
  count: Int,
) {
  spec size = before.positions.size

  require count >= 0, is_converted(faces.positions, before.positions, words.positions, count)
  require is_extended(faces.textures, before.textures, size, has_textures, words.textures, count)
  require is_extended(faces.normals, before.normals, size, has_normals, words.normals, count)

  claim faces.are_aligned()
    and faces.all() == before.all() + faces_of(words, has_textures, has_normals, count)
}

proof fn all_are_small(a: Int, b: Int, c: Int) {
  require -512 <= a <= 512, -512 <= b <= 512, -512 <= c <= 512, 0 <= (a | b | c) < 8
  claim 0 <= a < 8 and 0 <= b < 8 and 0 <= c < 8 by bits
}

// A byte's digit, if it's among the word's last `count`.
spec fn digit_in(word: u64, k: Int, count: Int) -> Int {
  require 0 <= k < 8

  if k >= 8 - count { Int(byte_of(word, k) & 15) } else { 0 }
}

spec fn value_in(word: u64, count: Int) -> Int {
  pair_in(word, 0, count) * 1_000_000
    + pair_in(word, 2, count) * 10_000
    + pair_in(word, 4, count) * 100
    + pair_in(word, 6, count)
}

spec fn pair_in(word: u64, k: Int, count: Int) -> Int {
  require 0 <= k < 7

  digit_in(word, k, count) * 10 + digit_in(word, k + 1, count)
}

proof fn converts_exactly(word: u64, count: Int) {
  require 1 <= count <= 8,
    every k in 0..8 {
      byte = byte_of(word, k)
      if k >= 8 - count { byte.is_digit() } else { k < 7 - count or byte == ' ' or byte == '/' }
    }

  claim converted(word) == value_in(word, count)

  digits = last_digits(word)
  pairs = pairs_of(digits)
  prove every k in 0..8 {
    byte_of(digits, k) == digit_in(word, k, count) and byte_of(digits, k) < 10
  } by bits

  pairs_are_exact(digits)
  fours_are_exact(u32.wrap(pairs))
  fours_are_exact(u32.wrap(pairs >> 32))
}

proof fn pairs_are_exact(digits: u64) {
  spec high = u32.wrap(pairs_of(digits))
  spec low = u32.wrap(pairs_of(digits) >> 32)

  require every k in 0..8 { byte_of(digits, k) < 10 }

  claim high & 0xFFFF == 10 * Int(byte_of(digits, 0)) + byte_of(digits, 1) by bits
  claim high >> 16 == 10 * Int(byte_of(digits, 2)) + byte_of(digits, 3) by bits
  claim low & 0xFFFF == 10 * Int(byte_of(digits, 4)) + byte_of(digits, 5) by bits
  claim low >> 16 == 10 * Int(byte_of(digits, 6)) + byte_of(digits, 7) by bits
}

proof fn fours_are_exact(pairs: u32) {
  require pairs & 0xFFFF < 100, pairs >> 16 < 100
  claim four_digits(pairs) == 100 * (pairs & 0xFFFF) + (pairs >> 16) by bits
}

proof fn word_has_number(line: [u8], start: Int, end: Int) {
  require is_number(line, start, end),
    end >= 8,
    line.get(start - 1) == ' ' or line.get(start - 1) == '/'
  claim spells_number(line[start..end], converted(line.load_le64(end - 8)))

  word = line.load_le64(end - 8)
  converts_exactly(word, end - start)
}

proof fn corner_is_spelled(line: [u8], at: Int, ends: [Int; 3], has_normals: Bool, corner: Corner) {
  spec end = if has_normals { ends[2] } else { ends[1] }

  require 0 <= at < ends[0] < ends[1] <= end <= line.size, line[ends[0]] == '/'
  require spells_number(line[at..ends[0]], corner.position)
  require spells_number(line[ends[0] + 1..ends[1]], corner.texture)
  require if has_normals {
    ends[1] < end and line[ends[1]] == '/' and spells_number(line[ends[1] + 1..end], corner.normal)
  } else {
    corner.normal == 0
  }

  claim spells_corner(line[at..end], corner)
}

spec fn has_corners(line: [u8], ends: [Int; 3], face: Face) -> Bool {
  lead + 2 < ends[0] < ends[1] < ends[2] <= line.size
    and spells_corner(line[lead + 2..ends[0]], face.a)
    and line[ends[0]] == ' '
    and spells_corner(line[ends[0] + 1..ends[1]], face.b)
    and line[ends[1]] == ' '
    and spells_corner(line[ends[1] + 1..ends[2]], face.c)
}

proof fn one_more_face(text: [u8], start: Int, at: Int, end: Int, faces: [Face], face: Face) {
  require 0 <= start <= at <= end <= text.size
  require spells_faces(text[start..at], faces), spells_face(text[at..end], face)
  claim spells_faces(text[start..end], faces + [face])
}
