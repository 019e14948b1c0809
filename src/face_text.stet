// Writes triangles as `f` lines. In drawing order a corner is used several times close together, so
// its text is made once and copied.
import ./mesh { lookahead }
import ./model { Corner, Part, Stretch }

// The longest is a space and three numbers of ten digits, with slashes.
const max_corner_size = 33
const max_line_size = 2 + 3 * max_corner_size

// How far past its end some text may be read or written.
const margin = 48

const recent_size = 1024

// The text of some stretches' corners.
pub type CornerTexts {
  uses: List<u32>,    // For each corner of each triangle, the number of its text.
  starts: List<u32>,  // Where each text starts, and where the last ends.
  bytes: List<u8>,
}

pub simd fn CornerTexts.new(stretches: [Stretch], parts: [Part]) -> CornerTexts {
  use_count = 3 * stretches.sum(stretch => stretch.size())
  var uses = List.filled(use_count, u32(0)), keys = List.filled(use_count + 1, u64(0))

  // A corner gets a new text unless it's the latest that fell in its slot. This takes no branch.
  var recent_keys = [u64(0); recent_size], recent_numbers = [u32(0); recent_size]
  var used: Size = 0, count = u32(0)
  for stretch in stretches {
    for triangle in parts[stretch.part].triangles[stretch.start..stretch.end] {
      for corner in triangle.corners {
        key = u64(stretch.part) << 32 | u64(corner)
        slot = Int((corner *% 0x9E37_79B1) >> 22)
        is_new = recent_keys[slot] != key
        known = recent_numbers[slot]
        number = if is_new { count } else { known }
        (recent_keys[slot], recent_numbers[slot]) = (key, number)
        keys[count] = key
        count += u32(is_new)
        uses[used] = number
        used += 1
      }
    }
  }

  var starts = List.filled(count + 1, u32(0))
  var bytes = List.filled(Int(count) * max_corner_size + margin, u8(0)), at = 0
  for number, key in keys[..count] {
    if keys.get(number + lookahead) is some(later) {
      parts[Int(later >> 32)].corners.prefetch(u32.wrap(later))
    }

    at += put_corner(edit bytes[at..][..margin], parts[Int(key >> 32)].corner(u32.wrap(key)))
    starts[number + 1] = u32(at)
  }

  CornerTexts { uses, starts, bytes }
}

// Adds the lines of `count` of the stretches' triangles, from `first` on.
pub simd fn CornerTexts.write(self, first: Size, count: Size, edit out: List<u8>) {
  var at = out.size
  for triangle in first..first + count {
    if at + max_line_size + margin > out.size {
      out.grow_to(at + max_line_size + margin + min(64 * (first + count - triangle), 1 << 13), 0)
    }

    out[at] = 'f'
    at += 1
    for number in @uses.chunk(triangle, 3) {
      (start, end) = (Int(@starts[number]), Int(@starts[Int(number) + 1]))
      out[at..at + 32].copy_from(@bytes[start..start + 32])
      if end - start > 32 { out[at + 32] = @bytes[start + 32] }
      at += end - start
    }

    out[at] = '\n'
    at += 1
  }

  out.truncate(at)
}

// These return how many bytes they wrote.
inline fn put_corner(edit out: [u8], corner: Corner) -> Size {
  var at = put_number(edit out, 0, ' ', corner.position)
  if corner.texture != 0 {
    at += put_number(edit out, at, '/', corner.texture)
  } else if corner.normal != 0 {
    out[at] = '/'
    at += 1
  }

  if corner.normal != 0 { at += put_number(edit out, at, '/', corner.normal) }
  at
}

const zeros: u64 = 0x3030_3030_3030_3030

inline fn put_number(edit out: [u8], at: Size, separator: u8, number: u32) -> Size {
  out[at] = separator
  if number < 100_000_000 { return 1 + put_short_number(edit out, at + 1, number) }
  size = put_short_number(edit out, at + 1, number / 100_000_000)
  out.store_le64(at + 1 + size, eight_digits(number % 100_000_000) | zeros)
  size + 9
}

inline fn put_short_number(edit out: [u8], at: Size, number: u32) -> Size {
  digits = eight_digits(number)
  leading_zeros = (digits | 1 << 56).trailing_zeros() / 8
  out.store_le64(at, (digits | zeros) >> (8 * leading_zeros))
  8 - leading_zeros
}

// One in each byte, with the first lowest. They're split into fours, then pairs, and then ones, and
// each division is a multiplication that's exact for so few digits.
inline fn eight_digits(number: u32) -> u64 {
  fours = u64(number / 10_000) | u64(number % 10_000) << 32
  hundreds = (fours * 10_486) >> 20 & 0x0000_007F_0000_007F
  pairs = hundreds | (fours -% hundreds *% 100) <<% 16
  tens = (pairs *% 103) >> 10 & 0x000F_000F_000F_000F
  tens | (pairs -% tens *% 10) <<% 8
}
