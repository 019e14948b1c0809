// Writes triangles as `f` lines. Each corner's text is made once, and copied to its triangles.
import ./model { Corner }

// The longest is a space and three numbers of ten digits, with slashes.
const max_corner_size = 33
const max_line_size = 2 + 3 * max_corner_size

// How far past its end some text may be read or written.
const margin = 48

// The text of a batch's corners.
pub type CornerTexts {
  starts: List<u32>,  // Where each text starts, and where the last ends.
  bytes: List<u8>,
}

// `textures` and `normals` may be empty.
pub simd fn CornerTexts.new(positions: [u32], textures: [u32], normals: [u32]) -> CornerTexts {
  var starts = List.filled(positions.size + 1, u32(0))
  var bytes = List.filled(positions.size * max_corner_size + margin, u8(0)), at = 0
  for number, position in positions {
    corner = Corner {
      position,
      texture: textures.get(number) else 0,
      normal: normals.get(number) else 0,
    }

    at += put_corner(edit bytes[at..][..margin], corner)
    starts[number + 1] = u32(at)
  }

  CornerTexts { starts, bytes }
}

// Adds a line for each three of `uses`, which are numbers of corners.
pub simd fn CornerTexts.write(self, uses: [u16], edit out: List<u8>) {
  count = uses.size / 3
  var at = out.size
  for triangle in 0..count {
    if at + max_line_size + margin > out.size {
      out.grow_to(at + max_line_size + margin + min(64 * (count - triangle), 1 << 13), 0)
    }

    out[at] = 'f'
    at += 1
    for number in uses.chunk(triangle, 3) {
      (start, end) = (Int(@starts[number]), Int(@starts[Int(number) + 1]))
      out[at..at + 32].copy_from(@bytes[start..start + 32])
      if end - start > 32 { out[at + 32] = @bytes[start + 32] }
      at += end - start
    }

    out[at] = '\n'
    at += 1
  }

  out.truncate(at)
}

// These return how many bytes they wrote.
inline fn put_corner(edit out: [u8], corner: Corner) -> Size {
  var at = put_number(edit out, 0, ' ', corner.position)
  if corner.texture != 0 {
    at += put_number(edit out, at, '/', corner.texture)
  } else if corner.normal != 0 {
    out[at] = '/'
    at += 1
  }

  if corner.normal != 0 { at += put_number(edit out, at, '/', corner.normal) }
  at
}

const zeros: u64 = 0x3030_3030_3030_3030

inline fn put_number(edit out: [u8], at: Size, separator: u8, number: u32) -> Size {
  out[at] = separator
  if number < 100_000_000 { return 1 + put_short_number(edit out, at + 1, number) }
  size = put_short_number(edit out, at + 1, number / 100_000_000)
  out.store_le64(at + 1 + size, eight_digits(number % 100_000_000) | zeros)
  size + 9
}

inline fn put_short_number(edit out: [u8], at: Size, number: u32) -> Size {
  digits = eight_digits(number)
  leading_zeros = (digits | 1 << 56).trailing_zeros() / 8
  out.store_le64(at, (digits | zeros) >> (8 * leading_zeros))
  8 - leading_zeros
}

// One in each byte, with the first lowest. They're split into fours, then pairs, and then ones, and
// each division is a multiplication that's exact for so few digits.
inline fn eight_digits(number: u32) -> u64 {
  fours = u64(number / 10_000) | u64(number % 10_000) << 32
  hundreds = (fours * 10_486) >> 20 & 0x0000_007F_0000_007F
  pairs = hundreds | (fours -% hundreds *% 100) <<% 16
  tens = (pairs *% 103) >> 10 & 0x000F_000F_000F_000F
  tens | (pairs -% tens *% 10) <<% 8
}
