part of moving

// Whether each of the given rows is still somewhere, together with its place.
spec fn has_every_pair(
  rows: [u8],
  places: [u32],
  given: [u8],
  given_places: [u32],
  width: Int,
) -> Bool {
  every i, place in given_places {
    any j, other in places {
      other == place and row_at(rows, j, width) == row_at(given, i, width)
    }
  }
}

// Whether `size` bytes at `a` and at `b` have changed places, and nothing else has changed.
spec fn is_swapped(before: [u8], after: [u8], a: Int, b: Int, size: Int) -> Bool {
  after.size == before.size
    and 0 <= a <= before.size - size
    and 0 <= b <= before.size - size
    and every k, byte in after {
      byte
        == before[
          if a <= k < a + size { k - a + b } else if b <= k < b + size { k - b + a } else { k }
        ]
    }
}

proof fn swaps_two_rows(before: [u8], after: [u8], a: Int, b: Int, width: Int) {
  require width > 0, is_swapped(before, after, a * width, b * width, width)
  claim row_at(after, a, width) == row_at(before, b, width)
  claim row_at(after, b, width) == row_at(before, a, width)
  claim every i: Int {
    if i != a and i != b { row_at(after, i, width) == row_at(before, i, width) }
  }
}

// An edit to the bytes of `count` rows from `first` on is an edit to those rows alone.
proof fn section_has_its_rows(before: [u8], after: [u8], first: Int, count: Int, width: Int) {
  spec start = first * width
  spec end = (first + count) * width

  require width > 0, first >= 0, count >= 0, end <= before.size, after.size == before.size
  require after[..start] == before[..start], after[end..] == before[end..]

  claim every i: Int {
    if not first <= i < first + count { row_at(after, i, width) == row_at(before, i, width) }
  }

  claim every i in first..first + count {
    row_at(after, i, width) == row_at(after[start..end], i - first, width)
      and row_at(before, i, width) == row_at(before[start..end], i - first, width)
  }
}
