part of tiles

// Whether the tiles and the corners that are left make up the whole face.
spec fn make_a_face(tiles: [Tile], corners: [Size], corner_count: Int) -> Bool {
  every a in 0..corner_count {
    every b in a + 1..corner_count { is_paired(tiles, corners, a, b) }
  }
}

// Each edge from a to a later b, of a tile or of what's left, is on the outline or has a tile on
// its other side. No corner is left between its ends.
spec fn is_paired(tiles: [Tile], corners: [Size], a: Int, b: Int) -> Bool {
  is_clear = every corner in corners { corner <= a or corner >= b }
  inside = uses_of(tiles, a, b)
    + if is_clear and is_left(corners, a) and is_left(corners, b) { 1 } else { 0 }
  outside = uses_of(tiles, b, a) + if b == a + 1 { 1 } else { 0 }
  inside == outside and outside <= if is_clear { 1 } else { 0 }
}

spec fn is_left(corners: [Size], place: Int) -> Bool {
  any corner in corners { corner == place }
}

proof fn uses_in_fan(tiles: [Tile]) {
  require every at, tile in tiles { tile.a == 0 and tile.b == at + 1 and tile.c == at + 2 }
  decreases tiles.size
  claim every a: Int {
    every b: Int {
      is_used = (a == 0 and 1 <= b <= tiles.size)
        or (1 <= a <= tiles.size and b == a + 1)
        or (2 <= a <= tiles.size + 1 and b == 0)
      uses_of(tiles, a, b) == if is_used { 1 } else { 0 }
    }
  }

  if tiles.size > 0 { uses_in_fan(tiles[..tiles.size - 1]) }
}
