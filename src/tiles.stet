// The triangles that a face is split into, with no coordinates.
part proofs/tiles

// A triangle, by the places of its corners in the face's outline. They count from 0.
pub data Tile { a: Size, b: Size, c: Size }

// Each edge of the outline is in just one tile, running the same way, and each other edge is in
// two, once each way, or in none.
pub spec fn leave_no_gap(tiles: [Tile], corner_count: Int) -> Bool {
  tiles.size == corner_count - 2
    and are_inside(tiles, corner_count)
    and every a in 0..corner_count {
      every b in a + 1..corner_count {
        (forth, back) = (uses_of(tiles, a, b), uses_of(tiles, b, a))
        if b == a + 1 {
          forth == 1 and back == 0
        } else if a == 0 and b == corner_count - 1 {
          forth == 0 and back == 1
        } else {
          forth == back and forth <= 1
        }
      }
    }
}

// Whether each tile has three different corners of the face.
spec fn are_inside(tiles: [Tile], corner_count: Int) -> Bool {
  every tile in tiles {
    max(tile.a, max(tile.b, tile.c)) < corner_count
      and tile.a != tile.b
      and tile.b != tile.c
      and tile.c != tile.a
  }
}

spec fn uses_of(tiles: [Tile], from: Int, to: Int) -> Int {
  tiles.count(
    tile => (tile.a == from and tile.b == to)
      or (tile.b == from and tile.c == to)
      or (tile.c == from and tile.a == to)
  )
}

pub fn fan(corner_count: Size) -> List<Tile> {
  require corner_count >= 3
  claim leave_no_gap(result, corner_count)

  tiles = List.filled_by(corner_count - 2, at => Tile { a: 0, b: at + 1, c: at + 2 })
  proof uses_in_fan(tiles)
  tiles
}

// A quad's triangles, by the diagonal that its fan doesn't use.
pub fn other_diagonal() -> List<Tile> {
  claim leave_no_gap(result, 4)

  [Tile { a: 1, b: 2, c: 3 }, Tile { a: 1, b: 3, c: 0 }]
}

// A face whose corners are being cut off. Its first and last stay, which rules out no split.
pub type Remainder { pub readonly corner_count: Size, corners: List<Size>, tiles: List<Tile> = [] }
  claim @corner_count >= 3 and @corners.first() == 0 and @corners.last() == @corner_count - 1
  claim every j in 0..@corners.size {
    every i in 0..j { @corners[i] < @corners[j] }
  }
  claim @tiles.size + @corners.size == @corner_count and are_inside(@tiles, @corner_count)
  claim make_a_face(@tiles, @corners, @corner_count)

pub fn Remainder.new(corner_count: Size) -> Remainder {
  require corner_count >= 3
  claim result.corner_count == corner_count

  Remainder { corner_count, corners: List.filled_by(corner_count, at => at) }
}

// `at` counts just the corners that are left.
pub fn Remainder.cut(edit self, at: Size) {
  @tiles.push(Tile { a: @corners[at - 1], b: @corners[at], c: @corners[at + 1] })
  _ = @corners.remove(at)
}

// Returns none if some of the face is left.
pub fn Remainder.finish(take self) -> List<Tile>? {
  claim if result is some(tiles) { leave_no_gap(tiles, @corner_count) }

  if @corners.size > 2 { return none }
  take @tiles
}
