// The triangles that a face is split into, with no coordinates.

// A triangle, by the places of its corners in the face's outline. They count from 0.
pub data Tile { a: Size, b: Size, c: Size }

pub fn fan(corner_count: Size) -> List<Tile> {
  require corner_count >= 3

  List.filled_by(corner_count - 2, at => Tile { a: 0, b: at + 1, c: at + 2 })
}

// A quad's triangles, by the diagonal that its fan doesn't use.
pub fn other_diagonal() -> List<Tile> { [Tile { a: 1, b: 2, c: 3 }, Tile { a: 1, b: 3, c: 0 }] }

// A face whose corners are being cut off. Its first and last stay, which rules out no split.
pub type Remainder { corners: List<Size>, tiles: List<Tile> = [] }

pub fn Remainder.new(corner_count: Size) -> Remainder {
  require corner_count >= 3

  Remainder { corners: List.filled_by(corner_count, at => at) }
}

// `at` counts just the corners that are left.
pub fn Remainder.cut(edit self, at: Size) {
  @tiles.push(Tile { a: @corners[at - 1], b: @corners[at], c: @corners[at + 1] })
  _ = @corners.remove(at)
}

// Returns none if some of the face is left.
pub fn Remainder.finish(take self) -> List<Tile>? {
  if @corners.size > 2 { return none }
  take @tiles
}
