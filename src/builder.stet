// Sorts a file's triangles into parts as they arrive, and numbers each part's distinct corners.
import ./mesh { Triangle }
import ./model { Corner, Look, Name, Part, Run }

// A batch is one material's share of one part. A viewer draws it in one call, so corners are only
// shared within it. Batches are numbered from 1.
data FirstCorner { batch: u32 = 0, texture: u32 = 0, normal: u32 = 0, number: u32 = 0 }

// Triangles are placed a group at a time, so that the memory for their corners arrives meanwhile.
const max_waiting = 128
data Waiting { corners: [Corner; 3], part: Size, look: u32, batch: u32 }

pub type Builder {
  parts: List<Part>,
  runs: List<Run>,
  names: Map<Name, Size>,
  looks: Map<Look, u32>,
  batches: Map<(Size, u32), u32>,

  // Most positions are in just one corner, which is found by indexing. Only the others, along seams
  // and the borders of parts, are hashed.
  first_corners: List<FirstCorner>,
  other_corners: Map<(u32, Corner), u32>,

  waiting: List<Waiting>,

  // Where the next triangle goes.
  part: Size,
  look: u32,
  batch: u32,
}

pub fn Builder.new() -> Builder {
  Builder {
    parts: [],
    runs: [],
    names: Map(),
    looks: Map(),
    batches: Map(),
    first_corners: [],
    other_corners: Map(),
    waiting: [],
    part: 0,
    look: 0,
    batch: 0,
  }
}

// Sets the part and the look of the triangles that follow. At least one has to.
pub fn Builder.select(edit self, name: Name, look: Look) {
  @part = @names.get_or_insert(name, @parts.size)
  if @part == @parts.size { @parts.push(Part { name }) }
  @look = @looks.get_or_insert(look, u32(@looks.size))
  @batch = @batches.get_or_insert((@part, look.material), u32(@batches.size + 1))

  has_material = look.material != 0
  if @runs.last() is some(run) and run.part == @part and run.has_material == has_material { return }
  @runs.push(Run { part: @part, size: 0, has_material })
}

pub fn Builder.add(edit self, a: Corner, b: Corner, c: Corner) {
  @first_corners.grow_to(Int(max(a.position, max(b.position, c.position))) + 1, FirstCorner {})
  for corner in [a, b, c] { @first_corners.prefetch(corner.position) }
  @waiting.push(Waiting { corners: [a, b, c], part: @part, look: @look, batch: @batch })
  @runs[@runs.size - 1].size += 1
  if @waiting.size == max_waiting { @place_waiting() }
}

fn Builder.place_waiting(edit self) {
  for at in 0..@waiting.size {
    next = @waiting[at]
    var corners = [u32(0); 3]
    for k, corner in next.corners { corners[k] = @number_of(corner, next.part, next.batch) }
    @parts[next.part].triangles.push(Triangle { corners, look: next.look })
  }

  @waiting.clear()
}

inline fn Builder.number_of(edit self, corner: Corner, part: Size, batch: u32) -> u32 {
  edit first = @first_corners[corner.position]
  if first.batch == batch and first.texture == corner.texture and first.normal == corner.normal {
    return first.number
  }

  edit corners = @parts[part].corners
  number = u32(corners.size)
  if first.batch == 0 {
    first = FirstCorner { batch, texture: corner.texture, normal: corner.normal, number }
  } else {
    known = @other_corners.get_or_insert((batch, corner), number)
    if known != number { return known }
  }

  corners.push(corner)
  number
}

pub fn Builder.finish(take self) -> (List<Part>, List<Run>, List<Look>) {
  @place_waiting()
  (take @parts, take @runs, @looks.keys())
}
