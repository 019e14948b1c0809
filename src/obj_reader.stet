// Reads a Wavefront OBJ file. Its pieces are read on all cores, and joined in order.
import cores
import ./builder { Builder }
import ./faces { Faces, Limits, VertexCounts }
import ./model { Corner, Look, Model, Name }
import ./paint
import ./piece { Counts, Piece, Setting, Unreadable, line_ends, margin }
import ./points { Points }
import ./split
import ./tiles { Tile, leave_no_gap }

// A piece and what's made from it stay in the processor's cache.
pub const piece_size = 1 << 18

const byte_order_mark: [u8] = [0xEF, 0xBB, 0xBF]

type Reader {
  model: Model = Model {},
  builder: Builder = Builder(),
  materials: Map<List<u8>, u32> = Map(),
  name: Name = Name {},
  look: Look = Look {},
  is_selected: Bool = false,  // Whether the builder knows of the latest name and look.
  counts: Counts = Counts {},
  points: Points = Points(),

  // The line of the first face with a vertex that lacks numbers. It's refused at the end, so that
  // the mistake that's reported doesn't depend on how the file is cut.
  bad_position_line: Int? = none,
}
  claim @counts.vertices == VertexCounts {
    positions: @model.positions.size,
    textures: @model.textures.size,
    normals: @model.normals.size,
  }
  claim Limits.of(@counts.vertices).are_possible()
  // No face refers to a vertex that hasn't been read.
  claim @builder.is_within(Limits.of(@counts.vertices))

pub fn read(file: [u8], step: Size = piece_size, triangulate: Bool = false) -> Model {
  claim if succeeds { result.is_well_formed() }

  read_pieces(file.size, (at, edit into) => {
    bytes = file[at..].first_items(into.size)
    into[..bytes.size].copy_from(bytes)
    bytes.size
  }, step, triangulate)
}

// `read_at` fills a buffer from an offset, as far as the file goes, and returns the count of bytes.
pub fn read_pieces<E: Copy>(
  file_size: Size,
  read_at: concurrent fn(Int, edit [u8]) -> Int fails E,
  step: Size = piece_size,
  triangulate: Bool = false,
) -> Model {
  require step > 0
  claim if succeeds { result.is_well_formed() }

  reader = cores.fold(
    List.filled_by(file_size.ceil_div(step), number => number * step),
    :in_order,
    Reader {},
    start => (start, with_lines(start, step, read_at, text => piece.read_ahead(text, triangulate))),
    (edit reader, take ahead) => {
      if ahead.1 is some(next) and next.can_follow(reader.counts) { return reader.add(next) }
      reader.add(
        with_lines(
          ahead.0,
          step,
          read_at,
          text => piece.read_after(reader.counts, text, triangulate),
        )
      )
    },
  )

  reader.finish()
}

// Calls `use` with the lines that start in the `step` bytes from `start`, and a margin.
inline fn with_lines<R: Owned, E>(
  start: Size,
  step: Size,
  read_at: fn(Int, edit [u8]) -> Int fails E,
  use: fn([u8]) -> R fails E,
) -> R {
  // The byte before the start says whether a line begins there.
  from = max(start - 1, 0)
  stop = start + step - from
  var wanted = stop + 256
  loop {
    var text = List.filled(wanted + margin, u8(0))
    size = read_at(from, edit text[..wanted])
    is_last = size < wanted
    first = if start == 0 { 0 } else { line_start(text[..size], 1) else size }
    end = if first >= stop {
      first
    } else {
      line_start(text[..size], stop) else if is_last { size } else { -1 }
    }

    if end >= 0 {
      text[end..end + margin].fill('\n')
      has_mark = start == 0 and text.starts_with(byte_order_mark)
      return use(text[if has_mark { byte_order_mark.size } else { first }..end + margin])
    }

    wanted *= 2
  }
}

// Returns the first start of a line at or after `from`, if the text goes far enough to tell.
fn line_start(text: [u8], from: Int) -> Int? {
  after = from + try (try text.slice(from - 1, text.size - 1)).find_in(line_ends)
  if text[after - 1] == '\r' and text[after] == '\n' { after + 1 } else { after }
}

fn Reader.add(edit self, next: Piece) {
  proved require next.has_vertices_after(@counts)

  @model.notes.extend(next.notes)
  @model.colors.extend(next.colors)
  @model.positions.extend(next.positions)
  @model.textures.extend(next.textures)
  @model.normals.extend(next.normals)
  if not next.polygons.is_empty() { @points.catch_up(@model.positions) }
  lines_before = @counts.lines
  @counts = @counts.plus(next.counts())

  var added = 0
  for setting in next.settings {
    @add_faces(next, added, setting.face, lines_before)
    added = setting.face
    @apply(setting, lines_before)
  }

  @add_faces(next, added, next.faces.size(), lines_before)
}

fn Reader.add_faces(edit self, next: Piece, start: Size, end: Size, lines_before: Int) {
  proved require next.faces.are_within(Limits.of(@counts.vertices))

  if start == end { return }
  if not @is_selected {
    @builder.select(@name, @look)
    @is_selected = true
  }

  var added = start
  for polygon in next.polygons[next.polygons.partition_point(one => one.start < start)..] {
    invariant @builder.is_within(Limits.of(@counts.vertices))

    if polygon.start >= end { break }
    for at in polygon.start..polygon.end { @points.prefetch_ahead(next.faces.positions, at) }
    outline = next.faces.outline_of_fan(polygon.start, polygon.end)
    tiles = @instead_of_fan(outline, lines_before + polygon.line_number) else continue
    var other = Faces {}
    other.push_tiles(outline, tiles)
    @builder.add(next.faces, added, polygon.start)
    @builder.add(other, 0, other.size())
    added = polygon.end
  }

  @builder.add(next.faces, added, end)
}

// Returns none if the face keeps its fan.
fn Reader.instead_of_fan(edit self, outline: [Corner], line_number: Int) -> List<Tile>? {
  claim if result is some(other) { leave_no_gap(other, outline.size) }

  points = @points.of(outline) else {
    @bad_position_line = @bad_position_line else line_number
    return none
  }

  chosen = split.choose(points)
  @model.splits.count(outline.size, chosen is :doubtful, line_number, @name)
  if take chosen is :other(tiles) { tiles } else { none }
}

fn Reader.apply(edit self, setting: Setting, lines_before: Int) {
  match setting.keyword {
    :o => @name = Name { ..@name, object: setting.value, object_is_last: true }
    :g => @name = Name { ..@name, group: setting.value, object_is_last: false }
    :s => @look.smoothing = setting.value
    :usemtl => {
      next = u32.of(@materials.size + 1) else fail Unreadable {
        line_number: lines_before + setting.line_number,
        problem: :too_large,
      }

      @look.material = @materials.get_or_insert(setting.value, next)
    }
  }

  @is_selected = false
}

fn Reader.finish(take self) -> Model {
  claim if succeeds { result.is_well_formed() }

  color_count = @model.colors.size / paint.color_size
  if color_count != 0 and color_count != @model.positions.size {
    fail Unreadable { line_number: @counts.lines, problem: :uneven_paint }
  }

  if @bad_position_line is some(line_number) {
    fail Unreadable { line_number, problem: :bad_position }
  }

  @points = Points()  // Numbering the corners needs the memory.
  (parts, runs, looks) = (take @builder).finish(@model.positions.size)
  Model { ..take @model, materials: @materials.keys(), parts, runs, looks }
}
