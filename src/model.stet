// A model in memory: named parts, whose triangles refer to shared tables of vertices.
part proofs/model

import ./mesh { Triangle, are_in_range, keeps_apart }
import ./vertex_table { Vertices }

// What a viewer processes and caches. Each number counts from 1 in its table, and 0 means none.
pub data Corner { position: u32, texture: u32 = 0, normal: u32 = 0 }

// The `o` and `g` lines in effect. Viewers differ on whether a group outlasts the next `o` line, so
// which of the two came last is part of the name. part_names.stet says what the user calls it.
pub data Name { object: List<u8> = [], group: List<u8> = [], object_is_last: Bool = false }

// Materials are numbered from 1 as they first appear, and 0 means none.
pub data Look { material: u32 = 0, smoothing: List<u8>? = none }

// The next `size` triangles of a part, which all have the same look.
pub data Span { look: u32, size: u32 }

// Lengthens the last span, if that has the same look.
pub inline fn add_span(edit spans: List<Span>, span: Span) {
  claim looks_in(spans) == looks_in(old spans) + repeated(span.look, span.size)
  claim spans.last()?.look == span.look

  if spans.last()?.look != span.look { spans.push(Span { look: span.look, size: 0 }) }
  spans[spans.size - 1].size += span.size
}

// Each part numbers its own corners, so the work on it doesn't depend on the size of the others.
// The numbers count from 1, and are below `corner_count`.
pub data Part {
  name: Name = Name {},
  is_order_sensitive: Bool = false,
  corner_count: Size = 1,
  corners: List<Corner> = [],  // If this is empty, each corner is just the position of its number.
  triangles: List<Triangle> = [],
  spans: List<Span> = [],
}

pub inline fn Part.corner(self, number: u32) -> Corner { corner_in(@corners, number) }

pub inline fn corner_in(table: [Corner], number: u32) -> Corner {
  if table.is_empty() { Corner { position: number } } else { table[number] }
}

// Counts the different corners in the part's triangles.
pub fn Part.used_corner_count(self) -> Size {
  var is_used = List.filled(@corner_count.ceil_div(64), u64(0))
  for triangle in @triangles {
    for corner in triangle.corners { is_used[corner / 64] |= u64(1) << (corner % 64) }
  }

  is_used.sum(word => word.count_ones())
}

// The next `size` triangles of a part, drawn one after another.
pub data Run { part: Size, size: Size, has_material: Bool = false }

// The faces that were split into triangles as the model was read.
pub data Splits { faces: Int = 0, triangles: Int = 0, doubtful: Doubtful? = none }

// The line and the part are those of the first.
pub data Doubtful { faces: Int, line_number: Int, name: Name }

pub fn Splits.count(
  edit self,
  corner_count: Size,
  is_doubtful: Bool,
  line_number: Int,
  name: Name,
) {
  @faces += 1
  @triangles += corner_count - 2
  if not is_doubtful { return }
  if edit @doubtful is some(doubtful) {
    doubtful.faces += 1
  } else {
    @doubtful = Doubtful { faces: 1, line_number, name }
  }
}

pub data Model {
  notes: List<List<u8>> = [],  // Comments and `mtllib` lines.
  positions: Vertices = Vertices("v"),
  colors: List<u8> = [],  // The digits of one for each position, or none at all.
  textures: Vertices = Vertices("vt"),
  normals: Vertices = Vertices("vn"),
  materials: List<List<u8>> = [],
  looks: List<Look> = [],
  parts: List<Part> = [],
  runs: List<Run> = [],  // The order in which the parts' triangles are drawn.
  splits: Splits = Splits {},
}

// A part's triangles from `start` up to `end`, which all have the same look.
pub data Stretch { part: u32, start: u32, end: u32, look: u32 }

pub fn Stretch.size(self) -> Size { @end - @start }

// Returns all the triangles in drawing order, with at most `max_size` in a stretch.
pub fn Model.stretches(self, max_size: Size) -> List<Stretch> {
  require max_size > 0
  claim turns_in(result) == turns_of(@runs) and have_their_looks(result, @parts)

  var stretches = List<Stretch>(), cursors = List.filled(@parts.size, Cursor {})
  for done, run in @runs {
    invariant cursors.size == @parts.size and every part, one in cursors {
      one.drawn == drawn_by(@runs[..done], part) and one.is_in(@parts[part].spans)
    }

    edit cursor = cursors[run.part]
    spans = @parts[run.part].spans
    run_end = cursor.drawn + run.size
    spec (earlier, first) = (turns_of(@runs[..done]), cursor.drawn)
    while cursor.drawn < run_end {
      invariant first <= cursor.drawn <= run_end and cursor.is_in(spans)
      invariant turns_in(stretches) == earlier + turns(run.part, first, cursor.drawn)
      invariant have_their_looks(stretches, @parts)

      if cursor.drawn == cursor.span_end {
        cursor.span_end += spans[cursor.spans_begun].size
        cursor.spans_begun += 1
      }

      end = min(min(run_end, cursor.span_end), cursor.drawn + max_size)
      look = spans[cursor.spans_begun - 1].look
      proof span_has_its_look(spans, cursor.spans_begun - 1)
      stretches.push(Stretch { part: u32(run.part), start: u32(cursor.drawn), end: u32(end), look })
      cursor.drawn = end
    }
  }

  stretches
}

data Cursor { drawn: Size = 0, spans_begun: Size = 0, span_end: Size = 0 }

spec fn Cursor.is_in(self, spans: [Span]) -> Bool {
  @spans_begun <= spans.size
    and @span_end == span_start(spans, @spans_begun)
    and span_start(spans, max(@spans_begun - 1, 0)) <= @drawn <= @span_end
}

// The drawing of one triangle, by its part and its index there.
pub spec data Turn { part: Int, at: Int }

pub spec fn turns(part: Int, start: Int, end: Int) -> List<Turn> {
  opaque

  claim result.size == max(end - start, 0)
  claim every i, turn in result { turn == Turn { part, at: start + i } }

  range_list(start, end).map(at => Turn { part, at })
}

// Each run goes on from where its part's last one stopped.
pub spec fn turns_of(runs: [Run]) -> List<Turn> {
  last = runs.last() else return []
  start = drawn_by(runs[..runs.size - 1], last.part)
  turns_of(runs[..runs.size - 1]) + turns(last.part, start, start + last.size)
}

pub spec fn turns_in(stretches: [Stretch]) -> List<Turn> {
  stretches.flat_map(stretch => turns(stretch.part, stretch.start, stretch.end))
}

pub spec fn have_their_looks(stretches: [Stretch], parts: [Part]) -> Bool {
  every stretch in stretches { stretch.has_its_look(parts) }
}

pub spec fn Stretch.has_its_look(self, parts: [Part]) -> Bool {
  opaque
  @part < parts.size
    and every at in Int(@start)..Int(@end) { looks_in(parts[@part].spans).get(at) == @look }
}

// What the reader is proved to make, and what the later steps rely on.
pub spec fn Model.is_well_formed(self) -> Bool {
  draws_all(@runs, @parts) and every part in @parts { part.is_well_formed(@looks) }
}

pub spec fn Part.is_well_formed(self, looks: [Look]) -> Bool {
  are_in_range(@triangles, @corner_count) and keeps_apart(@triangles, materials_in(@spans, looks))
}

// The look of each triangle.
pub spec fn looks_in(spans: [Span]) -> List<u32> {
  claim result.size == spans.sum(span => Int(span.size))

  last = spans.last() else return []
  looks_in(spans[..spans.size - 1]) + repeated(last.look, last.size)
}

pub spec fn repeated(look: u32, count: Int) -> List<u32> {
  claim result.size == max(count, 0) and every one in result { one == look }

  if count <= 0 { [] } else { repeated(look, count - 1) + [look] }
}

// The material of each triangle.
pub spec fn materials_in(spans: [Span], looks: [Look]) -> List<u32> {
  looks_in(spans).map(look => material_of(look, looks))
}

pub spec fn material_of(look: u32, looks: [Look]) -> u32 { looks.get(look)?.material else 0 }

pub spec fn span_start(spans: [Span], number: Int) -> Int {
  require 0 <= number <= spans.size

  looks_in(spans[..number]).size
}

// Whether the runs draw just as many of each part's triangles as it has.
pub spec fn draws_all(runs: [Run], parts: [Part]) -> Bool {
  (every run in runs { run.part < parts.size })
    and every number, part in parts { drawn_by(runs, number) == part.triangles.size }
}

pub spec fn drawn_by(runs: [Run], part: Int) -> Int {
  runs.sum(run => if run.part == part { run.size } else { 0 })
}
