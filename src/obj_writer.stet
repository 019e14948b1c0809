// Writes a model as a Wavefront OBJ file: its notes, then its vertices, and then its triangles.
import ./drawing { Drawing, Kind }
import ./face_text { CornerTexts }
import ./model { Look, Name, Stretch }
import ./paint

// How many vertices make a piece of the file, and how many pieces are made in one round.
pub const vertices_per_piece = 4096
const round_size = 12

// A table's lines or colors from some vertex on, or the faces of a batch.
type Job = notes | vertices(Kind, Size) | colors(Kind, Size) | faces(Size)

// The file's pieces, each of which can be made by itself, on any core.
pub type Pieces { drawing: read Drawing, step: Size, jobs: List<Job> }

pub fn Pieces.new(drawing: Drawing, step: Size = vertices_per_piece) -> Pieces {
  require step > 0

  var jobs: List<Job> = [:notes]
  for kind in Kind.all {
    table = drawing.table(kind)
    for start in 0..table.vertices.size by step { jobs.push(:vertices(kind, start)) }
    for start in 0..table.colors.size by color_bytes(step) { jobs.push(:colors(kind, start)) }
  }

  for number in 0..drawing.batches.size { jobs.push(:faces(number)) }
  Pieces { drawing, step, jobs }
}

// A piece has whole lines of colors.
fn color_bytes(step: Size) -> Size { (4 * step * paint.color_size).round_up(paint.line_size) }

// Its memory is used again for later rounds.
pub data Round { pieces: List<List<u8>> = [] }

pub fn Pieces.round_count(self) -> Size { @jobs.size.ceil_div(round_size) }

pub fn Pieces.make(self, number: Int, edit round: Round) {
  jobs = @jobs.chunk_up_to(number, round_size)
  round.pieces.grow_to(jobs.size, [])
  round.pieces.truncate(jobs.size)
  round.pieces.parallel_each((at, edit out) => {
    out.clear()
    @run(jobs[at], edit out)
  })
}

// Passes the whole file to `add`, a piece at a time.
pub fn Pieces.write<E>(self, add: fn([u8]) fails E) {
  var round = Round {}
  for number in 0..@round_count() {
    @make(number, edit round)
    for piece in round.pieces { add(piece) }
  }
}

fn Pieces.run(self, job: Job, edit out: List<u8>) {
  match job {
    :notes => for note in @drawing.notes { put_note(edit out, note) }
    :vertices(kind, start) => @drawing.table(kind).vertices.write(start, @step, edit out)
    :colors(kind, start) =>
      paint.write(@drawing.table(kind).colors[start..].first_items(color_bytes(@step)), edit out)
    :faces(number) => put_faces(edit out, @drawing, number)
  }
}

// Some viewers continue even a comment after a backslash, so a blank line follows one.
fn put_note(edit out: List<u8>, note: [u8]) {
  out.extend(note)
  out.extend(if note.ends_with("\\") { "\n\n" } else { "\n" })
}

fn put_faces(edit out: List<u8>, drawing: Drawing, number: Size) {
  batch = drawing.batches[number]
  texts = CornerTexts(
    drawing.table(:positions).numbers[number],
    drawing.table(:textures).numbers[number],
    drawing.table(:normals).numbers[number],
  )
  var previous = drawing.batches[..number].last()?.stretches.last(), written = 0
  for stretch in batch.stretches {
    if previous is some(last) {
      put_settings(edit out, stretch, drawing.names[last.part], drawing.looks[last.look], drawing)
    } else {
      put_settings(edit out, stretch, Name {}, Look {}, drawing)
    }

    texts.write(batch.uses[written..written + 3 * stretch.size()], edit out)
    written += 3 * stretch.size()
    previous = stretch
  }
}

// Writes what has to change from the name and the look that are in effect.
fn put_settings(edit out: List<u8>, stretch: Stretch, name: Name, look: Look, drawing: Drawing) {
  is_new_part = drawing.names[stretch.part] != name
  if is_new_part { put_name(edit out, drawing.names[stretch.part], name) }
  put_look(edit out, drawing.looks[stretch.look], look, is_new_part, drawing.materials)
}

// The line that came last in the input comes last here too, even if it hasn't changed.
fn put_name(edit out: List<u8>, name: Name, previous: Name) {
  if name.object_is_last {
    if name.group != previous.group { put_setting(edit out, "g", name.group) }
    put_setting(edit out, "o", name.object)
  } else {
    if name.object != previous.object { put_setting(edit out, "o", name.object) }
    put_setting(edit out, "g", name.group)
  }
}

// Each part states its look afresh, since some viewers forget it at a new name.
fn put_look(
  edit out: List<u8>,
  look: Look,
  previous: Look,
  is_new_part: Bool,
  materials: [List<u8>],
) {
  if look.material != previous.material or (is_new_part and look.material != 0) {
    if look.material == 0 { panic("triangles with no material come before all others") }
    put_setting(edit out, "usemtl", materials[look.material - 1])
  }

  if look.smoothing != previous.smoothing or (is_new_part and look.smoothing is not none) {
    match look.smoothing {
      some(group) => put_setting(edit out, "s", group)
      none => put_setting(edit out, "s", "off")  // It can't be unset, but this is OBJ's default.
    }
  }
}

fn put_setting(edit out: List<u8>, keyword: Str, value: [u8]) {
  out.extend(keyword)
  if not value.is_empty() { out.push(' ') }
  out.extend(value)
  out.push('\n')
}
