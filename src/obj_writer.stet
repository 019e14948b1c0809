// Writes a model as a Wavefront OBJ file: its notes, then its vertices, and then its triangles.
import ./face_text { CornerTexts }
import ./model { Look, Model, Name, Stretch }
import ./paint

// About how many faces make a piece of the file, and how many pieces are made at once.
pub const piece_size = 2048
const batch_size = 12

type Job =
  | notes
  | positions(Size)
  | colors(Size)
  | textures(Size)
  | normals(Size)
  | faces(Size, Size)  // The stretches from one number up to another.

// The file's pieces, each of which can be made by itself, on any core.
pub type Pieces { model: read Model, stretches: List<Stretch>, step: Size, jobs: List<Job> }

pub fn Pieces.new(model: Model, step: Size = piece_size) -> Pieces {
  require step > 0

  stretches = model.stretches(step)
  jobs = jobs_for(model, stretches, step)
  Pieces { model, stretches, step, jobs }
}

// Its memory is used again for later batches.
pub data Batch { pieces: List<List<u8>> = [] }

pub fn Pieces.batch_count(self) -> Size { @jobs.size.ceil_div(batch_size) }

pub fn Pieces.make(self, number: Int, edit batch: Batch) {
  jobs = @jobs.chunk_up_to(number, batch_size)
  batch.pieces.grow_to(jobs.size, [])
  batch.pieces.truncate(jobs.size)
  batch.pieces.parallel_each((at, edit out) => {
    out.clear()
    @run(jobs[at], edit out)
  })
}

// Passes the whole file to `add`, a piece at a time.
pub fn Pieces.write<E>(self, add: fn([u8]) fails E) {
  var batch = Batch {}
  for number in 0..@batch_count() {
    @make(number, edit batch)
    for piece in batch.pieces { add(piece) }
  }
}

// A vertex's line is shorter than a face's.
fn vertex_step(step: Size) -> Size { 2 * step }
fn color_step(step: Size) -> Size { step.ceil_div(8) * paint.line_size }

fn jobs_for(model: Model, stretches: [Stretch], step: Size) -> List<Job> {
  var jobs: List<Job> = [:notes]
  for start in 0..model.positions.size by vertex_step(step) { jobs.push(:positions(start)) }
  for start in 0..model.colors.size by color_step(step) { jobs.push(:colors(start)) }
  for start in 0..model.textures.size by vertex_step(step) { jobs.push(:textures(start)) }
  for start in 0..model.normals.size by vertex_step(step) { jobs.push(:normals(start)) }

  var first = 0, size = 0
  for at, stretch in stretches {
    size += stretch.size()
    if size < step and at + 1 < stretches.size { continue }
    jobs.push(:faces(first, at + 1))
    (first, size) = (at + 1, 0)
  }

  jobs
}

fn Pieces.run(self, job: Job, edit out: List<u8>) {
  match job {
    :notes => for note in @model.notes {
      out.extend(note)
      out.push('\n')
    }
    :positions(start) => @model.positions.write(start, vertex_step(@step), edit out)
    :colors(start) => paint.write(@model.colors[start..].first_items(color_step(@step)), edit out)
    :textures(start) => @model.textures.write(start, vertex_step(@step), edit out)
    :normals(start) => @model.normals.write(start, vertex_step(@step), edit out)
    :faces(first, end) =>
      put_faces(edit out, @stretches[first..end], @stretches[..first].last(), @model)
  }
}

fn put_faces(edit out: List<u8>, stretches: [Stretch], before: Stretch?, model: Model) {
  texts = CornerTexts(stretches, model.parts)
  var previous = before, written = 0
  for stretch in stretches {
    if previous is some(last) {
      put_settings(edit out, stretch, model.parts[last.part].name, model.looks[last.look], model)
    } else {
      put_settings(edit out, stretch, Name {}, Look {}, model)
    }

    texts.write(written, stretch.size(), edit out)
    written += stretch.size()
    previous = stretch
  }
}

// Writes what has to change from the name and the look that are in effect.
fn put_settings(edit out: List<u8>, stretch: Stretch, name: Name, look: Look, model: Model) {
  is_new_part = model.parts[stretch.part].name != name
  if is_new_part { put_name(edit out, model.parts[stretch.part].name, name) }
  put_look(edit out, model.looks[stretch.look], look, is_new_part, model.materials)
}

// The line that came last in the input comes last here too, even if it hasn't changed.
fn put_name(edit out: List<u8>, name: Name, previous: Name) {
  if name.object_is_last {
    if name.group != previous.group { put_setting(edit out, "g", name.group) }
    put_setting(edit out, "o", name.object)
  } else {
    if name.object != previous.object { put_setting(edit out, "o", name.object) }
    put_setting(edit out, "g", name.group)
  }
}

// Each part states its look afresh, since some viewers forget it at a new name.
fn put_look(
  edit out: List<u8>,
  look: Look,
  previous: Look,
  is_new_part: Bool,
  materials: [List<u8>],
) {
  if look.material != previous.material or (is_new_part and look.material != 0) {
    if look.material == 0 { panic("triangles with no material come before all others") }
    put_setting(edit out, "usemtl", materials[look.material - 1])
  }

  if look.smoothing != previous.smoothing or (is_new_part and look.smoothing is not none) {
    match look.smoothing {
      some(group) => put_setting(edit out, "s", group)
      none => put_setting(edit out, "s", "off")  // It can't be unset, but this is OBJ's default.
    }
  }
}

fn put_setting(edit out: List<u8>, keyword: Str, value: [u8]) {
  out.extend(keyword)
  if not value.is_empty() { out.push(' ') }
  out.extend(value)
  out.push('\n')
}
