// triorder MODEL OUT
//
// Reads an OBJ model, puts it in drawing order, saves it, and prints its cache misses.
import cli
import file_changes
import io
import system
import tasks
import ./cache { CacheSize }
import ./drawing { Drawing }
import ./first_use
import ./last
import ./marks
import ./model { Model, draws_at_least_each_part, turns_in }
import ./obj_reader
import ./obj_writer { Pieces, Round }
import ./part_names { whole_name }
import ./piece { Unreadable }
import ./reorder { reorder }
import ./report { report }

// Reorders the triangles and vertices of the OBJ file MODEL so that it draws faster, saves it as
// OUT, and prints its cache misses per triangle. For just the numbers, make OUT /dev/null.
data Options {
  model: cli.File,
  out: cli.File,
  cache: CacheSize = 16,        // how many corners the viewer's cache holds
  order_sensitive: List<Text>,  // keep this part's triangle sequence
  last: List<Text>,             // draw this part after the others
  triangulate: Bool,            // split quads and larger faces into triangles
}

Options is cli.Cli {
  model as "MODEL",
  out as "OUT",
  cache as "-c --cache N",
  order_sensitive as "-s --order-sensitive PART",
  last as "-l --last PART",
  triangulate as "-t --triangulate"
}

type OutputIsInput {}
type NoTriangles {}

const max_reads = 3

// An exporter pauses between its writes, so a file that has changed has to stay still this long.
const settling_time = 1s

// A file is read in pieces, and is never in memory whole. If it changes meanwhile, what was read
// counts for nothing.
fn read_model(path: Path, triangulate: Bool, piece_size: Size = obj_reader.piece_size) -> Model {
  claim if succeeds { result.is_well_formed() }

  for attempt in 0..max_reads {
    stat = io.stat(path) else fail io.error(path, :missing)
    if stat.kind is not :file {
      return obj_reader.read(io.read(path), triangulate: triangulate)
    }

    if attempt > 0 and tasks.sleep(settling_time) is not :woke { break }

    file = io.open(path)
    model = obj_reader.read_pieces(
      stat.size,
      (at, edit into) => file.read_at(at, edit into),
      piece_size,
      triangulate,
    ) catch Unreadable(mistake) {
      if file.stat() == stat { fail mistake }
      continue
    }

    if file.stat() == stat { return model }
  }

  fail io.error(path, :changed)
}

// This core writes one round while the others make the next. It isn't `cores.fold`, because under
// that the runtime doesn't send the pieces to the disk as it goes, and the final sync takes as long
// as all the rest. A Writer refuses /dev/null, so an invalid path is left to `io.save_with`.
fn save_drawing(drawing: Drawing, path: Path) {
  // A model with no triangles never replaces an earlier output.
  proved require turns_in(drawing.stretches()).size > 0

  pieces = Pieces(drawing)
  var rounds = [Round {}, Round {}].list()
  file_changes.save_by_writer(path, (edit out) => {
    _ = rounds.pipeline(
      pieces.round_count(),
      (number, edit round) => {
        pieces.make(number, edit round)
        true
      },
      (_, edit round) => for piece in round.pieces { out.add(piece) },
    )
  }) catch io.Error { reason: :invalid, .. } {
    io.save_with(path, add => pieces.write(add))
  }
}

// Returns the report.
fn run(options: Options) -> Text {
  // No step is left out.
  claim before reorder(_, _) { marks.apply returned _ }
  claim before last.move_parts(_, is_last) {
    reorder returned _ and last.find_parts returned is_last
  }

  claim before save_drawing(drawing, _) {
    reorder returned _
      and last.move_parts returned _
      and io.is_same_file returned false
      and every table in drawing.tables { first_use.is_in_first_use_order(table, drawing.batches) }
  }

  claim if succeeds { save_drawing returned _ }
  claim never uses files except [files.read, save_drawing]

  if io.is_same_file(options.model.path(), options.out.path()) { fail OutputIsInput {} }
  var model = read_model(options.model.path(), options.triangulate)
  if model.parts.all(part => part.triangles.is_empty()) { fail NoTriangles {} }
  marks.apply(edit model, options.order_sensitive.map(name => system.raw_name_bytes(name)))
  is_last = last.find_parts(model.parts, options.last.map(name => system.raw_name_bytes(name)))
  outcomes = reorder(edit model, options.cache)
  last.move_parts(edit model, is_last)
  text = report(model, outcomes, is_last, options.cache)
  proof draws_at_least_each_part(model.runs)
  var drawing = Drawing(model)
  first_use.arrange(edit drawing)
  save_drawing(drawing, options.out.path())
  text
}

// A message spells out an argument's bytes that aren't UTF-8. Any other name is from a comment.
fn as_given(name: [u8], arguments: [Text]) -> Text {
  typed = system.decode_file_name(name)
  if arguments.has(typed) { typed } else { name.utf8_lossy() }
}

fn main() -> u8 {
  options = cli.read<Options>("triorder") catch e { return cli.report(e) }
  text = run(options) catch failure {
    return match failure {
      Unreadable(e) => io.report(1, "triorder: line {e.line_number}: {e.problem.message}")
      NoTriangles(_) => io.report(1, "triorder: the model has no triangles")
      marks.UnknownPart(e) => {
        name = as_given(e.name, options.order_sensitive)
        io.report(1, "triorder: no part has the order-sensitive name {name}")
      }
      last.UnknownPart(e) => {
        name = as_given(e.name, options.last)
        io.report(1, "triorder: no part has the name {name}, given to --last")
      }
      last.NeedsMaterial(e) => {
        part = whole_name(e.name).utf8_lossy()
        io.report(1, "triorder: give all of {part} a material, or --last would give it another's")
      }
      OutputIsInput(_) => io.report(2, "triorder: OUT is the model itself, so choose another name")
      io.Error(e) => io.report(2, "triorder: {e}")
    }
  }

  io.write_stdout(text) catch e {
    return io.report(3, "triorder: the model was saved, but the report was lost: {e}")
  }

  0
}
