// How main reads and saves files that fail or change, on a simulated machine. The tests of what the
// command does are in command/.
import sim
import server/scenarios { check_all_or_nothing, read_file, run_command, write_file }
import ./command/helpers { head, with_model }

// With so many pieces, the last are read well after the first.
fn copy_in_small_pieces() -> u8 {
  model = read_model("in.obj", triangulate: false, piece_size: 1) catch failure {
    return if failure is Unreadable(_) { 1 } else { 2 }
  }

  var drawing = Drawing(model)
  first_use.arrange(edit drawing)
  save_drawing(drawing, "out.obj") catch _ { return 2 }
  0
}

// An exporter has written `start`. Just before one of the program's file operations, it goes on
// with `rest`, and pauses after each piece. Returns none if the run has fewer operations.
fn run_during_export(operation: Int, start: Str, rest: [Text], pause: Duration) -> (Int, Text?)? {
  write_file("in.obj", start)
  write_file("out.obj", "earlier")
  (ended, exported) = sim.pause_at_file_operation(
    operation,
    1ms,
    () => run_command("in.obj out.obj"),
    _ => for count in 1..=rest.size {
      write_file("in.obj", "{start}{rest[..count].join("")}")
      _ = tasks.sleep(pause)
    },
  )

  if exported is none { none } else { (ended.exit_code, read_file("out.obj")) }
}

type Start = Int where 10 <= it <= 40
type BufferSize = Int where 1 <= it <= 30
type Milliseconds = Int where 1 <= it <= 900

test "whatever fails, the output is the old one or the new one" with scenarios {
  with_model(head, () => check_all_or_nothing("in.obj out.obj"))
}

test "whatever fails for a model of several pieces, the output is old or new" with scenarios {
  set_time_limit(120s)
  model = "# {"long ".repeat(obj_reader.piece_size / 5)}\n{head}"
  with_model(model, () => check_all_or_nothing("in.obj out.obj"))
}

test "a model that changes while it's being read is read again" with scenarios {
  (old_vertices, old_faces) = ("v 1000\nv 2000\n", "f 1 2 2\n")

  // Each new model's faces would be wrong with the old vertices.
  (new_vertices, new_faces) = each(
    ("v 3000\nv 4000\n", "f 1 1 2\n"),           // Only its time changes.
    ("v 300\nv 4\nv 5\n", "f 1 2 3\n"),          // A mix of the two would be refused.
    ("v 3000\nv 4000\n", "f 1 1 2\nf 2 2 1\n"),  // It grows.
    ("v 3\n", "f 1 1 1\n"),                      // It shrinks.
  )

  scenarios.run(copy_in_small_pieces, autostart: false, () => {
    var outputs = List<Text?>()
    loop {
      write_file("in.obj", old_vertices + old_faces)
      (ended, change) = sim.pause_at_file_operation(
        outputs.size + 1,
        1m,
        () => run_command("in.obj out.obj"),
        _ => write_file("in.obj", new_vertices + new_faces),
      )

      expect ended.exit_code == 0
      if change is none { break }
      outputs.push(read_file("out.obj"))
    }

    // She gets the new model, until the change comes after the reading is over.
    outputs.dedup()
    expect outputs == ["{new_vertices}{new_faces}", "{old_vertices}{old_faces}"]
  })
}

test "a model that's still being exported isn't saved in part" with scenarios {
  scenarios.run(copy_in_small_pieces, autostart: false, () => {
    outcome = run_during_export(5, "v 1\nv 2\n", ["f 1 2 2\n", "f 2 1 1\n"], 100ms)
    expect outcome == (0, "v 1\nv 2\nf 1 2 2\nf 2 1 1\n")
  })
}

test "an export that goes on and on is refused" with scenarios {
  scenarios.run(copy_in_small_pieces, autostart: false, () => {
    expect run_during_export(5, "v 1\nv 2\n", List.filled(20, "f 1 2 2\n"), 500ms) == (2, "earlier")
  })
}

test "once an export is seen under way, she gets all of the model or her earlier output" (
  written: Start,
  buffer_size: BufferSize,
  pause_ms: Milliseconds,
) with scenarios {
  model = "v 1\nv 2\nv 3\n{"f 1 2 3\n".repeat(8)}"
  rest = model.bytes[written..].chunks(buffer_size).map(piece => piece.utf8_lossy())
  pause = Duration.from_ms(pause_ms)
  scenarios.run(copy_in_small_pieces, autostart: false, () => {
    // These come after the program's first look at the file, and before it has read it all.
    outcome = run_during_export(each(2, 3, 9), model[..written], rest, pause)
    is_slow = pause * rest.size > 800ms
    expect outcome == (0, model) or (is_slow and outcome == (2, "earlier"))
  })
}
