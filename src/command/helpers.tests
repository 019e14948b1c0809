// The tests in this folder run the real main on a simulated machine. This is what they share.
import server/scenarios { CommandResult, read_file, run_command }
import ../main
import ../plain_obj { Drawn, view }

pub const vertices = "v 1 0 0\nv 2 0 0\nv 3 0 0\nv 4 0 0\nv 5 0 0\nv 6 0 0\nv 7 0 0\n"
pub const scattered = "f 1 2 3\nf 5 6 4\nf 3 2 7\n"
pub const head = "{vertices}o head\ng jaw\n{scattered}g tooth\nf 1 2 3\n"
pub const skin_first = "{vertices}g skin\n{scattered}g jaw\nf 7 6 5\n"

// The report's first two lines.
pub fn heading(cache: Int) -> Text {
  """
    Cache misses per triangle, with a cache of {cache} {if cache == 1 { "corner" } else { "corners" }}:
      triangles  before   after  order                  part

    """
}

pub fn with_model(model: Str, scene: fn()) {
  scenarios.run(
    main.main,
    autostart: false,
    files: [("in.obj", model), ("out.obj", "earlier")],
    scene,
  )
}

// The command has to fail in this way, and change no file.
pub fn expect_refusal(model: Str, command: Str, exit_code: u8, message: Str) {
  with_model(model, () => {
    expect run_command(command) == CommandResult { exit_code, stderr: "triorder: {message}\n" }
    expect read_file("in.obj") == model and read_file("out.obj") == "earlier"
  })
}

pub fn saved_view() -> List<Drawn> { view(read_file("out.obj") else panic("it was saved")) }
