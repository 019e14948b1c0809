// These tests run the real main on a simulated machine.
import shlex
import sim
import system
import server/scenarios { CommandResult, check_all_or_nothing, read_file, run_command, write_file }
import ./plain_obj { Drawn, Passage, file_of, view }

const vertices = "v 1 0 0\nv 2 0 0\nv 3 0 0\nv 4 0 0\nv 5 0 0\nv 6 0 0\nv 7 0 0\n"
const scattered = "f 1 2 3\nf 5 6 4\nf 3 2 7\n"
const head = "{vertices}o head\ng jaw\n{scattered}g tooth\nf 1 2 3\n"

fn with_model(model: Str, scene: fn()) {
  scenarios.run(main, autostart: false, files: [("in.obj", model), ("out.obj", "earlier")], scene)
}

// The command has to fail in this way, and change no file.
fn expect_refusal(model: Str, command: Str, exit_code: u8, message: Str) {
  with_model(model, () => {
    expect run_command(command) == CommandResult { exit_code, stderr: "triorder: {message}\n" }
    expect read_file("in.obj") == model and read_file("out.obj") == "earlier"
  })
}

// The report's first two lines.
fn heading(cache: Int) -> Text {
  """
    Cache misses per triangle, with a cache of {cache} corners:
      triangles  before   after  order                  part

    """
}

test "she gets the reordered model and its misses per triangle" with scenarios {
  with_model(head, () => {
    stdout = heading(cache: 3) + """
                3   3.000   2.333  reordered              head/jaw
                1   3.000   3.000  kept, no gain          head/tooth
                4   3.000   2.500  in all

      """
    expect run_command("in.obj out.obj --cache 3") == CommandResult { stdout }
    expect read_file("out.obj")
      == "v 1 0 0\nv 2 0 0\nv 3 0 0\nv 7 0 0\nv 5 0 0\nv 6 0 0\nv 4 0 0\n"
        + "o head\ng jaw\nf 1 2 3\nf 3 2 4\nf 5 6 7\ng tooth\nf 1 2 3\n"
    expect read_file("in.obj") == head
  })
}

test "kept parts that alternate stay as they were" with scenarios {
  model = "{vertices}g a\nf 1 2 3\ng b\nf 3 2 4\ng a\nf 3 4 5\ng b\nf 5 4 6\n"
  with_model(model, () => {
    stdout = heading(cache: 3) + """
                2   2.500   2.500  kept, no gain          a
                2   2.500   2.500  kept, no gain          b
                4   2.500   2.500  in all

      """
    expect run_command("in.obj out.obj --cache 3") == CommandResult { stdout }
    expect read_file("out.obj") == model
  })
}

test "only a reordered part is gathered" with scenarios {
  model = "{vertices}g a\nf 1 2 3\ng jaw\nf 1 2 3\ng a\nf 3 2 4\ng jaw\nf 5 6 4\n"
    + "g b\nf 5 6 7\ng jaw\nf 3 2 7\ng a\nf 3 4 5\n"
  with_model(model, () => {
    stdout = heading(cache: 3) + """
                3   1.667   1.667  kept, no gain          a
                3   3.000   2.333  reordered              jaw
                1   3.000   3.000  kept, no gain          b
                7   2.429   2.143  in all

      """
    expect run_command("in.obj out.obj --cache 3") == CommandResult { stdout }
    expect read_file("out.obj")
      == "v 1 0 0\nv 2 0 0\nv 3 0 0\nv 7 0 0\nv 5 0 0\nv 6 0 0\nv 4 0 0\n"
        + "g a\nf 1 2 3\ng jaw\nf 1 2 3\nf 3 2 4\nf 5 6 7\n"
        + "g a\nf 3 2 7\ng b\nf 5 6 4\ng a\nf 3 7 5\n"
  })
}

test "an eye draws its iris before its glass, though an earlier part has glass" with scenarios {
  model = "{vertices}g tear\nusemtl glass\nf 7 6 5\n"
    + "g eye\nusemtl iris\n{scattered}usemtl glass\nf 4 5 7\n"
  with_model(model, () => {
    stdout = heading(cache: 3) + """
                1   3.000   3.000  kept, no gain          tear
                4   3.000   2.500  reordered              eye
                5   3.000   2.600  in all

      """
    expect run_command("in.obj out.obj --cache 3") == CommandResult { stdout }
    expect saved_view().map(one => one.material) == ["glass", "iris", "iris", "iris", "glass"]
  })
}

test "a part that's marked once stays order-sensitive in later runs" with scenarios {
  with_model(head, () => {
    row = "3   3.000   3.000  kept, order-sensitive  head/jaw\n"
    expect run_command("in.obj out.obj -c 3 --order-sensitive jaw").stdout.contains(row)
    expect run_command("out.obj again.obj -c 3").stdout.contains(row)
    expect read_file("again.obj") == read_file("out.obj")
  })
}

test "a misspelled order-sensitive part is refused" with scenarios {
  expect_refusal(head, "in.obj out.obj -s jaws", 1, "no part has the order-sensitive name jaws")
}

test "a misspelled part in a mark without its hyphen is refused" with scenarios {
  model = "# order sensitive: skni\n{vertices}g skin\n{scattered}"
  expect_refusal(model, "in.obj out.obj -c 3", 1, "no part has the order-sensitive name skni")
}

test "a mark at the end of a line isn't passed over" with scenarios {
  keyword = each("order-sensitive", "order sensitive")
  model = "{vertices}g skin # {keyword}: skin\n{scattered}"
  message = "line 8: an order-sensitive mark needs a line of its own"
  expect_refusal(model, "in.obj out.obj -c 3", 1, message)
}

test "a mark without its hyphen keeps its part, and is copied as written" with scenarios {
  with_model("# order sensitive: skin\n{vertices}g skin\n{scattered}", () => {
    stdout = heading(cache: 3) + """
                3   3.000   3.000  kept, order-sensitive  skin
                3   3.000   3.000  in all

      """
    expect run_command("in.obj out.obj --cache 3") == CommandResult { stdout }
    expect read_file("out.obj")
      == "# order sensitive: skin\nv 1 0 0\nv 2 0 0\nv 3 0 0\nv 5 0 0\nv 6 0 0\nv 4 0 0\nv 7 0 0\n"
        + "g skin\nf 1 2 3\nf 4 5 6\nf 3 2 7\n"
  })
}

test "other spellings of a mark count if they have their colon" with scenarios {
  model = "#Order_Sensitive : skin\n# Order sensitive parts come last\n{vertices}"
    + "g jaw\n{scattered}g skin\n{scattered}g cornea\n{scattered}# OrderSensitive:cornea\n"
  with_model(model, () => {
    stdout = heading(cache: 3) + """
                3   3.000   2.333  reordered              jaw
                3   3.000   3.000  kept, order-sensitive  skin
                3   3.000   3.000  kept, order-sensitive  cornea
                9   3.000   2.778  in all

      """
    expect run_command("in.obj out.obj --cache 3") == CommandResult { stdout }
  })
}

test "a mark that's pasted from a document keeps its part" with scenarios {
  model = "# order\u{2013}sensitive: jaw\n#\u{A0}Order\u{2011}Sensitive: lens\n"
    + "# order\u{A0}sensitive\u{202F}: skin\n# Order\u{2013}sensitive parts are listed above\n"
    + "{vertices}g jaw\n{scattered}g lens\n{scattered}g skin\n{scattered}g rib\n{scattered}"
  with_model(model, () => {
    stdout = heading(cache: 3) + """
                3   3.000   3.000  kept, order-sensitive  jaw
                3   3.000   3.000  kept, order-sensitive  lens
                3   3.000   3.000  kept, order-sensitive  skin
                3   3.000   2.333  reordered              rib
               12   3.000   2.833  in all

      """
    expect run_command("in.obj out.obj --cache 3") == CommandResult { stdout }
  })
}

test "a pasted mark needs a line of its own" with scenarios {
  model = "{vertices}g jaw\nf 1 2 3 # order\u{2013}sensitive: jaw\nf 5 6 4\nf 3 2 7\n"
  message = "line 9: an order-sensitive mark needs a line of its own"
  expect_refusal(model, "in.obj out.obj --cache 3", 1, message)
}

test "she's told when flat shading leaves nothing to share" with scenarios {
  is_flat = each(false, true)
  var model: Text = vertices
  for face in 1..=100 {
    normal = if is_flat { face } else { 1 }
    model += "vn 0 0 {face}\nf 1//{normal} 2//{normal} 3//{normal}\n"
  }

  with_model(model, () => {
    stdout = run_command("in.obj out.obj").stdout
    expect stdout.contains("in all\nFew corners are shared, so no order can go below 3.000.")
      == is_flat
  })
}

const merging = "Try merging equal vertices, and any texture coordinates, before exporting."

test "for a scan with no normals, she's told to merge its vertices" with scenarios {
  var model = ""
  for x in 0..50 {
    model += "v {x} 0 0\nv {x + 1} 0 0\nv {x} 1 0\nv {x + 1} 0 0\nv {x + 1} 1 0\nv {x} 1 0\n"
  }

  model += "g scan\n"
  for first in 1..300 by 3 { model += "f {first} {first + 1} {first + 2}\n" }
  with_model(model, () => {
    stdout = heading(cache: 16) + """
              100   3.000   3.000  kept, no gain          scan
              100   3.000   3.000  in all
      Few corners are shared, so no order can go below 3.000. {merging}

      """
    expect run_command("in.obj out.obj") == CommandResult { stdout }
  })
}

test "whatever keeps corners apart, the advice speaks of normals just if there's a vn line"
    with scenarios {
  face = each(
    "v 0\nv 0\nv 0\nf -3 -2 -1\n",
    "vt 0\nf 1/-1 2/-1 3/-1\n",
    "vn 0\nf 1//-1 2//-1 3//-1\n",
    "usemtl N\nf 1 2 3\n",
    "g N\nf 1 2 3\n",
  )

  var model: Text = vertices
  for n in 0..100 { model += face.replace("N", "{n}") }
  model += each("", "vn 0 0 1\n", "# vn 0 0 1\n")
  advice = if model.contains("\nvn ") {
    "Try exporting with smooth shading, or without normals."
  } else {
    merging
  }

  with_model(model, () => {
    expect run_command("in.obj out.obj").stdout.ends_with("can go below 3.000. {advice}\n")
  })
}

// A thorough run also tries damaged copies of this model.
test "every kind of line is carried into the output" with scenarios {
  model = """
    mtllib body.mtl
    v 1 0 0
    v 2 0 0
    v 3 0 0
    #MRGB ff000001ff000002ff000003
    vt 0 1
    vt 0 2
    vn 0 0 1
    f 3 2 1
    o arm
    g skin
    usemtl pale
    s 1
    f -1/2/1 1/1 2//1
    # order-sensitive: skin

    """
  with_model(model, () => {
    expect run_command("in.obj out.obj").exit_code == 0
    expect read_file("out.obj") == """
      mtllib body.mtl
      # order-sensitive: skin
      v 3 0 0
      v 2 0 0
      v 1 0 0
      #MRGB ff000003ff000002ff000001
      vt 0 2
      vt 0 1
      vn 0 0 1
      f 1 2 3
      o arm
      g skin
      usemtl pale
      s 1
      f 1/1/1 3/2 2//1

      """
  })
}

test "a model with no triangles is refused, ahead of a mark that matches no part" with scenarios {
  model = each("", vertices, "# order-sensitive: skin\n{vertices}g skin\n")
  expect_refusal(model, "in.obj out.obj --cache 3", 1, "the model has no triangles")
}

test "a mistake in a line or in the paint is reported ahead of a lack of triangles" with scenarios {
  (last_line, message) = each(
    ("f 1 2", "this face has fewer than three corners"),
    ("#MRGB ff000001", "the #MRGB comments don't have exactly one color for each vertex"),
  )

  expect_refusal(vertices + last_line, "in.obj out.obj", 1, "line 8: {message}")
}

test "an odd name is kept in the model, and made safe in the report" with scenarios {
  with_model("", () => {
    model = concat([vertices, "f 1 2 3\ng cr", [u8(0xE2)], "ne", [u8(0x1B)], "[2J\nf 1 2 3\n"])
    write_file("in.obj", model)
    stdout = run_command("in.obj out.obj").stdout
    expect stdout.contains("  default\n") and stdout.contains("  cr") and not stdout.has(0x1B)
    expect scenarios.read_file_bytes("out.obj") == model
  })
}

test "a face that isn't a triangle is refused" with scenarios {
  message = "line 8: this face has more than three corners, so use --triangulate"
  expect_refusal("{vertices}f 1 2 3 4\n", "in.obj out.obj", 1, message)
}

const quads = "f 1 2 7 6\nf 4 5 10 9\nf 2 3 8 7\n"

const sculpt = "v 0 0 0\nv 1 0 0\nv 2 0 0\nv 3 0 0\nv 4 0 0\n"
  + "v 0 1 0\nv 1 1 0\nv 2 1 0\nv 3 1 0\nv 4 1 0\ng jaw\n{quads}f 3 4 9\ng skin\n{quads}"

test "quads are split only if she asks" with scenarios {
  message = "line 12: this face has more than three corners, so use --triangulate"
  expect_refusal(sculpt, "in.obj out.obj", 1, message)
}

test "an order-sensitive part is split too, and a second run has nothing to split" with scenarios {
  with_model(sculpt, () => {
    stdout = heading(cache: 4) + """
                7   2.000   1.429  reordered              jaw
                6   2.000   2.000  kept, order-sensitive  skin
               13   2.000   1.692  in all
      Faces split: 6, into 12 triangles.

      """
    expect run_command("in.obj out.obj --triangulate --cache 4 -s skin") == CommandResult { stdout }
    fans = "f 1 2 7\nf 1 7 6\nf 4 5 10\nf 4 10 9\nf 2 3 8\nf 2 8 7\n"
    written = read_file("out.obj") else panic("it was saved")
    expect view(written)[7..] == view(sculpt.replace(quads, fans))[7..]

    again = heading(cache: 4) + """
                7   1.429   1.429  kept, no gain          jaw
                6   2.000   2.000  kept, order-sensitive  skin
               13   1.692   1.692  in all

      """
    expect run_command("out.obj again.obj -t --cache 4") == CommandResult { stdout: again }
  })
}

test "a notched quad gets the diagonal that's inside it, in any form of corner" with scenarios {
  model = "v 0 0 0 0.9 0.2 0.2\nv +2. 0 1E0\nv 4.0 0 -0\nv\t2 0 .4e+1\nv nan nan nan\n"
    + "vt 0 0\nvn 0 -1 0\ng a\nf 5 1 2\nf 1 2 3 4\ng b\nf 5/1 2/1 3/1\nf 2/1 3/1 4/1 1/1\n"
    + "g c\nf 5//1 3//1 4//1\nf -3//-1 -2//-1 -5//-1 -4//-1\n"
  with_model(model, () => {
    stdout = heading(cache: 3) + """
                3   2.000   1.667  reordered              a
                3   1.667   1.667  kept, no gain          b
                3   2.000   1.667  reordered              c
                9   1.889   1.667  in all
      Faces split: 3, into 6 triangles.

      """
    expect run_command("in.obj out.obj -t -c 3") == CommandResult { stdout }
  })
}

test "a notched cap is split, whichever way it faces" with scenarios {
  model = "v 7 0 0\nv 7 6 0\nv 7 6 5\nv 7 4 5\nv 7 4 2\nv 7 2 2\nv 7 2 5\nv 7 0 5\nv 7 0 3\n"
    + "o kidney\ng front\nf 1 2 3 4 5 6 7 8 9\ng back\nf 9 8 7 6 5 4 3 2 1\n"
  with_model(model, () => {
    stdout = heading(cache: 16) + """
                7   1.286   1.286  kept, no gain          kidney/front
                7   1.286   1.286  kept, no gain          kidney/back
               14   1.286   1.286  in all
      Faces split: 2, into 14 triangles.

      """
    expect run_command("in.obj out.obj -t") == CommandResult { stdout }
  })
}

test "she's told of the first doubtful face in the file" with scenarios {
  model = "v 0 0 0\nv 4 0 0\nv 0 2 0\nv 1 2 0\nv 8 0 0\nv 9 0 0\n"
    + "o skull\ng brow\nf 1 2 3 3\ng jaw\nf 1 2 3 4\ng brow\nf 1 2 5 6\n"
  with_model(model, () => {
    stdout = heading(cache: 16) + """
                4   1.250   1.250  kept, no gain          skull/brow
                2   2.000   2.000  kept, no gain          skull/jaw
                6   1.500   1.500  in all
      Faces split: 3, into 6 triangles.
      Doubtful faces: 2, the first on line 11, in skull/jaw.

      """
    expect run_command("in.obj out.obj -t") == CommandResult { stdout }
  })
}

test "the counts of split faces come before the advice, with commas and a safe name"
    with scenarios {
  model =
    "{"v 0 0 0\n".repeat(1444)}g a\u{1B}b\n" + "{"v 0 0 0\n".repeat(4)}f -4 -3 -2 -1\n".repeat(1200)
  with_model(model, () => {
    stdout = run_command("in.obj out.obj -t").stdout
    name = stdout.lines()[2].words().last() else panic("the part has a row")
    expect not stdout.has(0x1B)
    expect stdout.contains(
      "in all\nFaces split: 1,200, into 2,400 triangles.\n"
        + "Doubtful faces: 1,200, the first on line 1450, in {name}.\nFew corners"
    )
  })
}

test "for a model of triangles, --triangulate changes neither the output nor the report" (
  passages: List<Passage>,
) with scenarios {
  with_model(file_of(passages) + "v not numbers\nf 1 2 -1\n", () => {
    expect run_command("in.obj out.obj -c 3") == run_command("-t in.obj split.obj -c 3")
    expect read_file("out.obj") == read_file("split.obj")
  })
}

test "a face to be split needs its vertices' numbers" with scenarios {
  model = "v 0 0 0\nv 1 0 0\nv 1 1,5 0\nv 0 1 0\nf 1 2 3\nf 1 2 3 4\n"
  message = "line 6: this face has a vertex without three numbers"
  expect_refusal(model, "in.obj out.obj -t", 1, message)
}

test "a face of 10,001 corners is refused" with scenarios {
  model = "v 0 0 0\nv 1 0 0\nv 1 1 0\nf{" 1 2 3".repeat(3333)} 1 2\n"
  expect_refusal(model, "in.obj out.obj -t", 1, "line 4: this face has more than 10,000 corners")
}

const skin_first = "{vertices}g skin\n{scattered}g jaw\nf 7 6 5\n"

fn saved_view() -> List<Drawn> { view(read_file("out.obj") else panic("it was saved")) }

test "a part that's named last is drawn last, and the vertices follow" with scenarios {
  with_model(skin_first, () => {
    stdout = heading(cache: 3) + """
                1   3.000   3.000  kept, no gain          jaw
                3   3.000   2.333  reordered              skin
                4   3.000   2.500  in all

      """
    expect run_command("in.obj out.obj --cache 3 --last skin") == CommandResult { stdout }
    expect read_file("out.obj")
      == "v 7 0 0\nv 6 0 0\nv 5 0 0\nv 1 0 0\nv 2 0 0\nv 3 0 0\nv 4 0 0\n"
        + "g jaw\nf 1 2 3\ng skin\nf 4 5 6\nf 6 5 1\nf 3 2 7\n"

    again = heading(cache: 3) + """
                1   3.000   3.000  kept, no gain          jaw
                3   2.333   2.333  kept, no gain          skin
                4   2.500   2.500  in all

      """
    expect run_command("out.obj again.obj --cache 3") == CommandResult { stdout: again }
  })
}

test "parts named last keep their sequence, whatever the order of the options" with scenarios {
  model = "{vertices}g skin\nf 1 2 3\ng jaw\nf 4 5 6\ng cornea\nf 5 6 7\n"
    + "g skin\nf 3 2 4\ng jaw\nf 6 5 7\n"
  with_model(model, () => {
    stdout = heading(cache: 3) + """
                2   2.000   2.000  kept, no gain          jaw
                2   2.000   2.000  kept, no gain          skin
                1   3.000   3.000  kept, no gain          cornea
                5   2.200   2.200  in all

      """
    expect run_command("in.obj out.obj --cache 3 --last cornea --last skin --last cornea")
      == CommandResult { stdout }
    expect saved_view() == [1, 4, 0, 2, 3].map(at => view(model)[at])
  })
}

test "--last moves even an order-sensitive part past a kept one" with scenarios {
  model = "# order-sensitive: skin\n{vertices}g skin\nusemtl film\n{scattered}"
    + "g jaw\nusemtl bone\n{scattered}g tooth\nf 7 6 5\n"
  with_model(model, () => {
    stdout = heading(cache: 3) + """
                3   3.000   2.333  reordered              jaw
                1   3.000   3.000  kept, no gain          tooth
                3   3.000   3.000  kept, order-sensitive  skin
                7   3.000   2.714  in all

      """
    expect run_command("in.obj out.obj --cache 3 -l skin") == CommandResult { stdout }
    expect saved_view() == [3, 5, 4, 6, 0, 1, 2].map(at => view(model)[at])
  })
}

test "one name given to --last may move several parts" with scenarios {
  model = "{vertices}o leg\ng skin left\nf 1 2 3\ng bone\nf 2 3 4\n"
    + "o eye\ng lens\nf 3 4 5\ng cornea\nf 4 5 6\no arm\ng skin\nf 5 6 7\ng bone\nf 6 7 1\n"
  with_model(model, () => {
    stdout = heading(cache: 3) + """
                1   3.000   3.000  kept, no gain          leg/bone
                1   3.000   3.000  kept, no gain          arm/bone
                1   3.000   3.000  kept, no gain          leg/skin left
                1   3.000   3.000  kept, no gain          eye/lens
                1   3.000   3.000  kept, no gain          eye/cornea
                1   3.000   3.000  kept, no gain          arm/skin
                6   3.000   3.000  in all

      """
    expect run_command("in.obj out.obj --cache 3 --last eye --last skin")
      == CommandResult { stdout }
    expect saved_view() == [1, 5, 0, 2, 3, 4].map(at => view(model)[at])
  })
}

test "a whole name moves the skin alone, and still marks all that it covers" with scenarios {
  model = "{vertices}g skin\nf 1 2 3\ng fat under skin\nf 4 5 6\ng rib\nf 2 3 4\n"
    + "g skin\nf 3 2 7\no heart\nf 5 6 7\n"
  with_model(model, () => {
    stdout = heading(cache: 16) + """
                1   3.000   3.000  kept, order-sensitive  fat under skin
                1   3.000   3.000  kept, no gain          rib
                1   3.000   3.000  kept, order-sensitive  heart/skin
                2   2.000   2.000  kept, order-sensitive  skin
                5   2.600   2.600  in all

      """
    expect run_command("in.obj out.obj --last skin -s skin") == CommandResult { stdout }
    expect saved_view() == [1, 2, 4, 0, 3].map(at => view(model)[at])
  })
}

test "a group that's no part's whole name moves every part that has it" with scenarios {
  model = "{vertices}o body\ng skin\nf 1 2 3\no arm\nf 4 5 6\no rib\ng bone\nf 5 6 7\n"
  with_model(model, () => {
    stdout = heading(cache: 16) + """
                1   3.000   3.000  kept, no gain          rib/bone
                1   3.000   3.000  kept, no gain          body/skin
                1   3.000   3.000  kept, no gain          arm/skin
                3   3.000   3.000  in all

      """
    expect run_command("in.obj out.obj --last skin") == CommandResult { stdout }
  })
}

test "after --last, the first doubtful face is still the first in the model" with scenarios {
  model = "v 0 0 0\nv 1 0 0\nv 1 1 0\nv 0 1 0\ng skin\nf 1 2 3 4\nf 1 2 4 3\ng jaw\nf 1 3 2 4\n"
  with_model(model, () => {
    stdout = heading(cache: 3) + """
                2   2.000   2.000  kept, no gain          jaw
                4   1.750   1.750  kept, order-sensitive  skin
                6   1.833   1.833  in all
      Faces split: 3, into 6 triangles.
      Doubtful faces: 2, the first on line 7, in skin.

      """
    expect run_command("in.obj out.obj --cache 3 -t -s skin --last skin")
      == CommandResult { stdout }
  })
}

test "a part that's moved takes on no name or smoothing group from the others" with scenarios {
  with_model("v 1\nv 2\nf 2 2 2\no head\ng jaw\ns 1\nf 1 1 1\n", () => {
    expect run_command("in.obj out.obj -l default").exit_code == 0
    expect read_file("out.obj") == "v 1\nv 2\no head\ng jaw\ns 1\nf 1 1 1\no\ng\ns off\nf 2 2 2\n"
  })
}

const partly_bare = "{vertices}g skin\nf 1 2 3\ng fat\nf 2 3 4\ng jaw\nusemtl bone\nf 3 4 5\n"

test "--last refuses to move a part that would take on a material" with scenarios {
  model = partly_bare + each("", "g skin\nusemtl film\nf 4 5 6\n")
  message = "give all of skin a material, or --last would give it another's"
  expect_refusal(model, "in.obj out.obj -l skin", 1, message)
}

test "a part needs no material to pass others that have none" with scenarios {
  with_model(partly_bare, () => {
    expect run_command("in.obj out.obj -l skin -l jaw").exit_code == 0
    expect saved_view() == [1, 0, 2].map(at => view(partly_bare)[at])
  })
}

test "--last only moves the named triangles and rows, unless a material would change" (
  passages: List<Passage>,
) with scenarios {
  // The passages come twice, so that parts come back.
  model = each("", "usemtl red\n")
    + "v 0\ng {each("x", "x z")}\nf 1 1 1\ng y\n"
    + file_of(passages + passages)
  with_model(model, () => {
    without = run_command("in.obj out.obj -c 3").stdout
    (earlier, given) = (read_file("out.obj"), saved_view())
    is_whole = without.contains("  x\n")
    wanted = given.sorted_by(one => {
      if is_whole { one.object == "" and one.group == "x" } else { one.group.has('x') }
    })

    ended = run_command("in.obj out.obj -c 3 --last x")
    if not wanted.map(one => one.material != "").is_sorted() {
      expect ended.exit_code == 1 and ended.stdout == "" and read_file("out.obj") == earlier
      return
    }

    expect ended.exit_code == 0 and saved_view() == wanted
    var lines = without.lines()
    total = lines.find_where(line => line.ends_with("in all")) else panic("there's a total")
    lines[2..total].sort_by(row => if is_whole { row.ends_with("  x") } else { row.has('x') })
    expect ended.stdout.lines() == lines
  })
}

test "--last and -s take a name as the report prints it, and its mark lasts" with scenarios {
  unseen = each("\t", "\u{200E}")
  with_model("{vertices}g skin{unseen}arm\n{scattered}g jaw\nf 7 6 5\n", () => {
    name = "skin\u{FFFD}arm"
    stdout = heading(cache: 3) + """
                1   3.000   3.000  kept, no gain          jaw
                3   3.000   3.000  kept, order-sensitive  {name}
                4   3.000   3.000  in all

      """
    expect run_command("in.obj out.obj --cache 3 --last {name} -s {name}")
      == CommandResult { stdout }
    expect run_command("out.obj again.obj --cache 3") == CommandResult { stdout }
  })
}

test "--last and -s take a name in Latin-1, as it's written or as it's printed" with scenarios {
  exact = concat(["cr", [u8(0xE2)], "ne"])
  name = each(system.decode_file_name(exact), "cr\u{FFFD}ne")
  with_model("", () => {
    write_file("in.obj", skin_first.bytes.replace("skin", exact))
    rows = [Row { is_marked: false, name: "jaw" }, Row { is_marked: true, name: "cr\u{FFFD}ne" }]
    expect rows_of("in.obj out.obj -l {name} -s {name}") == rows
    expect rows_of("out.obj again.obj") == rows
  })
}

test "an unknown name that isn't UTF-8 is shown with its bytes" with scenarios {
  name = system.decode_file_name(concat(["cr", [u8(0xE2)], "ne"]))
  (option, message) = each(
    ("-l", `no part has the name "cr\x{e2}ne", given to --last`),
    ("-s", `no part has the order-sensitive name "cr\x{e2}ne"`),
  )

  expect_refusal(head, "in.obj out.obj {option} {name}", 1, message)
}

// With so few pieces, one part's name is often inside another's, or prints as it does.
table Syllable  | bytes: [u8] {
  x             | "x"
  default       | "default"
  space         | " "
  slash         | "/"
  dash          | "-"
  hash          | "#"
  colon         | ":"
  tab           | "\t"
  zero          | "\u{0}"
  left_to_right | "\u{200E}"
  replacement   | "\u{FFFD}"
  private_use   | "\u{10FEE2}"  // An argument's text has this in place of the byte E2.
  latin_1       | [0xE2]
  cut_short     | [0xE2, 0x80]
}

type Syllables = List<Syllable> where it.size <= 3
data Naming { is_object: Bool, syllables: Syllables }
type Namings = List<Naming> where it.size <= 5

// Each `o` or `g` line is followed by triangles that would gain from a new order.
fn model_named(namings: Namings) -> List<u8> {
  concat([vertices, scattered]) + namings.flat_map(naming => {
    name = naming.syllables.flat_map(one => copy one.bytes)
    concat([if naming.is_object { "o " } else { "g " }, name, "\n", scattered])
  })
}

data Row { is_marked: Bool, name: Text }

// The parts' rows, from a run that has to succeed.
fn rows_of(command: Str) -> List<Row> {
  ended = run_command(command)
  expect ended.exit_code == 0
  lines = ended.stdout.lines()
  column = lines[1].size - "part".size
  lines[2..lines.size - 1].map(line => Row {
    is_marked: line[..column].contains("sensitive"),
    name: line[column..],
  })
}

test "--last and -s know each name in the report, and --last moves just the rows that show it" (
  namings: Namings,
) with scenarios {
  with_model("", () => {
    write_file("in.obj", model_named(namings))
    rows = rows_of("in.obj out.obj -c 3")
    for name in Set.of(rows.map(row => row.name)) {
      expect rows_of("in.obj out.obj -c 3 --last='{name}'")
        == rows.sorted_by(row => row.name == name)
      marked = rows_of("in.obj out.obj -c 3 --order-sensitive='{name}'")
      expect marked.all(row => row.is_marked or row.name != name)
      expect rows_of("out.obj again.obj -c 3") == marked
    }
  })
}

// No line can hold a line end, and no argument a zero.
type NameByte = u8 where it is not 0 | '\n' | '\r'

test "--last and -s know a part by the exact bytes of any name, though another prints alike" (
  bytes: List<NameByte>,
) with scenarios {
  odd = concat([[u8(0xFE)], bytes, "z"])
  (object, word) = (concat(["o", odd]), concat(["w", [u8(0xFE)]]))
  group = concat([word, " g", odd])
  part = concat(["o ", object, "\ng ", group, "\n", scattered])
  typed = each(concat([object, "/", group]), copy object, copy group, copy word)
  name = shlex.quote(system.decode_file_name(typed))
  with_model("", () => {
    write_file("in.obj", concat([vertices, part, part.replace([0xFE], [0xFF])]))
    rows = rows_of("in.obj out.obj -l {name} -s {name}")
    expect rows[0].name == rows[1].name and rows.map(row => row.is_marked) == [false, true]
    expect rows_of("out.obj again.obj") == rows
  })
}

test "the first misspelled name for --last is refused, ahead of a lack of material" with scenarios {
  command = "in.obj out.obj --last skin --last skni --last Jaw"
  message = "no part has the name skni, given to --last"
  expect_refusal(each(skin_first, partly_bare), command, 1, message)
}

test "a mistake in the model or its marks is reported ahead of a wrong --last" with scenarios {
  command = "in.obj out.obj --last skni"
  unknown_mark = "no part has the order-sensitive name jwa"
  (model, more, message) = each(
    (skin_first, " -s jwa", unknown_mark),
    ("{skin_first}# order-sensitive: jwa", "", unknown_mark),
    ("{vertices}f 1 2", "", "line 8: this face has fewer than three corners"),
    ("{vertices}g skin", "", "the model has no triangles"),
  )

  expect_refusal(model, command + more, 1, message)
}

test "a missing model is refused" with scenarios {
  expect_refusal(head, "other.obj out.obj", 2, `"other.obj": no such file or folder`)
}

test "the model is never overwritten" with scenarios {
  expect_refusal(head, "in.obj ./in.obj", 2, "OUT is the model itself, so choose another name")
}

test "the command line is checked" with scenarios {
  with_model(head, () => {
    expect run_command("--help").stdout.contains("--cache N")
    expect run_command(each("in.obj", "in.obj out.obj --cache 0")).exit_code == 2
    expect read_file("out.obj") == "earlier"
  })
}

test "whatever fails, the output is the old one or the new one" with scenarios {
  with_model(head, () => check_all_or_nothing("in.obj out.obj"))
}

test "whatever fails for a model of several pieces, the output is old or new" with scenarios {
  set_time_limit(120s)
  model = "# {"long ".repeat(obj_reader.piece_size / 5)}\n{head}"
  with_model(model, () => check_all_or_nothing("in.obj out.obj"))
}

// With so many pieces, the last are read well after the first.
fn copy_in_small_pieces() -> u8 {
  model = read_model("in.obj", triangulate: false, piece_size: 1) catch failure {
    return if failure is Unreadable(_) { 1 } else { 2 }
  }

  var drawing = Drawing(model)
  first_use.arrange(edit drawing)
  save_drawing(drawing, "out.obj") catch _ { return 2 }
  0
}

test "a model that changes while it's being read is read again" with scenarios {
  (old_vertices, old_faces) = ("v 1000\nv 2000\n", "f 1 2 2\n")

  // Each new model's faces would be wrong with the old vertices.
  (new_vertices, new_faces) = each(
    ("v 3000\nv 4000\n", "f 1 1 2\n"),           // Only its time changes.
    ("v 300\nv 4\nv 5\n", "f 1 2 3\n"),          // A mix of the two would be refused.
    ("v 3000\nv 4000\n", "f 1 1 2\nf 2 2 1\n"),  // It grows.
    ("v 3\n", "f 1 1 1\n"),                      // It shrinks.
  )

  scenarios.run(copy_in_small_pieces, autostart: false, () => {
    var outputs = List<Text?>()
    loop {
      write_file("in.obj", old_vertices + old_faces)
      (ended, change) = sim.pause_at_file_operation(
        outputs.size + 1,
        1m,
        () => run_command("in.obj out.obj"),
        _ => write_file("in.obj", new_vertices + new_faces),
      )

      expect ended.exit_code == 0
      if change is none { break }
      outputs.push(read_file("out.obj"))
    }

    // She gets the new model, until the change comes after the reading is over.
    outputs.dedup()
    expect outputs == ["{new_vertices}{new_faces}", "{old_vertices}{old_faces}"]
  })
}

// An exporter has written `start`. Just before one of the program's file operations, it goes on
// with `rest`, and pauses after each piece. Returns none if the run has fewer operations.
fn run_during_export(operation: Int, start: Str, rest: [Text], pause: Duration) -> (Int, Text?)? {
  write_file("in.obj", start)
  write_file("out.obj", "earlier")
  (ended, exported) = sim.pause_at_file_operation(
    operation,
    1ms,
    () => run_command("in.obj out.obj"),
    _ => for count in 1..=rest.size {
      write_file("in.obj", "{start}{rest[..count].join("")}")
      _ = tasks.sleep(pause)
    },
  )

  if exported is none { none } else { (ended.exit_code, read_file("out.obj")) }
}

test "a model that's still being exported isn't saved in part" with scenarios {
  scenarios.run(copy_in_small_pieces, autostart: false, () => {
    outcome = run_during_export(5, "v 1\nv 2\n", ["f 1 2 2\n", "f 2 1 1\n"], 100ms)
    expect outcome == (0, "v 1\nv 2\nf 1 2 2\nf 2 1 1\n")
  })
}

test "an export that goes on and on is refused" with scenarios {
  scenarios.run(copy_in_small_pieces, autostart: false, () => {
    expect run_during_export(5, "v 1\nv 2\n", List.filled(20, "f 1 2 2\n"), 500ms) == (2, "earlier")
  })
}

type Start = Int where 10 <= it <= 40
type BufferSize = Int where 1 <= it <= 30
type Milliseconds = Int where 1 <= it <= 900

test "once an export is seen under way, she gets all of the model or her earlier output" (
  written: Start,
  buffer_size: BufferSize,
  pause_ms: Milliseconds,
) with scenarios {
  model = "v 1\nv 2\nv 3\n{"f 1 2 3\n".repeat(8)}"
  rest = model.bytes[written..].chunks(buffer_size).map(piece => piece.utf8_lossy())
  pause = Duration.from_ms(pause_ms)
  scenarios.run(copy_in_small_pieces, autostart: false, () => {
    // These come after the program's first look at the file, and before it has read it all.
    outcome = run_during_export(each(2, 3, 9), model[..written], rest, pause)
    is_slow = pause * rest.size > 800ms
    expect outcome == (0, model) or (is_slow and outcome == (2, "earlier"))
  })
}
