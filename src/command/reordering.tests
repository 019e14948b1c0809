// What the command saves and reports for a model of triangles.
import server/scenarios { CommandResult, read_file, run_command }
import ./helpers { head, heading, saved_view, scattered, vertices, with_model }

test "she gets the reordered model and its misses per triangle" with scenarios {
  with_model(head, () => {
    stdout = heading(cache: 3) + """
                3   3.000   2.333  reordered              head/jaw
                1   3.000   3.000  kept, no gain          head/tooth
                4   3.000   2.500  in all

      """
    expect run_command("in.obj out.obj --cache 3") == CommandResult { stdout }
    expect read_file("out.obj")
      == "v 1 0 0\nv 2 0 0\nv 3 0 0\nv 7 0 0\nv 5 0 0\nv 6 0 0\nv 4 0 0\n"
        + "o head\ng jaw\nf 1 2 3\nf 3 2 4\nf 5 6 7\ng tooth\nf 1 2 3\n"
    expect read_file("in.obj") == head
  })
}

test "kept parts that alternate stay as they were" with scenarios {
  model = "{vertices}g a\nf 1 2 3\ng b\nf 3 2 4\ng a\nf 3 4 5\ng b\nf 5 4 6\n"
  with_model(model, () => {
    stdout = heading(cache: 3) + """
                2   2.500   2.500  kept, no gain          a
                2   2.500   2.500  kept, no gain          b
                4   2.500   2.500  in all

      """
    expect run_command("in.obj out.obj --cache 3") == CommandResult { stdout }
    expect read_file("out.obj") == model
  })
}

test "only a reordered part is gathered" with scenarios {
  model = "{vertices}g a\nf 1 2 3\ng jaw\nf 1 2 3\ng a\nf 3 2 4\ng jaw\nf 5 6 4\n"
    + "g b\nf 5 6 7\ng jaw\nf 3 2 7\ng a\nf 3 4 5\n"
  with_model(model, () => {
    stdout = heading(cache: 3) + """
                3   1.667   1.667  kept, no gain          a
                3   3.000   2.333  reordered              jaw
                1   3.000   3.000  kept, no gain          b
                7   2.429   2.143  in all

      """
    expect run_command("in.obj out.obj --cache 3") == CommandResult { stdout }
    expect read_file("out.obj")
      == "v 1 0 0\nv 2 0 0\nv 3 0 0\nv 7 0 0\nv 5 0 0\nv 6 0 0\nv 4 0 0\n"
        + "g a\nf 1 2 3\ng jaw\nf 1 2 3\nf 3 2 4\nf 5 6 7\n"
        + "g a\nf 3 2 7\ng b\nf 5 6 4\ng a\nf 3 7 5\n"
  })
}

test "an eye draws its iris before its glass, though an earlier part has glass" with scenarios {
  model = "{vertices}g tear\nusemtl glass\nf 7 6 5\n"
    + "g eye\nusemtl iris\n{scattered}usemtl glass\nf 4 5 7\n"
  with_model(model, () => {
    stdout = heading(cache: 3) + """
                1   3.000   3.000  kept, no gain          tear
                4   3.000   2.500  reordered              eye
                5   3.000   2.600  in all

      """
    expect run_command("in.obj out.obj --cache 3") == CommandResult { stdout }
    expect saved_view().map(one => one.material) == ["glass", "iris", "iris", "iris", "glass"]
  })
}

// A thorough run also tries damaged copies of this model.
test "every kind of line is carried into the output" with scenarios {
  model = """
    mtllib body.mtl
    v 1 0 0
    v 2 0 0
    v 3 0 0
    #MRGB ff000001ff000002ff000003
    vt 0 1
    vt 0 2
    vn 0 0 1
    f 3 2 1
    o arm
    g skin
    usemtl pale
    s 1
    f -1/2/1 1/1 2//1
    # order-sensitive: skin

    """
  with_model(model, () => {
    expect run_command("in.obj out.obj").exit_code == 0
    expect read_file("out.obj") == """
      mtllib body.mtl
      # order-sensitive: skin
      v 3 0 0
      v 2 0 0
      v 1 0 0
      #MRGB ff000003ff000002ff000001
      vt 0 2
      vt 0 1
      vn 0 0 1
      f 1 2 3
      o arm
      g skin
      usemtl pale
      s 1
      f 1/1/1 3/2 2//1

      """
  })
}

test "a painted export from Windows is saved with LFs and positive numbers" with scenarios {
  model = "\u{FEFF}mtllib body.mtl\r\nv 1 0 0\r\nv 2 0 0\r\nv 3 0 0\r\nv 4 0 0\r\n"
    + "v 5 0 0\r\nv 6 0 0\r\nv 7 0 0\r\n"
    + "#MRGB ff000001ff000002ff000003ff000004ff000005ff000006ff000007\r\nvt 0 0\r\n"
    + "vt 1 1\r\nf 1 2 3\r\nf -5 -6 -4\r\no arm\r\ng seam\r\nf 1/1 2/1 3/1\r\n"
    + "f 3/2 2/1 4/1\r\ng nail\r\nusemtl skin\r\nf 5 6 7\r\nusemtl horn\r\n"
    + "f 5 6 7 # again\r\n"
  saved = "mtllib body.mtl\nv 1 0 0\nv 2 0 0\nv 3 0 0\nv 4 0 0\nv 5 0 0\nv 6 0 0\nv 7 0 0\n"
    + "#MRGB ff000001ff000002ff000003ff000004ff000005ff000006ff000007\nvt 0 0\nvt 1 1\n"
    + "f 1 2 3\nf 3 2 4\no arm\ng seam\nf 1/1 2/1 3/1\nf 3/2 2/1 4/1\ng nail\n"
    + "usemtl skin\nf 5 6 7\nusemtl horn\nf 5 6 7\n"
  with_model(model, () => {
    stdout = heading(cache: 16) + """
                2   2.000   2.000  kept, no gain          default
                2   2.500   2.500  kept, no gain          arm/seam
                2   3.000   3.000  kept, no gain          arm/nail
                6   2.500   2.500  in all

      """
    expect run_command("in.obj out.obj") == CommandResult { stdout }
    expect read_file("out.obj") == saved
  })
}

test "a material with two smoothing groups is reordered, and then has no gain" with scenarios {
  model = "{vertices}g eye\nusemtl iris\ns 1\nf 1 2 3\nusemtl glass\nf 4 5 7\nusemtl iris\n"
    + "s 2\nf 5 6 4\nf 3 2 7\nusemtl glass\nf 7 5 1\n"
  saved = "v 1 0 0\nv 2 0 0\nv 3 0 0\nv 7 0 0\nv 5 0 0\nv 6 0 0\nv 4 0 0\ng eye\n"
    + "usemtl iris\ns 1\nf 1 2 3\ns 2\nf 3 2 4\nf 5 6 7\nusemtl glass\ns 1\nf 7 5 4\n"
    + "s 2\nf 4 5 1\n"
  with_model(model, () => {
    stdout = heading(cache: 3) + """
                5   3.000   2.200  reordered              eye
                5   3.000   2.200  in all

      """
    expect run_command("in.obj out.obj --cache 3") == CommandResult { stdout }
    expect read_file("out.obj") == saved

    again = heading(cache: 3) + """
                5   2.200   2.200  kept, no gain          eye
                5   2.200   2.200  in all

      """
    expect run_command("out.obj again.obj --cache 3") == CommandResult { stdout: again }
    expect read_file("again.obj") == saved
  })
}
