// Splitting quads and larger faces, with --triangulate.
import server/scenarios { CommandResult, read_file, run_command }
import ../plain_obj { Passage, file_of, view }
import ./helpers { expect_refusal, heading, vertices, with_model }

const quads = "f 1 2 7 6\nf 4 5 10 9\nf 2 3 8 7\n"

const sculpt = "v 0 0 0\nv 1 0 0\nv 2 0 0\nv 3 0 0\nv 4 0 0\n"
  + "v 0 1 0\nv 1 1 0\nv 2 1 0\nv 3 1 0\nv 4 1 0\ng jaw\n{quads}f 3 4 9\ng skin\n{quads}"

test "a face that isn't a triangle is refused" with scenarios {
  message = "line 8: this face has more than three corners, so use --triangulate"
  expect_refusal("{vertices}f 1 2 3 4\n", "in.obj out.obj", 1, message)
}

test "quads are split only if she asks" with scenarios {
  message = "line 12: this face has more than three corners, so use --triangulate"
  expect_refusal(sculpt, "in.obj out.obj", 1, message)
}

test "an order-sensitive part is split too, and a second run has nothing to split" with scenarios {
  with_model(sculpt, () => {
    stdout = heading(cache: 4) + """
                7   2.000   1.429  reordered              jaw
                6   2.000   2.000  kept, order-sensitive  skin
               13   2.000   1.692  in all
      Faces split: 6, into 12 triangles.

      """
    expect run_command("in.obj out.obj --triangulate --cache 4 -s skin") == CommandResult { stdout }
    fans = "f 1 2 7\nf 1 7 6\nf 4 5 10\nf 4 10 9\nf 2 3 8\nf 2 8 7\n"
    written = read_file("out.obj") else panic("it was saved")
    expect view(written)[7..] == view(sculpt.replace(quads, fans))[7..]

    again = heading(cache: 4) + """
                7   1.429   1.429  kept, no gain          jaw
                6   2.000   2.000  kept, order-sensitive  skin
               13   1.692   1.692  in all

      """
    expect run_command("out.obj again.obj -t --cache 4") == CommandResult { stdout: again }
  })
}

test "a notched quad gets the diagonal that's inside it, in any form of corner" with scenarios {
  model = "v 0 0 0 0.9 0.2 0.2\nv +2. 0 1E0\nv 4.0 0 -0\nv\t2 0 .4e+1\nv nan nan nan\n"
    + "vt 0 0\nvn 0 -1 0\ng a\nf 5 1 2\nf 1 2 3 4\ng b\nf 5/1 2/1 3/1\nf 2/1 3/1 4/1 1/1\n"
    + "g c\nf 5//1 3//1 4//1\nf -3//-1 -2//-1 -5//-1 -4//-1\n"
  with_model(model, () => {
    stdout = heading(cache: 3) + """
                3   2.000   1.667  reordered              a
                3   1.667   1.667  kept, no gain          b
                3   2.000   1.667  reordered              c
                9   1.889   1.667  in all
      Faces split: 3, into 6 triangles.

      """
    expect run_command("in.obj out.obj -t -c 3") == CommandResult { stdout }
  })
}

test "a notched cap is split, whichever way it faces" with scenarios {
  model = "v 7 0 0\nv 7 6 0\nv 7 6 5\nv 7 4 5\nv 7 4 2\nv 7 2 2\nv 7 2 5\nv 7 0 5\nv 7 0 3\n"
    + "o kidney\ng front\nf 1 2 3 4 5 6 7 8 9\ng back\nf 9 8 7 6 5 4 3 2 1\n"
  with_model(model, () => {
    stdout = heading(cache: 16) + """
                7   1.286   1.286  kept, no gain          kidney/front
                7   1.286   1.286  kept, no gain          kidney/back
               14   1.286   1.286  in all
      Faces split: 2, into 14 triangles.

      """
    expect run_command("in.obj out.obj -t") == CommandResult { stdout }
  })
}

test "she's told of the first doubtful face in the file" with scenarios {
  model = "v 0 0 0\nv 4 0 0\nv 0 2 0\nv 1 2 0\nv 8 0 0\nv 9 0 0\n"
    + "o skull\ng brow\nf 1 2 3 3\ng jaw\nf 1 2 3 4\ng brow\nf 1 2 5 6\n"
  with_model(model, () => {
    stdout = heading(cache: 16) + """
                4   1.250   1.250  kept, no gain          skull/brow
                2   2.000   2.000  kept, no gain          skull/jaw
                6   1.500   1.500  in all
      Faces split: 3, into 6 triangles.
      Doubtful faces: 2, the first on line 11, in skull/jaw.

      """
    expect run_command("in.obj out.obj -t") == CommandResult { stdout }
  })
}

test "the counts of split faces come before the advice, with commas and a safe name"
    with scenarios {
  model =
    "{"v 0 0 0\n".repeat(1444)}g a\u{1B}b\n" + "{"v 0 0 0\n".repeat(4)}f -4 -3 -2 -1\n".repeat(1200)
  with_model(model, () => {
    stdout = run_command("in.obj out.obj -t").stdout
    name = stdout.lines()[2].words().last() else panic("the part has a row")
    expect not stdout.has(0x1B)
    expect stdout.contains(
      "in all\nFaces split: 1,200, into 2,400 triangles.\n"
        + "Doubtful faces: 1,200, the first on line 1450, in {name}.\nFew corners"
    )
  })
}

test "for a model of triangles, --triangulate changes neither the output nor the report" (
  passages: List<Passage>,
) with scenarios {
  with_model(file_of(passages) + "v not numbers\nf 1 2 -1\n", () => {
    expect run_command("in.obj out.obj -c 3") == run_command("-t in.obj split.obj -c 3")
    expect read_file("out.obj") == read_file("split.obj")
  })
}

test "a face to be split needs its vertices' numbers" with scenarios {
  model = "v 0 0 0\nv 1 0 0\nv 1 1,5 0\nv 0 1 0\nf 1 2 3\nf 1 2 3 4\n"
  message = "line 6: this face has a vertex without three numbers"
  expect_refusal(model, "in.obj out.obj -t", 1, message)
}

test "a face of 10,001 corners is refused" with scenarios {
  model = "v 0 0 0\nv 1 0 0\nv 1 1 0\nf{" 1 2 3".repeat(3333)} 1 2\n"
  expect_refusal(model, "in.obj out.obj -t", 1, "line 4: this face has more than 10,000 corners")
}
