// Drawing parts last, with --last.
import server/scenarios { CommandResult, read_file, run_command }
import ../plain_obj { Passage, file_of, view }
import ./helpers {
  expect_refusal, heading, saved_view, scattered, skin_first, vertices, with_model,
}

const partly_bare = "{vertices}g skin\nf 1 2 3\ng fat\nf 2 3 4\ng jaw\nusemtl bone\nf 3 4 5\n"

test "a part that's named last is drawn last, and the vertices follow" with scenarios {
  with_model(skin_first, () => {
    stdout = heading(cache: 3) + """
                1   3.000   3.000  kept, no gain          jaw
                3   3.000   2.333  reordered              skin
                4   3.000   2.500  in all

      """
    expect run_command("in.obj out.obj --cache 3 --last skin") == CommandResult { stdout }
    expect read_file("out.obj")
      == "v 7 0 0\nv 6 0 0\nv 5 0 0\nv 1 0 0\nv 2 0 0\nv 3 0 0\nv 4 0 0\n"
        + "g jaw\nf 1 2 3\ng skin\nf 4 5 6\nf 6 5 1\nf 3 2 7\n"

    again = heading(cache: 3) + """
                1   3.000   3.000  kept, no gain          jaw
                3   2.333   2.333  kept, no gain          skin
                4   2.500   2.500  in all

      """
    expect run_command("out.obj again.obj --cache 3") == CommandResult { stdout: again }
  })
}

test "parts named last keep their sequence, whatever the order of the options" with scenarios {
  model = "{vertices}g skin\nf 1 2 3\ng jaw\nf 4 5 6\ng cornea\nf 5 6 7\n"
    + "g skin\nf 3 2 4\ng jaw\nf 6 5 7\n"
  with_model(model, () => {
    stdout = heading(cache: 3) + """
                2   2.000   2.000  kept, no gain          jaw
                2   2.000   2.000  kept, no gain          skin
                1   3.000   3.000  kept, no gain          cornea
                5   2.200   2.200  in all

      """
    expect run_command("in.obj out.obj --cache 3 --last cornea --last skin --last cornea")
      == CommandResult { stdout }
    expect saved_view() == [1, 4, 0, 2, 3].map(at => view(model)[at])
  })
}

test "--last moves even an order-sensitive part past a kept one" with scenarios {
  model = "# order-sensitive: skin\n{vertices}g skin\nusemtl film\n{scattered}"
    + "g jaw\nusemtl bone\n{scattered}g tooth\nf 7 6 5\n"
  with_model(model, () => {
    stdout = heading(cache: 3) + """
                3   3.000   2.333  reordered              jaw
                1   3.000   3.000  kept, no gain          tooth
                3   3.000   3.000  kept, order-sensitive  skin
                7   3.000   2.714  in all

      """
    expect run_command("in.obj out.obj --cache 3 -l skin") == CommandResult { stdout }
    expect saved_view() == [3, 5, 4, 6, 0, 1, 2].map(at => view(model)[at])
  })
}

test "one name given to --last may move several parts" with scenarios {
  model = "{vertices}o leg\ng skin left\nf 1 2 3\ng bone\nf 2 3 4\n"
    + "o eye\ng lens\nf 3 4 5\ng cornea\nf 4 5 6\no arm\ng skin\nf 5 6 7\ng bone\nf 6 7 1\n"
  with_model(model, () => {
    stdout = heading(cache: 3) + """
                1   3.000   3.000  kept, no gain          leg/bone
                1   3.000   3.000  kept, no gain          arm/bone
                1   3.000   3.000  kept, no gain          leg/skin left
                1   3.000   3.000  kept, no gain          eye/lens
                1   3.000   3.000  kept, no gain          eye/cornea
                1   3.000   3.000  kept, no gain          arm/skin
                6   3.000   3.000  in all

      """
    expect run_command("in.obj out.obj --cache 3 --last eye --last skin")
      == CommandResult { stdout }
    expect saved_view() == [1, 5, 0, 2, 3, 4].map(at => view(model)[at])
  })
}

test "a whole name moves the skin alone, and still marks all that it covers" with scenarios {
  model = "{vertices}g skin\nf 1 2 3\ng fat under skin\nf 4 5 6\ng rib\nf 2 3 4\n"
    + "g skin\nf 3 2 7\no heart\nf 5 6 7\n"
  with_model(model, () => {
    stdout = heading(cache: 16) + """
                1   3.000   3.000  kept, order-sensitive  fat under skin
                1   3.000   3.000  kept, no gain          rib
                1   3.000   3.000  kept, order-sensitive  heart/skin
                2   2.000   2.000  kept, order-sensitive  skin
                5   2.600   2.600  in all

      """
    expect run_command("in.obj out.obj --last skin -s skin") == CommandResult { stdout }
    expect saved_view() == [1, 2, 4, 0, 3].map(at => view(model)[at])
  })
}

test "a group that's no part's whole name moves every part that has it" with scenarios {
  model = "{vertices}o body\ng skin\nf 1 2 3\no arm\nf 4 5 6\no rib\ng bone\nf 5 6 7\n"
  with_model(model, () => {
    stdout = heading(cache: 16) + """
                1   3.000   3.000  kept, no gain          rib/bone
                1   3.000   3.000  kept, no gain          body/skin
                1   3.000   3.000  kept, no gain          arm/skin
                3   3.000   3.000  in all

      """
    expect run_command("in.obj out.obj --last skin") == CommandResult { stdout }
  })
}

test "after --last, the first doubtful face is still the first in the model" with scenarios {
  model = "v 0 0 0\nv 1 0 0\nv 1 1 0\nv 0 1 0\ng skin\nf 1 2 3 4\nf 1 2 4 3\ng jaw\nf 1 3 2 4\n"
  with_model(model, () => {
    stdout = heading(cache: 3) + """
                2   2.000   2.000  kept, no gain          jaw
                4   1.750   1.750  kept, order-sensitive  skin
                6   1.833   1.833  in all
      Faces split: 3, into 6 triangles.
      Doubtful faces: 2, the first on line 7, in skin.

      """
    expect run_command("in.obj out.obj --cache 3 -t -s skin --last skin")
      == CommandResult { stdout }
  })
}

test "a part that's moved takes on no name or smoothing group from the others" with scenarios {
  with_model("v 1\nv 2\nf 2 2 2\no head\ng jaw\ns 1\nf 1 1 1\n", () => {
    expect run_command("in.obj out.obj -l default").exit_code == 0
    expect read_file("out.obj") == "v 1\nv 2\no head\ng jaw\ns 1\nf 1 1 1\no\ng\ns off\nf 2 2 2\n"
  })
}

test "--last refuses to move a part that would take on a material" with scenarios {
  model = partly_bare + each("", "g skin\nusemtl film\nf 4 5 6\n")
  message = "give all of skin a material, or --last would give it another's"
  expect_refusal(model, "in.obj out.obj -l skin", 1, message)
}

test "a part needs no material to pass others that have none" with scenarios {
  with_model(partly_bare, () => {
    expect run_command("in.obj out.obj -l skin -l jaw").exit_code == 0
    expect saved_view() == [1, 0, 2].map(at => view(partly_bare)[at])
  })
}

test "--last only moves the named triangles and rows, unless a material would change" (
  passages: List<Passage>,
) with scenarios {
  // The passages come twice, so that parts come back.
  model = each("", "usemtl red\n")
    + "v 0\ng {each("x", "x z")}\nf 1 1 1\ng y\n"
    + file_of(passages + passages)
  with_model(model, () => {
    without = run_command("in.obj out.obj -c 3").stdout
    (earlier, given) = (read_file("out.obj"), saved_view())
    is_whole = without.contains("  x\n")
    wanted = given.sorted_by(one => {
      if is_whole { one.object == "" and one.group == "x" } else { one.group.has('x') }
    })

    ended = run_command("in.obj out.obj -c 3 --last x")
    if not wanted.map(one => one.material != "").is_sorted() {
      expect ended.exit_code == 1 and ended.stdout == "" and read_file("out.obj") == earlier
      return
    }

    expect ended.exit_code == 0 and saved_view() == wanted
    var lines = without.lines()
    total = lines.find_where(line => line.ends_with("in all")) else panic("there's a total")
    lines[2..total].sort_by(row => if is_whole { row.ends_with("  x") } else { row.has('x') })
    expect ended.stdout.lines() == lines
  })
}

test "the first misspelled name for --last is refused, ahead of a lack of material" with scenarios {
  command = "in.obj out.obj --last skin --last skni --last Jaw"
  message = "no part has the name skni, given to --last"
  expect_refusal(each(skin_first, partly_bare), command, 1, message)
}

test "a mistake in the model or its marks is reported ahead of a wrong --last" with scenarios {
  command = "in.obj out.obj --last skni"
  unknown_mark = "no part has the order-sensitive name jwa"
  (model, more, message) = each(
    (skin_first, " -s jwa", unknown_mark),
    ("{skin_first}# order-sensitive: jwa", "", unknown_mark),
    ("{vertices}f 1 2", "", "line 8: this face has fewer than three corners"),
    ("{vertices}g skin", "", "the model has no triangles"),
  )

  expect_refusal(model, command + more, 1, message)
}
