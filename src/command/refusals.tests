// Models, files and command lines that are refused.
import server/scenarios { read_file, run_command }
import ./helpers { expect_refusal, head, vertices, with_model }

test "a model with no triangles is refused, ahead of a mark that matches no part" with scenarios {
  model = each("", vertices, "# order-sensitive: skin\n{vertices}g skin\n")
  expect_refusal(model, "in.obj out.obj --cache 3", 1, "the model has no triangles")
}

test "a mistake in a line or in the paint is reported ahead of a lack of triangles" with scenarios {
  (last_line, message) = each(
    ("f 1 2", "this face has fewer than three corners"),
    ("#MRGB ff000001", "the #MRGB comments don't have exactly one color for each vertex"),
  )

  expect_refusal(vertices + last_line, "in.obj out.obj", 1, "line 8: {message}")
}

test "a missing model is refused" with scenarios {
  expect_refusal(head, "other.obj out.obj", 2, `"other.obj": no such file or folder`)
}

test "the model is never overwritten" with scenarios {
  expect_refusal(head, "in.obj ./in.obj", 2, "OUT is the model itself, so choose another name")
}

test "the command line is checked" with scenarios {
  with_model(head, () => {
    expect run_command("--help").stdout.contains("--cache N")
    expect run_command(each("in.obj", "in.obj out.obj --cache 0")).exit_code == 2
    expect read_file("out.obj") == "earlier"
  })
}
