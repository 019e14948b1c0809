// Order-sensitive marks, in the model and on the command line.
import server/scenarios { CommandResult, read_file, run_command }
import ./helpers { expect_refusal, head, heading, scattered, vertices, with_model }

test "a part that's marked once stays order-sensitive in later runs" with scenarios {
  with_model(head, () => {
    row = "3   3.000   3.000  kept, order-sensitive  head/jaw\n"
    expect run_command("in.obj out.obj -c 3 --order-sensitive jaw").stdout.contains(row)
    expect run_command("out.obj again.obj -c 3").stdout.contains(row)
    expect read_file("again.obj") == read_file("out.obj")
  })
}

test "a misspelled order-sensitive part is refused" with scenarios {
  expect_refusal(head, "in.obj out.obj -s jaws", 1, "no part has the order-sensitive name jaws")
}

test "a misspelled part in a mark without its hyphen is refused" with scenarios {
  model = "# order sensitive: skni\n{vertices}g skin\n{scattered}"
  expect_refusal(model, "in.obj out.obj -c 3", 1, "no part has the order-sensitive name skni")
}

test "a mark at the end of a line isn't passed over" with scenarios {
  keyword = each("order-sensitive", "order sensitive")
  model = "{vertices}g skin # {keyword}: skin\n{scattered}"
  message = "line 8: an order-sensitive mark needs a line of its own"
  expect_refusal(model, "in.obj out.obj -c 3", 1, message)
}

test "a mark without its hyphen keeps its part, and is copied as written" with scenarios {
  with_model("# order sensitive: skin\n{vertices}g skin\n{scattered}", () => {
    stdout = heading(cache: 3) + """
                3   3.000   3.000  kept, order-sensitive  skin
                3   3.000   3.000  in all

      """
    expect run_command("in.obj out.obj --cache 3") == CommandResult { stdout }
    expect read_file("out.obj")
      == "# order sensitive: skin\nv 1 0 0\nv 2 0 0\nv 3 0 0\nv 5 0 0\nv 6 0 0\nv 4 0 0\nv 7 0 0\n"
        + "g skin\nf 1 2 3\nf 4 5 6\nf 3 2 7\n"
  })
}

test "other spellings of a mark count if they have their colon" with scenarios {
  model = "#Order_Sensitive : skin\n# Order sensitive parts come last\n{vertices}"
    + "g jaw\n{scattered}g skin\n{scattered}g cornea\n{scattered}# OrderSensitive:cornea\n"
  with_model(model, () => {
    stdout = heading(cache: 3) + """
                3   3.000   2.333  reordered              jaw
                3   3.000   3.000  kept, order-sensitive  skin
                3   3.000   3.000  kept, order-sensitive  cornea
                9   3.000   2.778  in all

      """
    expect run_command("in.obj out.obj --cache 3") == CommandResult { stdout }
  })
}

test "a mark that's pasted from a document keeps its part" with scenarios {
  model = "# order\u{2013}sensitive: jaw\n#\u{A0}Order\u{2011}Sensitive: lens\n"
    + "# order\u{A0}sensitive\u{202F}: skin\n# Order\u{2013}sensitive parts are listed above\n"
    + "{vertices}g jaw\n{scattered}g lens\n{scattered}g skin\n{scattered}g rib\n{scattered}"
  with_model(model, () => {
    stdout = heading(cache: 3) + """
                3   3.000   3.000  kept, order-sensitive  jaw
                3   3.000   3.000  kept, order-sensitive  lens
                3   3.000   3.000  kept, order-sensitive  skin
                3   3.000   2.333  reordered              rib
               12   3.000   2.833  in all

      """
    expect run_command("in.obj out.obj --cache 3") == CommandResult { stdout }
  })
}

test "a pasted mark needs a line of its own" with scenarios {
  model = "{vertices}g jaw\nf 1 2 3 # order\u{2013}sensitive: jaw\nf 5 6 4\nf 3 2 7\n"
  message = "line 9: an order-sensitive mark needs a line of its own"
  expect_refusal(model, "in.obj out.obj --cache 3", 1, message)
}

test "uneven paint is reported ahead of a mark that matches no part" with scenarios {
  model = "{vertices}#MRGB ff000001ff000002\ng jaw\n{scattered}"
  message = "line 12: the #MRGB comments don't have exactly one color for each vertex"
  expect_refusal(model, "in.obj out.obj -s jwa", 1, message)
}

test "a full-width colon after order-sensitive is taken for part of the name" with scenarios {
  model = "# order-sensitive\u{FF1A}jaw\n{vertices}g jaw\n{scattered}"
  message = "no part has the order-sensitive name \"\u{FF1A}jaw\""
  expect_refusal(model, "in.obj out.obj --cache 3", 1, message)
}
