// Parts whose names have odd bytes, in the report and in the options.
import shlex
import system
import server/scenarios { CommandResult, run_command, write_file }
import ./helpers { expect_refusal, head, heading, scattered, skin_first, vertices, with_model }

// With so few pieces, one part's name is often inside another's, or prints as it does.
table Syllable  | bytes: [u8] {
  x             | "x"
  default       | "default"
  space         | " "
  slash         | "/"
  dash          | "-"
  hash          | "#"
  colon         | ":"
  tab           | "\t"
  zero          | "\u{0}"
  left_to_right | "\u{200E}"
  replacement   | "\u{FFFD}"
  private_use   | "\u{10FEE2}"  // An argument's text has this in place of the byte E2.
  latin_1       | [0xE2]
  cut_short     | [0xE2, 0x80]
}

type Syllables = List<Syllable> where it.size <= 3
data Naming { is_object: Bool, syllables: Syllables }
type Namings = List<Naming> where it.size <= 5

// Each `o` or `g` line is followed by triangles that would gain from a new order.
fn model_named(namings: Namings) -> List<u8> {
  concat([vertices, scattered]) + namings.flat_map(naming => {
    name = naming.syllables.flat_map(one => copy one.bytes)
    concat([if naming.is_object { "o " } else { "g " }, name, "\n", scattered])
  })
}

data Row { is_marked: Bool, name: Text }

// The parts' rows, from a run that has to succeed.
fn rows_of(command: Str) -> List<Row> {
  ended = run_command(command)
  expect ended.exit_code == 0
  lines = ended.stdout.lines()
  column = lines[1].size - "part".size
  lines[2..lines.size - 1].map(line => Row {
    is_marked: line[..column].contains("sensitive"),
    name: line[column..],
  })
}

// No line can hold a line end, and no argument a zero.
type NameByte = u8 where it is not 0 | '\n' | '\r'

test "an odd name is kept in the model, and made safe in the report" with scenarios {
  with_model("", () => {
    model = concat([vertices, "f 1 2 3\ng cr", [u8(0xE2)], "ne", [u8(0x1B)], "[2J\nf 1 2 3\n"])
    write_file("in.obj", model)
    stdout = run_command("in.obj out.obj").stdout
    expect stdout.contains("  default\n") and stdout.contains("  cr") and not stdout.has(0x1B)
    expect scenarios.read_file_bytes("out.obj") == model
  })
}

test "--last and -s take a name as the report prints it, and its mark lasts" with scenarios {
  unseen = each("\t", "\u{200E}")
  with_model("{vertices}g skin{unseen}arm\n{scattered}g jaw\nf 7 6 5\n", () => {
    name = "skin\u{FFFD}arm"
    stdout = heading(cache: 3) + """
                1   3.000   3.000  kept, no gain          jaw
                3   3.000   3.000  kept, order-sensitive  {name}
                4   3.000   3.000  in all

      """
    expect run_command("in.obj out.obj --cache 3 --last {name} -s {name}")
      == CommandResult { stdout }
    expect run_command("out.obj again.obj --cache 3") == CommandResult { stdout }
  })
}

test "--last and -s take a name in Latin-1, as it's written or as it's printed" with scenarios {
  exact = concat(["cr", [u8(0xE2)], "ne"])
  name = each(system.decode_file_name(exact), "cr\u{FFFD}ne")
  with_model("", () => {
    write_file("in.obj", skin_first.bytes.replace("skin", exact))
    rows = [Row { is_marked: false, name: "jaw" }, Row { is_marked: true, name: "cr\u{FFFD}ne" }]
    expect rows_of("in.obj out.obj -l {name} -s {name}") == rows
    expect rows_of("out.obj again.obj") == rows
  })
}

test "an unknown name that isn't UTF-8 is shown with its bytes" with scenarios {
  name = system.decode_file_name(concat(["cr", [u8(0xE2)], "ne"]))
  (option, message) = each(
    ("-l", `no part has the name "cr\x{e2}ne", given to --last`),
    ("-s", `no part has the order-sensitive name "cr\x{e2}ne"`),
  )

  expect_refusal(head, "in.obj out.obj {option} {name}", 1, message)
}

test "--last and -s know each name in the report, and --last moves just the rows that show it" (
  namings: Namings,
) with scenarios {
  with_model("", () => {
    write_file("in.obj", model_named(namings))
    rows = rows_of("in.obj out.obj -c 3")
    for name in Set.of(rows.map(row => row.name)) {
      expect rows_of("in.obj out.obj -c 3 --last='{name}'")
        == rows.sorted_by(row => row.name == name)
      marked = rows_of("in.obj out.obj -c 3 --order-sensitive='{name}'")
      expect marked.all(row => row.is_marked or row.name != name)
      expect rows_of("out.obj again.obj -c 3") == marked
    }
  })
}

test "--last and -s know a part by the exact bytes of any name, though another prints alike" (
  bytes: List<NameByte>,
) with scenarios {
  odd = concat([[u8(0xFE)], bytes, "z"])
  (object, word) = (concat(["o", odd]), concat(["w", [u8(0xFE)]]))
  group = concat([word, " g", odd])
  part = concat(["o ", object, "\ng ", group, "\n", scattered])
  typed = each(concat([object, "/", group]), copy object, copy group, copy word)
  name = shlex.quote(system.decode_file_name(typed))
  with_model("", () => {
    write_file("in.obj", concat([vertices, part, part.replace([0xFE], [0xFF])]))
    rows = rows_of("in.obj out.obj -l {name} -s {name}")
    expect rows[0].name == rows[1].name and rows.map(row => row.is_marked) == [false, true]
    expect rows_of("out.obj again.obj") == rows
  })
}

test "a printed name that spells a mark stops a second run, unlike its exact bytes" with scenarios {
  (exact, printed) = ("a#order\u{1}sensitive:b", "a#order\u{FFFD}sensitive:b")
  with_model("{vertices}g {exact}\n{scattered}", () => {
    rows = [Row { is_marked: true, name: printed }]
    expect rows_of("in.obj out.obj -s '{printed}'") == rows
    stderr = "triorder: line 1: an order-sensitive mark needs a line of its own\n"
    expect run_command("out.obj again.obj") == CommandResult { exit_code: 1, stderr }

    expect rows_of("in.obj out.obj -s '{exact}'") == rows
    expect rows_of("out.obj again.obj") == rows
  })
}
