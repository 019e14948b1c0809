import ./obj_reader
import ./part_names { whole_name }
import ./piece { Unreadable }
import ./plain_obj { Spelling, limbs }
import ./plain_run

// The whole names of the parts that a comment marks.
fn marked_by(comment: [u8]) -> List<Text> {
  file = concat([limbs, comment])
  var model = obj_reader.read(file)
  apply(edit model, [])
  model.parts
    .filter(part => part.is_order_sensitive)
    .map(part => whole_name(part.name).utf8_lossy())
}

test marked_by {
  "# the skin is order-sensitive"                   => []
  "# order-sensitive: bone"                         => ["arm/bone"]
  "##Order-Sensitive  bone"                         => ["arm/bone"]
  "# ORDER - sensitive\t:bone"                      => ["arm/bone"]
  "# order sensitive bone"                          => []
  "# order-sensitive\u{A0}: bone"                   => ["arm/bone"]
  "# order\u{2013}sensitive bone"                   => []
  "#\u{A0}order-sensitive bone"                     => []
  "# order-sensitive\u{C}: bone"                    => ["arm/bone"]
  "# order sensitive\u{C}: bone"                    => []
  "# order sensitive\u{FF1A}bone"                   => []
  "# order\u{2013}sensitive\u{FF1A}bone"            => []
  "# order-sensitive: arm"                          => ["arm/skin left", "arm/bone"]
  "# order-sensitive: skin"                         => ["arm/skin left", "leg/skin"]
  "# order-sensitive: skin left"                    => ["arm/skin left"]
  "# order-sensitive: leg/skin"                     => ["leg/skin"]
  "# order-sensitive: default"                      => ["default"]
  "# order-sensitive: left\n# order-sensitive: leg" => ["arm/skin left", "leg/skin"]
}

test "marks are told from near misses as the plain version tells them" {
  comment = concat([
    each("order", "\tORDER", " reorder", " orders", "", "\u{A0} order"),
    each("-", "", " ", "_", "--", " -\t_", ".", " is ", "\u{2013}"),
    each("sensitive", "Sensitive", "insensitive", ""),
    each(":", " \t: a", "", " a", "-: a", "_: a", " parts: a", "\u{A0}: a", "\u{A0}a", "\u{C}:"),
  ])

  expect (marked_name(concat(["#", comment])) is not none) == plain_run.is_mark(comment)
  expect has_misplaced_mark(concat(["g a #", comment])) == plain_run.is_mark(comment)
}

type NotAscii = u8 where it >= 0x80

test "any bytes outside ASCII may be in any gap before a mark's colon" (
  spelling: Spelling,
  strays: List<(u16, NotAscii)>,
) {
  var mark = concat([spelling.before_colon(), ":"])
  for (place, byte) in strays {
    gaps = List.filled_by(mark.size - 1, at => at + 1).filter(at => {
      not mark[at - 1].is_letter() or mark[..at].count(one => one.is_letter()) is 5 | 14
    })

    mark.insert(gaps[Int(place) % gaps.size], byte)
  }

  expect marked_by(concat([mark, " bone"])) == ["arm/bone"]
  expect marked_by(concat([mark, " bonne"])) fails UnknownPart { .. }
  expect marked_by(concat([
    each("v 0 0 0 ", "f 1 1 1", "g bone ", "# note "),
    mark,
    " bone",
  ])) fails Unreadable { problem: :misplaced_mark, .. }
}

test "a mark that matches no triangles is refused" {
  name = each("Bone", "ski", "nothing", "")
  expect marked_by("# order-sensitive: {name}") fails UnknownPart { .. }
}

test "bytes outside ASCII belong to the name, after the colon or without one" {
  comment = each("# order\u{2013}sensitive:", "# order-sensitive") + "\u{A0}bone"
  expect marked_by(comment) fails UnknownPart(e) and e.name == "\u{A0}bone".bytes
}

test "a name from the command line becomes a comment, once" {
  file = limbs + "# order-sensitive: bone"
  var model = obj_reader.read(file)
  apply(edit model, [copy "leg".bytes, copy "bone".bytes, copy "leg".bytes])
  expect model.parts.map(part => part.is_order_sensitive) == [false, false, true, true]
  expect model.notes.map(note => note.utf8_lossy())
    == ["# order-sensitive: bone", "# order-sensitive: leg"]
}
