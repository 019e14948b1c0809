import ./marks
import ./obj_reader
import ./plain_obj { limbs }

fn found_by(names: [Str]) -> List<Bool> {
  find_parts(obj_reader.read(limbs).parts, names.map(name => copy name.bytes))
}

test found_by {
  []                     => [false, false, false, false]
  ["skin"]               => [false, true, false, true]
  ["leg", "bone", "leg"] => [false, false, true, true]
  ["skin", "left"]       => [false, true, false, true]
}

test "each name is whole or not by itself, wherever its part comes" {
  parts = obj_reader.read(limbs + "o\ng skin\nf 1 1 1\n").parts
  expect find_parts(parts, [copy "skin".bytes, copy "arm".bytes])
    == [false, true, true, false, true]
}

test "where no whole name is in another, a name covers the parts that it would mark" {
  name = each("default", "arm", "bone", "skin", "left", "skin left", "leg/skin", "arm/skin left")
  var model = obj_reader.read(limbs)
  marks.apply(edit model, [copy name.bytes])
  expect found_by([name]) == model.parts.map(part => part.is_order_sensitive)
}

test "the first name that matches no triangles is refused" {
  name = each("Bone", "ski", "nothing", "arm/skin", "")
  expect found_by(["skin", name, "another"]) fails UnknownPart(e) and e.name == name.bytes
}
