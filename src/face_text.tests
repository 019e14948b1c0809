fn text_of(corner: Corner) -> Text {
  var out = List<u8>()
  CornerTexts([corner.position], [corner.texture], [corner.normal]).write([0, 0, 0], edit out)
  out.utf8_lossy()
}

fn expect_written(position: u32, texture: u32, normal: u32) {
  fields = [position, texture, normal].map(number => if number == 0 { "" } else { "{number}" })
  corner = " {fields.join("/").trim_end_chars("/")}"
  expect text_of(Corner { position, texture, normal }) == "f{corner.repeat(3)}\n"
}

test "any corner is written in decimal" (position: u32, texture: u32, normal: u32) {
  expect_written(max(position, 1), texture, normal)
}

test "a corner with numbers of every size is written in decimal" {
  number = u32(each(Int(10).pow(each(1..10)) - each(0, 1), u32.max_value()))
  expect_written(number, each(0, number), each(0, number))
}

test "each half of eight digits is exact" {
  for half in u32(0)..10_000 {
    expect (eight_digits(half * 10_001) | zeros).le_bytes() == half.zero_pad(4).repeat(2).bytes
  }
}
