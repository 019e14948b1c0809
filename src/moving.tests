import random

type Width = Int where 8 <= it <= 32
type Bits = Int where 0 <= it <= 8

test "each row goes to its place" (size: u8, width: Width, bits: Bits, seed: u64) {
  var places = List.filled_by(size, i => u32(i + 1)), rng = random.new(seed)
  rng.shuffle(edit places)
  var rows = List.filled_by(size * width, _ => u8(rng.below(256)))
  var expected = List.filled(size, List<u8>())
  for at, place in places { expected[place - 1] = copy rows.chunk(at, width) }

  move_in_place(edit rows, width, edit places, bits)
  expect rows == expected.flatten()
}
