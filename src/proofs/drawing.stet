part of drawing

spec fn Listed.is_well_formed(self) -> Bool {
  uses_in_order(@batch.uses, @positions.size)
    and uses_in_order(@batch.uses, @textures.size)
    and uses_in_order(@batch.uses, @normals.size)
}

spec fn corner_for(key: u64, parts: [Part]) -> Corner? {
  numbered_corner(try parts.get(Int(key >> 32)), u32.wrap(key))
}

spec fn is_key(key: u64, turn: Turn, k: Int, parts: [Part]) -> Bool {
  key >> 32 == turn.part and corner_for(key, parts) == corner_of(turn, k, parts)
}

// Whether these are the keys of the first corners that are drawn.
spec fn are_keys(keys: [u64], drawn: [Turn], parts: [Part]) -> Bool {
  keys.size <= 3 * drawn.size
    and every at, key in keys { is_key(key, drawn[at / 3], at % 3, parts) }
}

// Whether the first uses lead to the wanted keys, among the first `count`.
spec fn has_listed(uses: [u16], keys: [u64], count: Int, wanted: [u64]) -> Bool {
  opaque
  wanted.size <= uses.size
    and count <= keys.size
    and uses_in_order(uses[..wanted.size], count)
    and every at, key in wanted { uses[at] < count and keys[uses[at]] == key }
}

// A slot is empty if its key is 0, which no corner has.
spec fn are_recent(recent_keys: [u64], numbers: [u16], keys: [u64], count: Int) -> Bool {
  numbers.size == recent_keys.size and every slot, key in recent_keys {
    key == 0 or (numbers[slot] < count and keys.get(numbers[slot]) == key)
  }
}

proof fn key_has_both(part: u32, corner: u32) {
  spec key = u64(part) << 32 | u64(corner)
  claim key >> 32 == part and u32.wrap(key) == corner by bits
}

proof fn one_more_use(uses: [u16], keys: [u64], count: Int, wanted: [u64], key: u64, number: u16) {
  require has_listed(uses, keys, count, wanted), wanted.size < uses.size, 0 <= count < keys.size
  require number == count or (number < count and keys[number] == key)
  claim has_listed(
    uses.with_item_at(wanted.size, number),
    keys.with_item_at(count, key),
    max(count, number + 1),
    wanted + [key],
  )
}

proof fn turns_add_up(stretches: [Stretch]) {
  require every stretch in stretches { stretch.start <= stretch.end }
  claim turns_in(stretches).size == stretches.sum(stretch => stretch.size())
}
