// What claims say about putting a list in another order.

// Whether the places are those from 1 up to their count, once each.
pub spec fn are_places(places: [u32]) -> Bool {
  (every place in places { 1 <= place <= places.size }) and places.all_distinct(place => Int(place))
}

// Whether each item has gone to its own place.
pub spec fn is_moved<T: Exact>(before: [T], after: [T], places: [u32]) -> Bool {
  before.size == places.size
    and after.size == places.size
    and are_places(places)
    and every i, place in places { identical(after[Int(place) - 1], before[i]) }
}

pub spec fn placed(items: [List<u8>], places: [u32]) -> List<List<u8>> {
  opaque

  claim if are_places(places) and items.size == places.size { is_moved(items, result, places) }

  range_list(0, places.size)
    .map(at => items.get(places.find_where(place => place == at + 1) else 0) else [])
}

pub proof fn no_place_is_free(places: [u32]) {
  require are_places(places)
  claim every at in 0..places.size {
    any place in places { place == at + 1 }
  }

  pigeonhole_in_range(places, place => Int(place) - 1, 0, places.size)
}

pub proof fn moving_loses_nothing<T: Exact>(before: [T], after: [T], places: [u32]) {
  require is_moved(before, after, places)
  claim is_permutation(after, before)

  order = places.map(place => Int(place) - 1)
  no_place_is_free(places)
  picks_each_once(before, after, order)
}

pub proof fn counts_of_range(size: Int) {
  claim every at in 0..size { range_list(0, size).count_of(at) == 1 }
}

pub proof fn picks_each_once<T: Exact>(picked: [T], items: [T], order: [Int]) {
  require picked.size == order.size, every at in 0..items.size { order.count_of(at) == 1 }
  require every i, at in order { 0 <= at < items.size and identical(picked[i], items[at]) }
  claim is_permutation(picked, items)

  if items.size == 0 { return }
  counts_of_range(items.size)
  prove is_permutation(order, range_list(0, items.size))
  permutation_map(order, range_list(0, items.size), at => items.get(at) else items[0])
  prove identical(picked, order.map(at => items.get(at) else items[0]))
  prove identical(items, range_list(0, items.size).map(at => items.get(at) else items[0]))
}

// A list that has nothing too often, and is long enough, has everything.
pub proof fn nothing_is_left_out<T: Exact>(some_items: [T], items: [T]) {
  require some_items.size == items.size
  require every item in some_items { some_items.count_of(item) <= items.count_of(item) }
  decreases items.size
  claim is_permutation(some_items, items)

  if items.size == 0 { return }
  last = some_items[items.size - 1]
  count_of_identical(items, last)
  if items.find_where(item => identical(item, last)) is some(at) {
    nothing_is_left_out(some_items[..items.size - 1], items.without(at))
  }
}
