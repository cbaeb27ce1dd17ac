fn expect_row(rows: Rows, ids: [Id], is_loop: Bool, places: [Place]) {
  for position, id in ids {
    place = places[id]
    expect place.is_in_row() and place.position() == position and place.is_loop() == is_loop
    expect rows.ids(place) == ids and rows.id_at(place, position) == id
  }
}

test "rows of every length keep their own keys, and reuse their blocks" {
  var rows = Rows.new(), places = List.filled(1024, unlinked), sizes = Set<Int>()
  lists = List.filled_by(max_length, at => List.filled_by(at + 1, i => Id(at * max_length + i)))
  for _ in 0..3 {
    for ids in lists { rows.add(ids, is_loop: ids.size % 2 == 1, edit places) }
    for ids in lists { expect_row(rows, ids, is_loop: ids.size % 2 == 1, places) }
    for ids in lists { rows.discard(places[ids[0]]) }
    sizes.add(rows.cells.size)
  }

  expect sizes.size == 1
}

test "rows and unlinked keys join" {
  length = each(2..=max_length)
  front_length = each(1..length)
  ids = List.filled_by(length, i => Id(length - i))
  var rows = Rows.new(), places = List.filled(length + 1, unlinked)
  for part in [ids[..front_length], ids[front_length..]] {
    if part.size > 1 { rows.add(part, is_loop: false, edit places) }
  }

  expect rows.try_join(ids[front_length - 1], ids[front_length], edit places)
  expect_row(rows, ids, is_loop: false, places)
}

test "rows don't join in the middle, into a loop, or into more than fits" {
  var rows = Rows.new(), places = List.filled(37, unlinked)
  rows.add([0, 1, 2], is_loop: false, edit places)
  rows.add([3, 4], is_loop: true, edit places)
  rows.add(List.filled_by(31, i => Id(5 + i)), is_loop: false, edit places)
  for (from, to) in [(1, 36), (36, 1), (2, 0), (4, 36), (36, 3), (2, 5)] {
    expect not rows.try_join(Id(from), Id(to), edit places)
  }

  expect_row(rows, [0, 1, 2], is_loop: false, places)
}
