// Short chains. Each is a tree of a single leaf, which is stored as a plain row of ids with no node
// above it. Its keys' places say all that a node would, which saves a fetch from memory.

part proofs/rows_rules

import ../limits { out_of_room }
import ./places { Id, Place, are_distinct, is_its_parts, only_moved, unlinked }

// This many ids fill a line of the table, which is two cache lines.
pub const max_length = 32

// A row has a block of 2, 4, 8, 16 or 32 cells, which are the kinds 1 to 5. A key that has no links
// has no block, which is kind 0.
const kinds = 6

// A place has 46 bits for its row's start.
const max_cells = 1 << 46

pub type Rows {
  // The first line holds nothing, so no block starts at 0.
  cells: List<Id>,
  // The first free block of each kind, or 0. Its first two cells hold where the next one is.
  free: [Int; kinds],
  // The kind of each line's blocks.
  line_kinds: ProofOnly<List<Int>>,
  // At a free block's first cell, this has the block before it in its list, or `first_free`. At any
  // other cell it has 0.
  previous_free: ProofOnly<List<Int>>,
}

// A new order for a row.
pub type Change =
  // The stretch between two positions is reversed, and then the whole row too if that's true.
  | reversal(Int, Int, Bool)
  // The stretches between three positions change places.
  | rotation(Int, Int, Int)

inline fn Change.apply(self, edit ids: [Id]) {
  proved require @fits(ids.size)
  claim ids == @applied(old ids)

  match self {
    :reversal(low, high, is_flipped) => {
      ids[low..high].reverse()
      if is_flipped { ids.reverse() }
    }
    :rotation(low, middle, high) => ids[low..high].rotate_left(middle - low)
  }
}

pub fn Rows.new() -> Rows {
  claim result.is_sound()

  Rows {
    cells: List.filled(max_length, Id(0)),
    free: [0; kinds],
    line_kinds: proof_only([0]),
    previous_free: proof_only(range_list(0, max_length).map(_ => 0)),
  }
}

// A loop of one has a link, so it needs a block.
fn kind_of(row: Place) -> Int {
  claim if 1 <= row.length() <= max_length { result == kind_for(row.length(), row.is_loop()) }

  ((row.length() - 1) | Int(row.is_loop())).bit_width()
}

// The ids in the row that has this place. It mustn't be the place of a key that has no links.
pub fn Rows.ids(self, row: Place) -> [Id] {
  proved require @is_sound() and @has(row)
  claim never panics
  claim result == @keys(row)

  @cells[row.start()..row.start() + row.length()]
}

pub fn Rows.id_at(self, row: Place, position: Int) -> Id {
  proved require @is_sound() and @has(row) and 0 <= position < row.length()
  claim never panics
  claim result == @keys(row)[position]

  @cells[row.start() + position]
}

pub fn Rows.prefetch(self, row: Place) { @cells.prefetch(row.start()) }

// Gives the key at this place another id.
pub fn Rows.rename(edit self, place: Place, id: Id) {
  spec was = old self
  spec row = place.at(0)
  proved require @is_sound() and @has(row) and place.position() < place.length()
  claim never panics
  claim @is_sound() and @keeps_rows(was, row, row) and @has(row)
  claim @keys(row) == was.keys(row).with_item_at(place.position(), id)

  @cells[place.start() + place.position()] = id
  proof only_row_is_written(was, self, row)
}

// Makes a row of these keys, which have at least one link among them.
pub inline fn Rows.add(edit self, ids: [Id], is_loop: Bool, edit places: [Place]) {
  require 1 <= ids.size <= max_length
  spec was = old self
  proved require @is_sound() and (ids.size > 1 or is_loop)
  proved require are_distinct(ids) and every id in ids { id < places.size }
  claim never panics except [out_of_room]
  claim @is_sound() and @keeps_rows(was, unlinked, unlinked)
  claim @lists(places[ids[0]], ids, places) and places[ids[0]].is_loop() == is_loop
  claim only_moved(old places, places, ids)

  start = @take_block(kind_of(Place.in_row(0, ids.size, is_loop)))
  row = Place.in_row(start, ids.size, is_loop)
  spec taken = self
  edit cells = @cells[start..start + ids.size]
  for position, id in ids {
    invariant every at in 0..position { cells[at] == ids[at] and places[ids[at]] == row.at(u8(at)) }

    cells[position] = id
    places[id] = row.at(u8(position))
  }

  proof only_row_is_written(taken, self, row)
  proof is_its_parts(row, row.at(0))
}

// Puts a row's keys in another order.
pub inline fn Rows.rearrange(edit self, row: Place, change: Change, edit places: [Place]) {
  spec was = old self
  spec keys = change.applied(was.keys(row))
  proved require @is_sound() and @lists(row, was.keys(row), places) and change.fits(row.length())
  claim never panics
  claim @is_sound() and @keeps_rows(was, row, row)
  claim @lists(row, keys, places) and only_moved(old places, places, keys)

  proof is_a_rearrangement(was.keys(row), change)
  edit ids = @cells[row.start()..row.start() + row.length()]
  change.apply(edit ids)
  for position, id in ids {
    invariant every at in 0..position { places[keys[at]] == row.at(u8(at)) }
    invariant only_moved(old places, places, keys)

    places[id] = row.at(u8(position))
  }

  proof only_row_is_written(was, self, row)
}

// Frees a row's block. Its keys still need new places.
pub inline fn Rows.discard(edit self, row: Place) {
  spec was = old self
  proved require @is_sound() and @has(row)
  claim never panics
  claim @is_sound() and @keeps_rows(was, row, row) and not @has(row)

  @free_block(kind_of(row), row.start())
}

// Links two different keys, if they're the ends of two open rows that fit in one.
pub inline fn Rows.try_join(edit self, from: Id, to: Id, edit places: [Place]) -> Bool {
  spec was = old self
  spec front_keys = was.members(old places, from)
  spec back_keys = was.members(old places, to)
  proved require @is_sound() and from != to and @knows(places, from) and @knows(places, to)
  claim never panics except [out_of_room]
  claim if (old places)[from] == unlinked and (old places)[to] == unlinked { result }
  claim result or (identical(self, was) and places == old places)
  claim if result {
    (front, back) = ((old places)[from], (old places)[to])
    front.ends_open_row() and back.starts_open_row() and (front.at(0) != back or back == unlinked)
  }

  claim if result {
    @is_sound() and @keeps_rows(was, (old places)[from], (old places)[to])
  }

  claim if result {
    @lists(places[from].at(0), front_keys + back_keys, places)
      and not places[from].is_loop()
      and only_moved(old places, places, front_keys + back_keys)
  }

  (front, back) = (places[from], places[to])
  if not front.ends_open_row() or not back.starts_open_row() { return false }
  length = front.length() + back.length()
  if length > max_length or (front.at(0) == back) & (back != unlinked) { return false }

  kind = (length - 1).bit_width()
  prove kind == kind_for(length, false)
  proof rows_are_apart(was, places, from, to)
  start = if kind == kind_of(front) { front.start() } else { @take_block(kind) }
  row = Place.in_row(start, length, is_loop: false)
  prove @has(row) and @keeps_rows(was, unlinked, unlinked) and start != back.start()
  prove front == unlinked or (@has(front) and @keys(front) == front_keys)
  @move_keys(from, front, row, offset: 0, edit places)
  prove back == unlinked or (@has(back) and @keys(back) == back_keys)
  prove @keeps_rows(was, front, back)
  spec halfway = places
  @move_keys(to, back, row, offset: front.length(), edit places)
  proof {
    keys = front_keys + back_keys
    prove @keys(row) == keys
    prove every at, id in keys { places.get(id) == row.at(u8(at)) } by {
      if at < front_keys.size {
        prove not back_keys.has(id) and halfway[id] == row.at(u8(at))
      } else {
        prove id == back_keys[at - front_keys.size]
      }
    }

    prove places[from] == row.at(u8(front.position()))
    is_its_parts(places[from].at(0), row)
  }

  true
}

// Moves every key of the row that has `id` at `place` into another row, from `offset` on.
inline fn Rows.move_keys(
  edit self,
  id: Id,
  place: Place,
  row: Place,
  offset: Int,
  edit places: [Place],
) {
  spec was = old self
  spec keys = if place == unlinked { [id][..] } else { was.keys(place) }
  proved require @is_sound()
    and @has(row)
    and 0 <= offset
    and offset + place.length() <= row.length()
  proved require place == unlinked
    or (@has(place) and (place.start() != row.start() or offset == 0))
  proved require are_distinct(keys) and every key in keys { key < places.size }
  claim never panics
  claim @is_sound() and @has(row) and @keeps_rows(was, row, place)
  claim @keys(row)[..offset + keys.size] == was.keys(row)[..offset] + keys
  claim every at, key in keys { places.get(key) == row.at(u8(offset + at)) }
  claim only_moved(old places, places, keys)

  if place == unlinked {
    @cells[row.start() + offset] = id
    places[id] = row.at(u8(offset))
    return
  }

  proof blocks_are_apart(was, row.start(), kind_of(row), place.start(), kind_of(place))
  for position in 0..place.length() {
    invariant @cells.size == was.cells.size and every at, cell in @cells {
      index = at - row.start() - offset
      cell == if 0 <= index < position { keys[index] } else { was.cells[at] }
    }

    invariant every at in 0..position { places[keys[at]] == row.at(u8(offset + at)) }

    member = @cells[place.start() + position]
    prove member == keys[position]
    @cells[row.start() + offset + position] = member
    places[member] = row.at(u8(offset + position))
  }

  proof only_row_is_written(was, self, row)
  if place.start() != row.start() { @discard(place) }
}

inline fn Rows.take_block(edit self, kind: Int) -> Int {
  spec was = old self
  proved require @is_sound() and 1 <= kind < kinds
  claim never panics except [out_of_room]
  claim before out_of_room() { was.free[kind] == 0 and was.cells.size >= 1 << 46 }
  claim @is_sound() and @keeps_rows(was, unlinked, unlinked) and @is_taken(result, kind)
  claim every row: Place {
    if was.has(row) { row.start() != result }
  }

  if @free[kind] == 0 { @add_line(kind) }
  spec stocked = self
  start = @free[kind]
  prove @is_block(start, kind) and @is_listed(start)
  @free[kind] = Int(@cells[start]) | (Int(@cells[start + 1]) << 32)
  prove @free[kind] == stocked.next_free(start)
  @previous_free = proof_only(@with_previous_free(@free[kind], first_free).with_item_at(start, 0))
  prove every other in 0..@cells.size { @is_listed(other) } by { prove stocked.is_listed(other) }
  start
}

inline fn Rows.free_block(edit self, kind: Int, start: Int) {
  spec was = old self
  proved require @is_sound() and @is_taken(start, kind)
  claim never panics
  claim @is_sound() and @keeps_blocks(was, start) and @free[kind] == start

  @cells[start] = u32.wrap(@free[kind])
  @cells[start + 1] = u32(@free[kind] >> 32)
  @previous_free =
    proof_only(@with_previous_free(@free[kind], start).with_item_at(start, first_free))
  @free[kind] = start
  proof {
    prove every other in 0..@cells.size { @is_listed(other) } by {
      if was.previous_free[other] != 0 {
        blocks_are_apart(was, start, kind, other, was.kind_at(other))
      }
    }
  }
}

// Adds a line of free blocks.
fn Rows.add_line(edit self, kind: Int) {
  spec was = old self
  proved require @is_sound() and 1 <= kind < kinds
  claim never panics except [out_of_room]
  claim @is_sound() and @keeps_rows(was, unlinked, unlinked) and @free[kind] != 0

  line = @cells.size
  if line == max_cells { out_of_room() }
  @cells.grow_by(max_length, 0)
  @line_kinds = proof_only(@line_kinds + [kind])
  @previous_free = proof_only(@previous_free + range_list(0, max_length).map(_ => 0))

  for block in reverse 0..(max_length >> kind) {
    invariant every start in line..line + (block << kind) { @previous_free[start] == 0 }

    @free_block(kind, line + (block << kind))
  }
}
