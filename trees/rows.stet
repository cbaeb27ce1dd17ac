// Short chains. Each is a tree of a single leaf, which is stored as a plain row of ids with no node
// above it. Its keys' places say all that a node would, which saves a fetch from memory.

import ./places { Id, Place, unlinked }

// This many ids fill a line of the table, which is two cache lines.
pub const max_length = 32

// A row has a block of 2, 4, 8, 16 or 32 cells, which are the kinds 1 to 5. A key that has no links
// has no block, which is kind 0.
const kinds = 6

pub type Rows {
  // The first line holds nothing, so no block starts at 0.
  cells: List<Id>,
  // The first free block of each kind, or 0. Its first two cells hold where the next one is.
  free: [Int; kinds],
}

pub fn Rows.new() -> Rows {
  Rows { cells: List.filled(max_length, Id(0)), free: [0; kinds] }
}

// A loop of one has a link, so it needs a block.
fn kind_of(row: Place) -> Int { ((row.length() - 1) | Int(row.is_loop())).bit_width() }

// The ids in the row that has this place. It mustn't be the place of a key that has no links.
pub fn Rows.ids(self, row: Place) -> [Id] { @cells[row.start()..row.start() + row.length()] }

pub fn Rows.id_at(self, row: Place, position: Int) -> Id { @cells[row.start() + position] }

pub fn Rows.prefetch(self, row: Place) { @cells.prefetch(row.start()) }

// Gives the key at this place another id.
pub fn Rows.rename(edit self, place: Place, id: Id) {
  @cells[place.start() + place.position()] = id
}

// Makes a row of these keys, which have at least one link among them.
pub inline fn Rows.add(edit self, ids: [Id], is_loop: Bool, edit places: [Place]) {
  require 1 <= ids.size <= max_length

  start = @take_block(kind_of(Place.in_row(0, ids.size, is_loop)))
  row = Place.in_row(start, ids.size, is_loop)
  edit cells = @cells[start..start + ids.size]
  for position, id in ids {
    cells[position] = id
    places[id] = row.at(u8(position))
  }
}

// Puts a row's keys in another order.
pub inline fn Rows.rearrange(edit self, row: Place, edit places: [Place], change: fn(edit [Id])) {
  edit ids = @cells[row.start()..row.start() + row.length()]
  change(edit ids)
  for position, id in ids { places[id] = row.at(u8(position)) }
}

// Frees a row's block. Its keys still need new places.
pub inline fn Rows.discard(edit self, row: Place) { @free_block(kind_of(row), row.start()) }

// Links two different keys, if they're the ends of two open rows that fit in one.
pub inline fn Rows.try_join(edit self, from: Id, to: Id, edit places: [Place]) -> Bool {
  (front, back) = (places[from], places[to])
  if not front.ends_open_row() or not back.starts_open_row() { return false }
  length = front.length() + back.length()
  if length > max_length or (front.at(0) == back) & (back != unlinked) { return false }

  kind = (length - 1).bit_width()
  start = if kind == kind_of(front) { front.start() } else { @take_block(kind) }
  row = Place.in_row(start, length, is_loop: false)
  @move_keys(from, front, row, offset: 0, edit places)
  @move_keys(to, back, row, offset: front.length(), edit places)
  true
}

// Moves every key of the row that has `id` at `place` into another row, from `offset` on.
inline fn Rows.move_keys(
  edit self,
  id: Id,
  place: Place,
  row: Place,
  offset: Int,
  edit places: [Place],
) {
  if place == unlinked {
    @cells[row.start() + offset] = id
    places[id] = row.at(u8(offset))
    return
  }

  for position in 0..place.length() {
    member = @id_at(place, position)
    @cells[row.start() + offset + position] = member
    places[member] = row.at(u8(offset + position))
  }

  if place.start() != row.start() { @discard(place) }
}

inline fn Rows.take_block(edit self, kind: Int) -> Int {
  if @free[kind] == 0 { @add_line(kind) }
  start = @free[kind]
  @free[kind] = Int(@cells[start]) | (Int(@cells[start + 1]) << 32)
  start
}

inline fn Rows.free_block(edit self, kind: Int, start: Int) {
  @cells[start] = u32.wrap(@free[kind])
  @cells[start + 1] = u32(@free[kind] >> 32)
  @free[kind] = start
}

// Adds a line of free blocks.
fn Rows.add_line(edit self, kind: Int) {
  line = @cells.size
  @cells.grow_by(max_length, 0)
  for block in reverse 0..(max_length >> kind) { @free_block(kind, line + (block << kind)) }
}

pub spec fn Rows.is_valid(self) -> Bool {
  @cells.size >= max_length
    and @cells.size % max_length == 0
    and every kind in 1..kinds { @free[kind] == 0 or @is_block(@free[kind], kind) }
}

spec fn Rows.is_block(self, start: Int, kind: Int) -> Bool {
  1 <= kind < kinds and max_length <= start < @cells.size and start % (1 << kind) == 0
}

// Whether this key is at this place, in a row whose other keys agree.
pub spec fn Rows.holds(self, place: Place, id: Id, places: [Place]) -> Bool {
  place.position() < place.length()
    and @is_block(place.start(), kind_of(place))
    and @id_at(place, place.position()) == id
    and every position, member in @ids(place) { places.get(member) == place.at(u8(position)) }
}
