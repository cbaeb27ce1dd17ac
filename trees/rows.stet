// Short chains. Each is a tree of a single leaf, which is stored as a plain row of ids with no node
// above it. Its keys' places say all that a node would, which saves a fetch from memory.

import ./places { Id, Place }

// This many ids fill a cache line.
pub const max_length = 16

// A row has a block of 2, 4, 8 or 16 cells. These are the kinds 1 to 4, and kind 0 is for a key
// that has no links. Blocks of that kind all start at 0, where the first line holds nothing.
const kinds = 5

pub type Rows {
  cells: List<Id>,
  // The first free block of each kind, or 0. Its first two cells hold where the next one is.
  free: [Int; kinds],
}

pub fn Rows.new() -> Rows {
  Rows { cells: List.filled(2 * max_length, Id(0)), free: [0; kinds] }
}

// A loop of one has a link, so it needs a block.
fn kind_of(row: Place) -> Int { ((row.length() - 1) | Int(row.is_loop())).bit_width() }

// The ids in the row that has this place. It mustn't be the place of a key that has no links.
pub fn Rows.ids(self, row: Place) -> [Id] { @cells[row.start()..row.start() + row.length()] }

pub fn Rows.id_at(self, row: Place, position: Int) -> Id { @cells[row.start() + position] }

// Gives the key at this place another id.
pub fn Rows.rename(edit self, place: Place, id: Id) {
  @cells[place.start() + place.position()] = id
}

// Makes a row of these keys, which have at least one link among them.
pub inline fn Rows.add(edit self, ids: [Id], is_loop: Bool, edit places: [Place]) {
  require 1 <= ids.size <= max_length

  start = @take_block(kind_of(Place.in_row(0, ids.size, is_loop)))
  row = Place.in_row(start, ids.size, is_loop)
  edit cells = @cells[start..start + ids.size]
  for position, id in ids {
    cells[position] = id
    places[id] = row.at(u8(position))
  }
}

// Puts a row's keys in another order.
pub inline fn Rows.rearrange(edit self, row: Place, edit places: [Place], change: fn(edit [Id])) {
  edit ids = @cells[row.start()..row.start() + row.length()]
  change(edit ids)
  for position, id in ids { places[id] = row.at(u8(position)) }
}

// Frees a row's block. Its keys still need new places.
pub inline fn Rows.discard(edit self, row: Place) { @free_block(kind_of(row), row.start()) }

// Makes one row of two open ones that fit in one, by a link between these two ends.
pub inline fn Rows.join(edit self, from: Id, to: Id, edit places: [Place]) {
  (front, back) = (places[from], places[to])

  // Copying a whole line is quicker than copying just enough. A key that has no links has no cell,
  // so the two ends are written by themselves.
  var ids = [Id(0); 2 * max_length]
  ids[..max_length].copy_from(@line_from(front))
  ids[front.length()..front.length() + max_length].copy_from(@line_from(back))
  ids[front.length() - 1] = from
  ids[front.length()] = to
  @discard(back)
  @discard(front)
  @add(ids[..front.length() + back.length()], is_loop: false, edit places)
}

fn Rows.line_from(self, row: Place) -> [Id] { @cells[row.start()..row.start() + max_length] }

inline fn Rows.take_block(edit self, kind: Int) -> Int {
  if @free[kind] == 0 { @add_line(kind) }
  start = @free[kind]
  @free[kind] = Int(@cells[start]) | (Int(@cells[start + 1]) << 32)
  start
}

inline fn Rows.free_block(edit self, kind: Int, start: Int) {
  @cells[start] = u32.wrap(@free[kind])
  @cells[start + 1] = u32(@free[kind] >> 32)
  @free[kind] = start
}

// Divides a line into free blocks. The last line is always spare, so that `line_from` stays in
// range.
fn Rows.add_line(edit self, kind: Int) {
  line = @cells.size - max_length
  @cells.grow_by(max_length, 0)
  for block in reverse 0..(max_length >> kind) { @free_block(kind, line + (block << kind)) }
}

pub spec fn Rows.is_valid(self) -> Bool {
  @cells.size >= 2 * max_length
    and @cells.size % max_length == 0
    and every kind in 1..kinds { @free[kind] == 0 or @is_block(@free[kind], kind) }
}

spec fn Rows.is_block(self, start: Int, kind: Int) -> Bool {
  1 <= kind < kinds and max_length <= start < @cells.size - max_length and start % (1 << kind) == 0
}

// Whether this key is at this place, in a row whose other keys agree.
pub spec fn Rows.holds(self, place: Place, id: Id, places: [Place]) -> Bool {
  place.position() < place.length()
    and @is_block(place.start(), kind_of(place))
    and @id_at(place, place.position()) == id
    and every position, member in @ids(place) { places.get(member) == place.at(u8(position)) }
}
