// What it means for the rows to be well formed, and why no two of them ever share a cell.

part of rows

const first_free = 1

spec fn kind_for(length: Int, is_loop: Bool) -> Int {
  if length > 16 { return 5 }
  if length > 8 { return 4 }
  if length > 4 { return 3 }
  if length > 2 { return 2 }
  Int(length > 1 or is_loop)
}

spec fn block_size(kind: Int) -> Int {
  match kind {
    1 => 2
    2 => 4
    3 => 8
    4 => 16
    else => 32
  }
}

spec fn is_aligned(start: Int, kind: Int) -> Bool {
  opaque

  match kind {
    1 => start % 2 == 0
    2 => start % 4 == 0
    3 => start % 8 == 0
    4 => start % 16 == 0
    else => start % 32 == 0
  }
}

spec fn Rows.kind_at(self, start: Int) -> Int { @line_kinds.get(start / max_length) else 0 }

spec fn Rows.is_block(self, start: Int, kind: Int) -> Bool {
  1 <= kind < kinds
    and max_length <= start
    and start + block_size(kind) <= @cells.size
    and @kind_at(start) == kind
    and is_aligned(start, kind)
}

spec fn Rows.is_taken(self, start: Int, kind: Int) -> Bool {
  @is_block(start, kind) and @previous_free.get(start) == 0
}

spec fn Rows.next_free(self, start: Int) -> Int {
  require 0 <= start and start + 1 < @cells.size

  Int(@cells[start]) + Int(@cells[start + 1]) * (1 << 32)
}

// Whether a free list ends here, or goes on to a block that comes after `previous`.
spec fn Rows.goes_on_to(self, next: Int, kind: Int, previous: Int) -> Bool {
  next == 0 or (@is_block(next, kind) and @previous_free.get(next) == previous)
}

spec fn Rows.with_previous_free(self, start: Int, previous: Int) -> [Int] {
  if 0 < start < @previous_free.size {
    @previous_free.with_item_at(start, previous)
  } else {
    @previous_free
  }
}

// Whether a cell, if `previous_free` says that it's free, starts a block that names the next in its
// list.
spec fn Rows.is_listed(self, start: Int) -> Bool {
  opaque

  kind = @kind_at(start)
  @previous_free.get(start) == 0
    or (@is_block(start, kind) and @goes_on_to(@next_free(start), kind, start))
}

pub spec fn Rows.is_sound(self) -> Bool {
  opaque

  max_length <= @cells.size <= max_cells
    and @cells.size == max_length * @line_kinds.size
    and @previous_free.size == @cells.size
    and (every kind in 1..kinds { @goes_on_to(@free[kind], kind, first_free) })
    and every start in 0..@cells.size { @is_listed(start) }
}

// Whether the row that has this place has a block of its own.
pub spec fn Rows.has(self, row: Place) -> Bool {
  row.is_in_row()
    and 1 <= row.length() <= max_length
    and @is_taken(row.start(), kind_for(row.length(), row.is_loop()))
}

pub spec fn Rows.keys(self, row: Place) -> [Id] {
  end = row.start() + row.length()
  if end <= @cells.size { @cells[row.start()..end] } else { [] }
}

// Whether this is the first place of a row that has these keys, and each of them has its place
// there.
pub spec fn Rows.lists(self, row: Place, ids: [Id], places: [Place]) -> Bool {
  @has(row)
    and row.position() == 0
    and @keys(row) == ids
    and every at in 0..row.length() { places.get(ids[at]) == row.at(u8(at)) }
}

// The keys of this key's row.
pub spec fn Rows.members(self, places: [Place], id: Id) -> [Id] {
  place = places.get(id) else return []
  if place == unlinked { [id] } else { @keys(place) }
}

// Whether a key is where its place says, if that's in a row.
pub spec fn Rows.knows(self, places: [Place], id: Id) -> Bool {
  places.get(id) is some(place)
    and (not place.is_in_row()
      or place == unlinked
      or (@lists(place.at(0), @keys(place), places) and @keys(place).get(place.position()) == id))
}

pub spec fn Rows.keeps_row(self, was: Rows, row: Place) -> Bool {
  @has(row) and @keys(row) == was.keys(row)
}

// Whether every row but these two is as it was.
pub spec fn Rows.keeps_rows(self, was: Rows, a: Place, b: Place) -> Bool {
  every row: Place {
    if was.has(row) and row.start() != a.start() and row.start() != b.start() {
      @keeps_row(was, row)
    }
  }
}

spec fn Rows.keeps_blocks(self, was: Rows, start: Int) -> Bool {
  @cells.size == was.cells.size
    and (every other, previous in was.previous_free {
      previous != 0 or other == start or @previous_free.get(other) == 0
    })
    and every row: Place {
      if was.has(row) and row.start() != start { @keeps_row(was, row) }
    }
}

pub spec fn Change.fits(self, length: Int) -> Bool {
  match self {
    :reversal(low, high, _) => 0 <= low <= high <= length
    :rotation(low, middle, high) => 0 <= low <= middle <= high <= length
  }
}

pub spec fn Change.applied(self, ids: [Id]) -> [Id] {
  if not @fits(ids.size) { return ids }
  match self {
    :reversal(low, high, is_flipped) => {
      changed = ids[..low] + ids[low..high].reversed() + ids[high..]
      if is_flipped { changed.reversed() } else { changed }
    }
    :rotation(low, middle, high) => ids[..low] + ids[middle..high] + ids[low..middle] + ids[high..]
  }
}

pub proof fn is_a_rearrangement(ids: [Id], change: Change) {
  spec changed = change.applied(ids)

  require are_distinct(ids)

  claim changed.size == ids.size and are_distinct(changed)
  claim every id: Id { changed.has(id) == ids.has(id) }
}

proof fn blocks_are_apart(rows: Rows, a: Int, a_kind: Int, b: Int, b_kind: Int) {
  require rows.is_block(a, a_kind) and rows.is_block(b, b_kind)
  claim a == b or a + block_size(a_kind) <= b or b + block_size(b_kind) <= a
}

spec fn Rows.only_wrote(self, was: Rows, start: Int, size: Int) -> Bool {
  @line_kinds == was.line_kinds
    and @cells.size == was.cells.size
    and every at, cell in @cells { start <= at < start + size or cell == was.cells[at] }
}

proof fn only_row_is_written(was: Rows, now: Rows, row: Place) {
  require was.is_sound() and was.has(row) and now.only_wrote(was, row.start(), row.length())
  require now.previous_free == was.previous_free and now.free == was.free
  claim now.is_sound() and now.keeps_rows(was, row, row)

  kind = kind_for(row.length(), row.is_loop())
  prove every other in 0..now.cells.size { now.is_listed(other) } by {
    if was.previous_free[other] != 0 {
      blocks_are_apart(was, row.start(), kind, other, was.kind_at(other))
    }
  }
}

// The rows of two keys are the same, or have no block or key in common.
proof fn rows_are_apart(rows: Rows, places: [Place], a: Id, b: Id) {
  spec a_keys = rows.members(places, a)
  spec b_keys = rows.members(places, b)

  require rows.knows(places, a) and rows.knows(places, b) and a != b
  require places[a].is_in_row() and places[b].is_in_row() and places[b].position() == 0
  require places[a].at(0) != places[b] or places[b] == unlinked

  claim places[a].start() != places[b].start() or places[a] == unlinked
  claim are_distinct(a_keys) and are_distinct(b_keys)
  claim a_keys.size == places[a].length() and b_keys.size == places[b].length()
  claim every id in a_keys + b_keys { id < places.size }
  claim every id in a_keys { not b_keys.has(id) }
}
