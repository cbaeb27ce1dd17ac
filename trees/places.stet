// Where each key is kept, packed into eight bytes, since every call starts by fetching one of these
// from a large table.

// Keys are numbered from 0, with no gaps.
pub type Id = u32

// From the highest bits down, a place in a leaf has `leaf_bit`, the leaf's view, and the key's
// coordinate there. A place in a row has the row's first cell, `loop_bit`, and then a byte each for
// the row's length and the key's position.
pub type Place { bits: u64 }

const leaf_bit: u64 = 1 << 63
const loop_bit: u64 = 1 << 16

// A key that has no links is in a row of one, which has no cells of its own.
pub const unlinked = Place.in_row(start: 0, length: 1, is_loop: false)

pub fn Place.is_in_row(self) -> Bool { @bits & leaf_bit == 0 }

pub fn Place.in_leaf(leaf: u32, coordinate: u32) -> Place {
  claim not result.is_in_row() and result.coordinate() == coordinate
  claim if leaf < 1 << 31 { result.leaf() == leaf }

  Place { bits: leaf_bit | (u64(leaf) << 32) | u64(coordinate) }
}

pub fn Place.leaf(self) -> u32 { u32((@bits & ~leaf_bit) >> 32) }

pub fn Place.coordinate(self) -> u32 { u32.wrap(@bits) }

// The place of a row's first key.
pub fn Place.in_row(start: Int, length: Int, is_loop: Bool) -> Place {
  require 0 <= start < 1 << 46, 0 <= length < 1 << 8
  claim result.is_in_row() and result.start() == start and result.length() == length
  claim result.is_loop() == is_loop and result.position() == 0

  Place { bits: (u64(start) << 17) | (u64(is_loop) * loop_bit) | (u64(length) << 8) }
}

// The place of another key in the same row.
pub fn Place.at(self, position: u8) -> Place {
  claim result.is_in_row() == @is_in_row() and result.start() == @start()
  claim result.length() == @length() and result.is_loop() == @is_loop()
  claim result.position() == position

  Place { bits: (@bits & ~0xff) | u64(position) }
}

pub fn Place.start(self) -> Int { Int(@bits >> 17) }

pub fn Place.is_loop(self) -> Bool { @bits & loop_bit != 0 }

pub fn Place.length(self) -> Int { u8.wrap(@bits >> 8) }

pub fn Place.position(self) -> Int { u8.wrap(@bits) }

pub fn Place.starts_open_row(self) -> Bool {
  claim result == (@is_in_row() and not @is_loop() and @position() == 0)

  @bits & (leaf_bit | loop_bit | 0xff) == 0
}

pub fn Place.ends_open_row(self) -> Bool {
  claim result == (@is_in_row() and not @is_loop() and @position() + 1 == @length())

  @bits & (leaf_bit | loop_bit) == 0 and @position() + 1 == @length()
}

// A place in a row has no bits but those of its four parts.
pub proof fn is_its_parts(a: Place, b: Place) {
  require a.is_in_row() and b.is_in_row() and a.start() == b.start() and a.length() == b.length()
  require a.is_loop() == b.is_loop() and a.position() == b.position()
  claim a == b
}

pub spec fn are_distinct(ids: [Id]) -> Bool {
  every later in 0..ids.size {
    every earlier in 0..later { ids[earlier] != ids[later] }
  }
}

pub spec fn renamed(ids: [Id], from: Id, to: Id) -> [Id] {
  ids.map(id => if id == from { to } else { id })
}

// Whether only these keys may have new places.
pub spec fn only_moved(before: [Place], after: [Place], ids: [Id]) -> Bool {
  after.size == before.size and every id, place in after {
    place == before[id] or any moved in ids { moved == id }
  }
}
