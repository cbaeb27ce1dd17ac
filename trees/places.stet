// Where each key is kept, packed into eight bytes, since every call starts by fetching one of these
// from a large table.

// Keys are numbered from 0, with no gaps.
pub type Id = u32

// The bits of a place in a leaf are its leaf's number, and then its coordinate there.
pub type Place { bits: u64 }

const leaf_bit: u64 = 1 << 63

pub fn Place.in_leaf(leaf: Int, coordinate: u32) -> Place {
  Place { bits: leaf_bit | (u64(leaf) << 32) | u64(coordinate) }
}

pub fn Place.leaf(self) -> Int { Int((@bits & ~leaf_bit) >> 32) }

pub fn Place.coordinate(self) -> u32 { u32.wrap(@bits) }
