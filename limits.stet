// The package's limits. The panics are public so that a caller's `claim never panics` can make an
// exception of them.

pub module

// The most keys that can have links at once. This is also a Map's limit, and a tree's, whose
// coordinates have 32 bits.
pub const max_keys = (1 << 32) - 1

// The most that all of a container's links can weigh together.
pub const max_total_weight = 1_000_000_000_000_000_000

pub fn too_many_keys() -> never { panic("at most 2^32 - 1 keys can have links") }

// A place can name 2^30 nodes or 2^46 cells. Even 2^32 keys need fewer, but that isn't proved.
pub fn out_of_room() -> never { panic("the tables have outgrown what a place can name") }
