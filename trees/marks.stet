// Marks are numbers that a tree keeps for its keys, like the mileposts along a road.
//
// A key's mark is stored in the frame of its leaf, and each node's frame says how to convert from
// it to its parent's. So changing a root's frame changes every mark in its tree at once. Marks may
// start anywhere and wrap around, since only their differences matter.

import ./places { Id }

// A frame may count in the other direction, whichever way its node is read.
pub data Frame { origin: Int = 0, is_negated: Bool = false }

// Converts a mark that's in this frame.
pub fn Frame.convert(self, mark: Int) -> Int {
  if @is_negated { @origin -% mark } else { @origin +% mark }
}

// The frame that converts by `inner`, and then by this one.
pub fn Frame.after(self, inner: Frame) -> Frame {
  Frame { origin: @convert(inner.origin), is_negated: @is_negated != inner.is_negated }
}

pub fn Frame.inverse(self) -> Frame {
  Frame { origin: if @is_negated { @origin } else { 0 -% @origin }, is_negated: @is_negated }
}

// A number for each key. It's 0 until it's set, and takes no room until then.
pub type Numbers { set: List<Int> = [] }

pub fn Numbers.new() -> Numbers {
  claim every id: Id { result.of(id) == 0 }

  Numbers {}
}

pub fn Numbers.of(self, id: Id) -> Int { @set.get(id) else 0 }

pub fn Numbers.put(edit self, id: Id, number: Int) {
  claim never panics
  claim every other: Id {
    @of(other) == if other == id { number } else { (old self).of(other) }
  }

  @set.grow_to(Int(id) + 1, 0)
  @set[id] = number
}

pub type Marks {
  // Until this is true, there's nothing to keep up to date.
  pub readonly are_used: Bool = false,
  frames: List<Frame> = [],
  stored: Numbers = Numbers {},
}

pub fn Marks.new() -> Marks { Marks {} }

// Gives every key the mark 0.
pub fn Marks.start(edit self) {
  claim @are_used
    and (every node: Int { @frame(node) == Frame {} })
    and every id: Id { @in_leaf(id) == 0 }

  self = Marks { are_used: true }
}

pub fn Marks.frame(self, node: Int) -> Frame { @frames.get(node) else Frame {} }

// A key's mark, in its leaf's frame.
pub fn Marks.in_leaf(self, id: Id) -> Int { @stored.of(id) }

pub fn Marks.store(edit self, id: Id, mark: Int) {
  spec was = old self
  claim never panics
  claim @has_frames_of(was)
  claim every other: Id {
    @in_leaf(other) == if other == id { mark } else { was.in_leaf(other) }
  }

  @stored.put(id, mark)
}

// Converts all the marks below a node.
pub fn Marks.reframe(edit self, node: Int, change: Frame) {
  spec was = old self
  proved require 0 <= node < 1 << 31
  claim never panics
  claim @has_leaves_of(was)
  claim every other: Int {
    @frame(other) == if other == node { change.after(was.frame(node)) } else { was.frame(other) }
  }

  @frames.grow_to(node + 1, Frame {})
  @frames[node] = change.after(@frames[node])
}

// The frame that converts from one root's frame to another's.
pub fn Marks.crossing(self, from: Int, to: Int) -> Frame {
  @frame(to).inverse().after(@frame(from))
}

pub spec fn Marks.has_frames_of(self, was: Marks) -> Bool {
  @are_used == was.are_used and @frames == was.frames
}

pub spec fn Marks.has_leaves_of(self, was: Marks) -> Bool {
  @are_used == was.are_used and identical(@stored, was.stored)
}

pub proof fn converts_in_turn(outer: Frame, inner: Frame, mark: Int) {
  require Int.min_value() <= mark <= Int.max_value()
  claim outer.after(inner).convert(mark) == outer.convert(inner.convert(mark))
}

pub proof fn composes_in_turn(a: Frame, b: Frame, c: Frame) {
  claim a.after(b).after(c) == a.after(b.after(c))
}

pub proof fn inverse_cancels(frame: Frame, other: Frame, mark: Int) {
  require Int.min_value() <= mark <= Int.max_value()
  claim frame.after(frame.inverse().after(other)) == other
  claim frame.convert(frame.inverse().convert(mark)) == mark
}
