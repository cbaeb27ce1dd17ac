// Links between numbered nodes. No link is stored: each chain is a sequence in a forest, and a
// node's successor is whatever comes next there.

import ./forest { Forest, Id }

pub type Links { forest: Forest }

pub fn Links.new() -> Links { Links { forest: Forest.new() } }

// Adds a node that has no links.
pub fn Links.add(edit self) -> Id { @forest.add() }

pub fn Links.is_unlinked(self, id: Id) -> Bool { @forest.is_single(id) }

// The node that many links ahead, or behind if `steps` is negative.
pub fn Links.jump(self, id: Id, steps: Int) -> Id? {
  place = @forest.locate(id)
  size = @forest.size(place.root)
  if not -place.position <= steps < size - place.position { return none }
  @forest.node_at(place.root, place.position + steps)
}

// How many links lead from one node to another, if they're in the same chain.
pub fn Links.distance(self, from: Id, to: Id) -> Int? {
  start = @forest.locate(from)
  end = @forest.locate(to)
  if start.root != end.root { return none }
  end.position - start.position
}

// How many nodes come before this one in its chain.
pub fn Links.position(self, id: Id) -> Int { @forest.locate(id).position }

pub fn Links.length(self, id: Id) -> Int { @forest.size(@forest.locate(id).root) }

pub fn Links.first(self, id: Id) -> Id { @forest.node_at(@forest.locate(id).root, 0) }

pub fn Links.last(self, id: Id) -> Id {
  root = @forest.locate(id).root
  @forest.node_at(root, @forest.size(root) - 1)
}

// Links the last node of one chain to the first node of another.
pub fn Links.link(edit self, from: Id, to: Id) {
  front = @forest.locate(from).root
  back = @forest.locate(to).root
  _ = @forest.concatenate(front, back)
}

// Removes the link from a node that has a successor.
pub fn Links.cut_after(edit self, id: Id) {
  place = @forest.locate(id)
  _ = @forest.split(place.root, place.position + 1)
}
