// Links between numbered nodes. No link is stored: each chain is a sequence in a forest, and a
// node's successor is whatever comes next there. A loop is a sequence that's marked as closed, so
// that its first node follows its last.

import ./forest { Forest, Id, empty }

// `is_closed` has a mark for each node, but only a root's means anything. So whatever may give a
// chain a new root has to set that root's mark.
pub type Links { forest: Forest, is_closed: List<Bool> }

pub fn Links.new() -> Links { Links { forest: Forest.new(), is_closed: [false] } }

// Adds a node that has no links.
pub fn Links.add(edit self) -> Id {
  @is_closed.push(false)
  @forest.add()
}

pub fn Links.is_unlinked(self, id: Id) -> Bool { @forest.is_single(id) and not @is_closed[id] }

pub fn Links.is_loop(self, id: Id) -> Bool { @is_closed[@forest.locate(id).root] }

// The node that many links ahead, or behind if `steps` is negative.
pub fn Links.jump(self, id: Id, steps: Int) -> Id? {
  place = @forest.locate(id)
  size = @forest.size(place.root)
  if @is_closed[place.root] {
    // Whole laps are dropped first, so that the sum can't overflow.
    return @forest.node_at(place.root, (place.position + steps.floor_mod(size)) % size)
  }

  if not -place.position <= steps < size - place.position { return none }
  @forest.node_at(place.root, place.position + steps)
}

// How many links lead from one node to another, if they're in the same chain.
pub fn Links.distance(self, from: Id, to: Id) -> Int? {
  start = @forest.locate(from)
  end = @forest.locate(to)
  if start.root != end.root { return none }

  steps = end.position - start.position
  if steps < 0 and @is_closed[start.root] { steps + @forest.size(start.root) } else { steps }
}

// How many nodes come before this one in an open chain.
pub fn Links.position(self, id: Id) -> Int? {
  place = @forest.locate(id)
  if @is_closed[place.root] { none } else { place.position }
}

pub fn Links.length(self, id: Id) -> Int { @forest.size(@forest.locate(id).root) }

pub fn Links.first(self, id: Id) -> Id? {
  root = @forest.locate(id).root
  if @is_closed[root] { none } else { @forest.node_at(root, 0) }
}

pub fn Links.last(self, id: Id) -> Id? {
  root = @forest.locate(id).root
  if @is_closed[root] { none } else { @forest.node_at(root, @forest.size(root) - 1) }
}

// The nodes of this node's chain, in order. A loop is listed from this node.
pub fn Links.chain(self, id: Id) -> List<Id> {
  place = @forest.locate(id)
  ids = @forest.list(place.root)
  if @is_closed[place.root] { ids[place.position..] + ids[..place.position] } else { ids }
}

// This is true of just one node in each chain.
pub fn Links.stands_for_chain(self, id: Id) -> Bool { @forest.is_root(id) }

// Links a node that has no successor to one that has no predecessor.
pub fn Links.link(edit self, from: Id, to: Id) {
  front = @forest.locate(from).root
  back = @forest.locate(to).root
  if front == back {
    @is_closed[front] = true
  } else {
    root = @forest.concatenate(front, back)
    @is_closed[root] = false
  }
}

// Removes the link from a node that has a successor.
pub fn Links.cut_after(edit self, id: Id) {
  place = @forest.locate(id)
  was_loop = @is_closed[place.root]
  (front, back) = @forest.split(place.root, place.position + 1)
  if was_loop and back != empty {
    // The link that closed the loop is still there, and now lies in the middle of the chain.
    root = @forest.concatenate(back, front)
    @is_closed[root] = false
  } else {
    @is_closed[front] = false
    @is_closed[back] = false
  }
}

// Turns every link of this node's chain around.
pub fn Links.reverse(edit self, id: Id) { @forest.reverse(@forest.locate(id).root) }
