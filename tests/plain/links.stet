// Links between numbered nodes. No link is stored: each chain is a sequence in a forest, and a
// node's successor is whatever comes next there. A loop is a sequence that's marked as closed, so
// that its first node follows its last.

part links_lemmas

import ./forest { Forest, Id, empty }

// `is_closed` has a mark for each node, but only a root's means anything. So whatever may give a
// chain a new root has to set that root's mark.
pub type Links { forest: Forest, is_closed: List<Bool> }
  claim @is_closed.size == @forest.id_limit()

pub fn Links.new() -> Links {
  claim result.count() == 0

  Links { forest: Forest.new(), is_closed: [false] }
}

// Adds a node that has no links.
pub fn Links.add(edit self) -> Id {
  claim result == (old self).count() + 1 and @count() == result
  claim every id: Id {
    @successor(id) == (old self).successor(id) and @predecessor(id) == (old self).predecessor(id)
  }

  claim every id: Id { @is_on_loop(id) == (old self).is_on_loop(id) }

  @is_closed.push(false)
  @forest.add()
}

pub fn Links.is_unlinked(self, id: Id) -> Bool {
  proved require @has(id)
  claim result == not @has_link(id)

  @forest.is_single(id) and not @is_closed[id]
}

pub fn Links.is_loop(self, id: Id) -> Bool {
  proved require @has(id)
  claim result == @is_on_loop(id)

  @is_closed[@forest.locate(id).root]
}

// The node that many links ahead, or behind if `steps` is negative.
pub fn Links.jump(self, id: Id, steps: Int) -> Id? {
  proved require @has(id)
  claim result == @follow(id, steps)

  place = @forest.locate(id)
  size = @forest.size(place.root)
  if @is_closed[place.root] {
    // Whole laps are dropped first, so that the sum can't overflow.
    return @forest.node_at(place.root, (place.position + steps.floor_mod(size)) % size)
  }

  if not -place.position <= steps < size - place.position { return none }
  @forest.node_at(place.root, place.position + steps)
}

// How many links lead from one node to another, if they're in the same chain.
pub fn Links.distance(self, from: Id, to: Id) -> Int? {
  proved require @has(from) and @has(to)
  claim (result is not none) == @are_connected(from, to)
  claim if result is some(steps) { @follow(from, steps) == to }
  claim if result is some(steps) and @is_on_loop(from) {
    0 <= steps and every fewer in 0..steps { @follow(from, fewer) != to }
  }

  claim if not @is_on_loop(from) {
    every steps: Int {
      if @follow(from, steps) == to { result == steps }
    }
  }

  start = @forest.locate(from)
  end = @forest.locate(to)
  if start.root != end.root { return none }

  steps = end.position - start.position

  // On a loop, this many steps end at the same position with or without an extra lap.
  spec size = @forest.size(start.root)
  prove end.position.floor_mod(size) == end.position
    and (end.position + size).floor_mod(size) == end.position
  if steps < 0 and @is_closed[start.root] { steps + @forest.size(start.root) } else { steps }
}

// How many nodes come before this one in an open chain.
pub fn Links.position(self, id: Id) -> Int? {
  proved require @has(id)
  claim (result is none) == @is_on_loop(id)
  claim if result is some(count) {
    count >= 0 and @follow(id, -count) is not none and @follow(id, -count - 1) is none
  }

  place = @forest.locate(id)
  if @is_closed[place.root] { none } else { place.position }
}

pub fn Links.length(self, id: Id) -> Int {
  proved require @has(id)
  claim result >= 1
  claim if @is_on_loop(id) {
    @follow(id, result) == id and every fewer in 1..result { @follow(id, fewer) != id }
  }

  claim every start: Id {
    if @are_connected(id, start) and @predecessor(start) is none {
      @follow(start, result - 1) is not none and @follow(start, result) is none
    }
  }

  @forest.size(@forest.locate(id).root)
}

pub fn Links.first(self, id: Id) -> Id? {
  proved require @has(id)
  claim (result is none) == @is_on_loop(id)
  claim if result is some(end) { @are_connected(id, end) and @predecessor(end) is none }

  root = @forest.locate(id).root
  if @is_closed[root] { none } else { @forest.node_at(root, 0) }
}

pub fn Links.last(self, id: Id) -> Id? {
  proved require @has(id)
  claim (result is none) == @is_on_loop(id)
  claim if result is some(end) { @are_connected(id, end) and @successor(end) is none }

  root = @forest.locate(id).root
  if @is_closed[root] { none } else { @forest.node_at(root, @forest.size(root) - 1) }
}

// The nodes of this node's chain, in order. A loop is listed from this node.
pub fn Links.chain(self, id: Id) -> List<Id> {
  proved require @has(id)
  claim result.has(id) and every member in result { @has(member) }
  claim every at in 1..result.size {
    @successor(result[at - 1]) == result[at] and result[at] != result[0]
  }

  claim if @is_on_loop(id) {
    result[0] == id and @successor(result[result.size - 1]) == id
  } else {
    @predecessor(result[0]) is none and @successor(result[result.size - 1]) is none
  }

  place = @forest.locate(id)
  ids = @forest.list(place.root)
  if @is_closed[place.root] { ids[place.position..] + ids[..place.position] } else { ids }
}

// This is true of just one node in each chain.
pub fn Links.stands_for_chain(self, id: Id) -> Bool { @forest.is_root(id) }

// Links a node that has no successor to one that has no predecessor.
pub fn Links.link(edit self, from: Id, to: Id) {
  spec was = old self
  proved require @has(from) and @has(to) and @successor(from) is none and @predecessor(to) is none
  claim @count() == was.count()
  claim every id: Id {
    @successor(id) == if id == from { some(to) } else { was.successor(id) }
  }

  claim every id: Id {
    @predecessor(id) == if id == to { some(from) } else { was.predecessor(id) }
  }

  claim every id: Id {
    @is_on_loop(id)
      == (was.is_on_loop(id) or (was.are_connected(from, to) and was.are_connected(from, id)))
  }

  front = @forest.locate(from).root
  back = @forest.locate(to).root
  if front == back {
    @is_closed[front] = true
  } else {
    root = @forest.concatenate(front, back)
    @is_closed[root] = false
  }
}

// Removes the link from a node that has a successor.
pub fn Links.cut_after(edit self, id: Id) {
  spec was = old self
  proved require @successor(id) is not none
  claim @count() == was.count()
  claim every other: Id {
    @successor(other) == if other == id { none } else { was.successor(other) }
  }

  claim every other: Id {
    if @is_on_loop(other) { was.is_on_loop(other) }
  }

  place = @forest.locate(id)
  was_loop = @is_closed[place.root]
  (front, back) = @forest.split(place.root, place.position + 1)
  if was_loop and back != empty {
    // The link that closed the loop is still there, and now lies in the middle of the chain.
    root = @forest.concatenate(back, front)
    @is_closed[root] = false
  } else {
    @is_closed[front] = false
    @is_closed[back] = false
  }
}

// Turns every link of this node's chain around.
pub fn Links.reverse(edit self, id: Id) {
  spec was = old self
  proved require @has(id)
  claim @count() == was.count()
  claim every other: Id {
    @successor(other)
      == if was.are_connected(id, other) { was.predecessor(other) } else { was.successor(other) }
  }

  claim every other: Id { @is_on_loop(other) == was.is_on_loop(other) }

  @forest.reverse(@forest.locate(id).root)
}

// The claims above are written in terms of these definitions.

// The number of nodes, which is also the last one's id.
pub spec fn Links.count(self) -> Int { @forest.id_limit() - 1 }

pub spec fn Links.has(self, id: Id) -> Bool { @forest.has(id) }

pub spec fn Links.is_on_loop(self, id: Id) -> Bool { @has(id) and @is_closed[@forest.root_of(id)] }

pub spec fn Links.are_connected(self, a: Id, b: Id) -> Bool {
  @has(a) and @has(b) and @forest.root_of(a) == @forest.root_of(b)
}

pub spec fn Links.successor(self, id: Id) -> Id? {
  if not @has(id) { return none }
  items = @forest.items(@forest.root_of(id))
  position = @forest.position_of(id)
  if position + 1 < items.size {
    items[position + 1]
  } else if @is_on_loop(id) {
    items[0]
  } else {
    none
  }
}

pub spec fn Links.predecessor(self, id: Id) -> Id? {
  if not @has(id) { return none }
  items = @forest.items(@forest.root_of(id))
  position = @forest.position_of(id)
  if position > 0 {
    items[position - 1]
  } else if @is_on_loop(id) {
    items[items.size - 1]
  } else {
    none
  }
}

pub spec fn Links.has_link(self, id: Id) -> Bool {
  @successor(id) is not none or @predecessor(id) is not none
}

// Follows links one at a time.
pub spec fn Links.follow(self, id: Id, steps: Int) -> Id? {
  decreases if steps < 0 { -steps } else { steps }

  if steps > 0 { return @successor(try @follow(id, steps - 1)) }
  if steps < 0 { return @predecessor(try @follow(id, steps + 1)) }
  id
}
