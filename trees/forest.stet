// Sequences of numbered nodes, each kept in an AVL tree whose nodes know their size and parent.
//
// A sequence is named by its root, which any change to that sequence may replace. Only `open` and
// `assemble` rewire nodes, and they only touch the top of a tree. Everything else is built on them.

pub type Id = u32

// The root of the empty sequence. It has a node of size 0, so that reading a child needs no test.
pub const empty: Id = 0

type Node {
  parent: Id = empty,
  left: Id = empty,
  right: Id = empty,
  size: u32 = 1,
  height: u8 = 1,
  // Whether this node's whole subtree is to be read backward. `open` passes that down a level.
  is_reversed: Bool = false,
}

// Where a node is: in which sequence, and how many nodes come before it.
pub data Place { root: Id, position: Int }

pub type Forest { nodes: List<Node> }

pub fn Forest.new() -> Forest { Forest { nodes: [Node { size: 0, height: 0 }] } }

// Adds a node, which is a sequence of its own.
pub fn Forest.add(edit self) -> Id {
  id = Id(@nodes.size)
  @nodes.push(Node {})
  id
}

pub fn Forest.size(self, root: Id) -> Int { @nodes[root].size }

fn Forest.height(self, root: Id) -> Int { @nodes[root].height }

pub fn Forest.is_root(self, id: Id) -> Bool { @nodes[id].parent == empty }

// Whether this node is a sequence of its own.
pub fn Forest.is_single(self, id: Id) -> Bool { @is_root(id) and @size(id) == 1 }

// Converts a position in a subtree between the order that it's stored in and the one it's read in.
fn Forest.oriented(self, id: Id, position: Int) -> Int {
  if @nodes[id].is_reversed { @size(id) - 1 - position } else { position }
}

pub fn Forest.locate(self, id: Id) -> Place {
  var at = id, position = @oriented(id, @size(@nodes[id].left))
  while @nodes[at].parent != empty {
    parent = @nodes[at].parent
    offset = if @nodes[parent].right == at { @size(parent) - @size(at) } else { 0 }
    position = @oriented(parent, offset + position)
    at = parent
  }

  Place { root: at, position }
}

pub fn Forest.node_at(self, root: Id, position: Int) -> Id {
  require 0 <= position < @size(root)

  var at = root, rest = position
  loop {
    rest = @oriented(at, rest)
    node = @nodes[at]
    left_size = @size(node.left)
    if rest == left_size { return at }
    if rest < left_size {
      at = node.left
    } else {
      at = node.right
      rest -= left_size + 1
    }
  }
}

// The nodes of a sequence, in order.
pub fn Forest.list(self, root: Id) -> List<Id> {
  var ids = List<Id>()
  @append_subtree(edit ids, root, is_backward: false)
  ids
}

fn Forest.append_subtree(self, edit ids: List<Id>, id: Id, is_backward: Bool) {
  if id == empty { return }

  node = @nodes[id]
  is_mirrored = is_backward != node.is_reversed
  (first, second) = if is_mirrored { (node.right, node.left) } else { (node.left, node.right) }
  @append_subtree(edit ids, first, is_mirrored)
  ids.push(id)
  @append_subtree(edit ids, second, is_mirrored)
}

// Reverses a sequence in constant time. It keeps its root.
pub fn Forest.reverse(edit self, root: Id) {
  if root != empty { @nodes[root].is_reversed = not @nodes[root].is_reversed }
}

// Puts one sequence after another, and returns the root of the whole.
pub fn Forest.concatenate(edit self, front: Id, back: Id) -> Id {
  // The node that goes between the two trees comes out of the smaller one, where it costs less.
  if @size(front) < @size(back) {
    (rest, last) = @split(front, @size(front) - 1)
    @join(rest, last, back)
  } else {
    (first, rest) = @split(back, 1)
    @join(front, first, rest)
  }
}

// Divides a sequence after its first `count` nodes, and returns the roots of the two parts.
pub fn Forest.split(edit self, root: Id, count: Int) -> (Id, Id) {
  require 0 <= count <= @size(root)

  if count == 0 { return (empty, root) }
  if count == @size(root) { return (root, empty) }

  (left, right) = @open(root)
  if count <= @size(left) {
    (front, rest) = @split(left, count)
    (front, @join(rest, root, right))
  } else {
    (rest, back) = @split(right, count - @size(left) - 1)
    (@join(left, root, rest), back)
  }
}

// Makes one tree of two trees of any heights, with a single node between them.
fn Forest.join(edit self, left: Id, middle: Id, right: Id) -> Id {
  if @height(left) > @height(right) + 1 {
    (outer, inner) = @open(left)
    joined = @join(inner, middle, right)
    @balance(outer, left, joined)
  } else if @height(right) > @height(left) + 1 {
    (inner, outer) = @open(right)
    joined = @join(left, middle, inner)
    @balance(joined, right, outer)
  } else {
    @assemble(left, middle, right)
  }
}

// The same, for two trees whose heights differ by at most two.
fn Forest.balance(edit self, left: Id, middle: Id, right: Id) -> Id {
  if @height(left) > @height(right) + 1 {
    @rotate_right(left, middle, right)
  } else if @height(right) > @height(left) + 1 {
    @rotate_left(left, middle, right)
  } else {
    @assemble(left, middle, right)
  }
}

// The same, where the left tree is taller by two.
fn Forest.rotate_right(edit self, left: Id, middle: Id, right: Id) -> Id {
  (outer, inner) = @open(left)
  if @height(outer) >= @height(inner) {
    back = @assemble(inner, middle, right)
    return @assemble(outer, left, back)
  }

  (inner_left, inner_right) = @open(inner)
  front = @assemble(outer, left, inner_left)
  back = @assemble(inner_right, middle, right)
  @assemble(front, inner, back)
}

// The same, where the right tree is taller by two.
fn Forest.rotate_left(edit self, left: Id, middle: Id, right: Id) -> Id {
  (inner, outer) = @open(right)
  if @height(outer) >= @height(inner) {
    front = @assemble(left, middle, inner)
    return @assemble(front, right, outer)
  }

  (inner_left, inner_right) = @open(inner)
  front = @assemble(left, middle, inner_left)
  back = @assemble(inner_right, right, outer)
  @assemble(front, inner, back)
}

// Hangs two trees, whose heights differ by at most one, below a single node, and returns that node.
fn Forest.assemble(edit self, left: Id, middle: Id, right: Id) -> Id {
  size = u32(@size(left) + 1 + @size(right))
  height = u8(max(@height(left), @height(right)) + 1)
  @nodes[middle] = Node { left, right, size, height }
  if left != empty { @nodes[left].parent = middle }
  if right != empty { @nodes[right].parent = middle }
  middle
}

// Leaves a root as a single node, and returns the trees that came before and after it.
fn Forest.open(edit self, root: Id) -> (Id, Id) {
  Node { left, right, is_reversed, .. } = @nodes[root]
  @nodes[root] = Node {}
  @nodes[left].parent = empty
  @nodes[right].parent = empty
  if not is_reversed { return (left, right) }

  @reverse(left)
  @reverse(right)
  (right, left)
}
