// Sequences of numbered nodes, each kept in an AVL tree whose nodes know their size and parent.
//
// A sequence is named by its root, which any change to that sequence may replace. Only `open` and
// `assemble` rewire nodes, and they only touch the top of a tree. Everything else is built on them.

part forest_lemmas

pub type Id = u32

// The root of the empty sequence. It has a node of size 0, so that reading a child needs no test.
pub const empty: Id = 0

type Node {
  parent: Id = empty,
  left: Id = empty,
  right: Id = empty,
  size: u32 = 1,
  height: u8 = 1,
  // Whether this node's whole subtree is to be read backward. `open` passes that down a level.
  is_reversed: Bool = false,
  // The nodes of this subtree, in the order that it's read in.
  items: ProofOnly<List<Id>>,
}

// Where a node is: in which sequence, and how many nodes come before it.
pub data Place { root: Id, position: Int }

pub type Forest { nodes: List<Node> }
  claim @nodes.size >= 1 and is_blank(@nodes[empty])
  claim every id in 1..@nodes.size { is_wired(@nodes, id) }
  claim every id in 1..@nodes.size { is_balanced(@nodes, id) }
  claim every id in 1..@nodes.size { lists_its_subtree(@nodes, id) }

pub fn Forest.new() -> Forest {
  Forest { nodes: [Node { size: 0, height: 0, items: proof_only([]) }] }
}

// Adds a node, which is a sequence of its own.
pub fn Forest.add(edit self) -> Id {
  claim result == (old self).id_limit() and @id_limit() == result + 1
  claim @is_tree(result) and @items(result) == [result]
  claim every root: Id {
    if (old self).is_tree(root) { @is_tree(root) and @items(root) == (old self).items(root) }
  }

  id = Id(@nodes.size)
  @nodes.push(Node { items: proof_only([id]) })
  id
}

pub fn Forest.size(self, root: Id) -> Int { @nodes[root].size }

fn Forest.height(self, root: Id) -> Int { @nodes[root].height }

pub fn Forest.is_root(self, id: Id) -> Bool { @nodes[id].parent == empty }

// Whether this node is a sequence of its own.
pub fn Forest.is_single(self, id: Id) -> Bool { @is_root(id) and @size(id) == 1 }

// Converts a position in a subtree between the order that it's stored in and the one it's read in.
fn Forest.oriented(self, id: Id, position: Int) -> Int {
  if @nodes[id].is_reversed { @size(id) - 1 - position } else { position }
}

pub fn Forest.locate(self, id: Id) -> Place {
  proved require @has(id)
  claim result.root == @root_of(id) and result.position == @position_of(id)
  claim terminates

  var at = id, position = @oriented(id, @size(@nodes[id].left))
  while @nodes[at].parent != empty {
    // The walk stays in the node's tree, and `position` is the node's place below `at`.
    invariant @has(at) and @root_of(at) == @root_of(id)
    invariant @position_at_root(at, position) == @position_of(id) and 0 <= position < @size(at)
    decreases u8.max_value() - @height(at)

    parent = @nodes[at].parent
    offset = if @nodes[parent].right == at { @size(parent) - @size(at) } else { 0 }
    position = @oriented(parent, offset + position)
    at = parent
  }

  Place { root: at, position }
}

pub fn Forest.node_at(self, root: Id, position: Int) -> Id {
  proved require @is_tree(root) and 0 <= position < @size(root)
  claim result == @items(root)[position]
  claim terminates

  var at = root, rest = position
  loop {
    invariant @has(at) and 0 <= rest < @size(at) and @items(at)[rest] == @items(root)[position]
    decreases @height(at)

    rest = @oriented(at, rest)
    node = @nodes[at]
    left_size = @size(node.left)
    if rest == left_size { return at }
    if rest < left_size {
      at = node.left
    } else {
      at = node.right
      rest -= left_size + 1
    }
  }
}

// The nodes of a sequence, in order.
pub fn Forest.list(self, root: Id) -> List<Id> {
  proved require @is_tree(root)
  claim result == @items(root)

  var ids = List<Id>()
  @append_subtree(edit ids, root, is_backward: false)
  ids
}

fn Forest.append_subtree(self, edit ids: List<Id>, id: Id, is_backward: Bool) {
  proved require id < @nodes.size
  claim ids == old ids + if is_backward { @items(id).reversed() } else { @items(id) }
  claim terminates
  decreases @height(id)

  if id == empty { return }

  node = @nodes[id]
  is_mirrored = is_backward != node.is_reversed
  (first, second) = if is_mirrored { (node.right, node.left) } else { (node.left, node.right) }

  // allow(deep-input): each call goes a level down a balanced tree
  @append_subtree(edit ids, first, is_mirrored)
  ids.push(id)
  @append_subtree(edit ids, second, is_mirrored)
}

// Reverses a sequence in constant time. It keeps its root.
pub fn Forest.reverse(edit self, root: Id) {
  spec was = old self
  proved require @is_tree(root)
  claim @is_tree(root) and @items(root) == was.items(root).reversed()
  claim @height(root) == was.height(root)
  claim @keeps_trees_except(was, root, root, root)
  claim every id: Id {
    if was.has(id) {
      position = was.position_of(id)
      @is_at(
        id,
        was.root_of(id),
        if was.root_of(id) == root { was.items(root).size - 1 - position } else { position },
      )
    }
  } by {
    // A node is found at its new position, and it's only listed once, so that's where it is.
    if was.root_of(id) == root {
      node_is_listed_once(self, root, was.items(root).size - 1 - was.position_of(id))
    } else {
      node_is_listed_once(self, was.root_of(id), was.position_of(id))
    }
  }

  if root == empty { return }
  edit node = @nodes[root]
  node.is_reversed = not node.is_reversed
  node.items = proof_only(node.items.reversed())
}

// Puts one sequence after another, and returns the root of the whole.
pub fn Forest.concatenate(edit self, front: Id, back: Id) -> Id {
  spec was = old self
  proved require @is_tree(front), @is_tree(back), front != empty, back != empty, front != back
  claim @is_tree(result) and @items(result) == was.items(front) + was.items(back)
  claim @keeps_trees_except(was, front, back, back)
  claim result == front or result == back or was.is_inner_or_empty(result)
  claim every id: Id {
    if was.has(id) {
      root = was.root_of(id)
      offset = if root == back { was.items(front).size } else { 0 }
      @is_at(
        id,
        if root == front or root == back { result } else { root },
        offset + was.position_of(id),
      )
    }
  } by {
    if was.root_of(id) == front { node_is_listed_once(self, result, was.position_of(id)) }
    if was.root_of(id) == back {
      node_is_listed_once(self, result, was.items(front).size + was.position_of(id))
    }

    if was.root_of(id) != front and was.root_of(id) != back {
      node_is_listed_once(self, was.root_of(id), was.position_of(id))
    }
  }

  // The node that goes between the two trees comes out of the smaller one, where it costs less.
  if @size(front) < @size(back) {
    (rest, last) = @split(front, @size(front) - 1)
    @join(rest, last, back)
  } else {
    (first, rest) = @split(back, 1)
    @join(front, first, rest)
  }
}

// Divides a sequence after its first `count` nodes, and returns the roots of the two parts.
pub fn Forest.split(edit self, root: Id, count: Int) -> (Id, Id) {
  spec was = old self
  proved require @is_tree(root) and 0 <= count <= @size(root)
  claim @is_tree(result.0) and @is_tree(result.1) and are_apart(result.0, result.1)
  claim @items(result.0) == was.items(root)[..count]
  claim @items(result.1) == was.items(root)[count..]
  claim @keeps_trees_except(was, root, root, root)
  claim result.0 == root or was.is_inner_or_empty(result.0)
  claim result.1 == root or was.is_inner_or_empty(result.1)
  claim every id: Id {
    if was.has(id) {
      position = was.position_of(id)
      if was.root_of(id) != root {
        @is_at(id, was.root_of(id), position)
      } else if position < count {
        @is_at(id, result.0, position)
      } else {
        @is_at(id, result.1, position - count)
      }
    }
  } by {
    position = was.position_of(id)
    if was.root_of(id) != root {
      node_is_listed_once(self, was.root_of(id), position)
    } else {
      if position < count {
        node_is_listed_once(self, result.0, position)
      } else {
        node_is_listed_once(self, result.1, position - count)
      }
    }
  }

  claim terminates
  decreases @height(root)

  if count == 0 { return (empty, root) }
  if count == @size(root) { return (root, empty) }

  (left, right) = @open(root)
  if count <= @size(left) {
    // allow(deep-input): each call goes a level down a balanced tree
    (front, rest) = @split(left, count)
    (front, @join(rest, root, right))
  } else {
    (rest, back) = @split(right, count - @size(left) - 1)
    (@join(left, root, rest), back)
  }
}

// Makes one tree of two trees of any heights, with a single node between them.
fn Forest.join(edit self, left: Id, middle: Id, right: Id) -> Id {
  spec was = old self
  proved require @can_join(left, middle, right)
  claim @has_joined(was, left, middle, right, result)
  claim 0 <= @height(result) - max(was.height(left), was.height(right)) <= 1
  claim terminates
  decreases @height(left) + @height(right)

  if @height(left) > @height(right) + 1 {
    (outer, inner) = @open(left)

    // allow(deep-input): each call goes a level down a balanced tree
    joined = @join(inner, middle, right)
    @balance(outer, left, joined)
  } else if @height(right) > @height(left) + 1 {
    (inner, outer) = @open(right)
    joined = @join(left, middle, inner)
    @balance(joined, right, outer)
  } else {
    @assemble(left, middle, right)
  }
}

// The same, for two trees whose heights differ by at most two.
fn Forest.balance(edit self, left: Id, middle: Id, right: Id) -> Id {
  spec was = old self
  proved require @can_join(left, middle, right) and -2 <= @height(left) - @height(right) <= 2
  claim @has_joined(was, left, middle, right, result)
  claim 0 <= @height(result) - max(was.height(left), was.height(right)) <= 1
  claim if -1 <= was.height(left) - was.height(right) <= 1 {
    @height(result) == max(was.height(left), was.height(right)) + 1
  }

  if @height(left) > @height(right) + 1 {
    @rotate_right(left, middle, right)
  } else if @height(right) > @height(left) + 1 {
    @rotate_left(left, middle, right)
  } else {
    @assemble(left, middle, right)
  }
}

// The same, where the left tree is taller by two.
fn Forest.rotate_right(edit self, left: Id, middle: Id, right: Id) -> Id {
  spec was = old self
  proved require @can_join(left, middle, right) and @height(left) == @height(right) + 2
  claim @has_joined(was, left, middle, right, result)
  claim 0 <= @height(result) - was.height(left) <= 1

  (outer, inner) = @open(left)
  if @height(outer) >= @height(inner) {
    back = @assemble(inner, middle, right)
    return @assemble(outer, left, back)
  }

  (inner_left, inner_right) = @open(inner)
  front = @assemble(outer, left, inner_left)
  back = @assemble(inner_right, middle, right)
  @assemble(front, inner, back)
}

// The same, where the right tree is taller by two.
fn Forest.rotate_left(edit self, left: Id, middle: Id, right: Id) -> Id {
  spec was = old self
  proved require @can_join(left, middle, right) and @height(right) == @height(left) + 2
  claim @has_joined(was, left, middle, right, result)
  claim 0 <= @height(result) - was.height(right) <= 1

  (inner, outer) = @open(right)
  if @height(outer) >= @height(inner) {
    front = @assemble(left, middle, inner)
    return @assemble(front, right, outer)
  }

  (inner_left, inner_right) = @open(inner)
  front = @assemble(left, middle, inner_left)
  back = @assemble(inner_right, right, outer)
  @assemble(front, inner, back)
}

// Hangs two trees, whose heights differ by at most one, below a single node, and returns that node.
fn Forest.assemble(edit self, left: Id, middle: Id, right: Id) -> Id {
  spec was = old self
  proved require @can_join(left, middle, right) and -1 <= @height(left) - @height(right) <= 1
  claim @has_joined(was, left, middle, right, result)
  claim result == middle and @height(result) == max(was.height(left), was.height(right)) + 1

  size = u32(@size(left) + 1 + @size(right))
  height = u8(max(@height(left), @height(right)) + 1)
  spec items = @items(left) + [middle] + @items(right)
  @nodes[middle] = Node { left, right, size, height, items: proof_only(items) }
  if left != empty { @nodes[left].parent = middle }
  if right != empty { @nodes[right].parent = middle }
  middle
}

// Leaves a root as a single node, and returns the trees that came before and after it.
fn Forest.open(edit self, root: Id) -> (Id, Id) {
  spec was = old self
  proved require @is_tree(root) and root != empty
  claim @can_join(result.0, root, result.1)
  claim was.items(root) == @items(result.0) + [root] + @items(result.1)
  claim was.height(root) == max(@height(result.0), @height(result.1)) + 1
  claim -1 <= @height(result.0) - @height(result.1) <= 1
  claim @keeps_trees_except(was, root, root, root)
  claim was.is_inner_or_empty(result.0) and was.is_inner_or_empty(result.1)

  Node { left, right, is_reversed, .. } = @nodes[root]
  @nodes[root] = Node { items: proof_only([root]) }
  @nodes[left].parent = empty
  @nodes[right].parent = empty
  if not is_reversed { return (left, right) }

  @reverse(left)
  @reverse(right)
  (right, left)
}

// The claims above are written in terms of these definitions.

spec fn is_blank(node: Node) -> Bool {
  node.parent == empty
    and node.left == empty
    and node.right == empty
    and node.size == 0
    and node.height == 0
    and node.items.size == 0
}

// A node's parent and children point back at it.
spec fn is_wired(nodes: [Node], id: Int) -> Bool {
  require 0 <= id < nodes.size

  Node { parent, left, right, .. } = nodes[id]
  parent < nodes.size
    and left < nodes.size
    and right < nodes.size
    and are_apart(left, right)
    and (parent == empty or nodes[parent].left == id or nodes[parent].right == id)
    and (left == empty or nodes[left].parent == id)
    and (right == empty or nodes[right].parent == id)
}

spec fn is_balanced(nodes: [Node], id: Int) -> Bool {
  require 0 <= id < nodes.size

  Node { left, right, height, .. } = nodes[id]
  left < nodes.size
    and right < nodes.size
    and height == max(nodes[left].height, nodes[right].height) + 1
    and -1 <= Int(nodes[left].height) - nodes[right].height <= 1
}

// A node's size and items agree with its children's.
spec fn lists_its_subtree(nodes: [Node], id: Int) -> Bool {
  require 0 <= id < nodes.size

  node = nodes[id]
  if node.left >= nodes.size or node.right >= nodes.size or id > u32.max_value() { return false }
  stored = nodes[node.left].items + [Id(id)] + nodes[node.right].items
  node.size == node.items.size
    and node.size == Int(nodes[node.left].size) + 1 + nodes[node.right].size
    and node.items == if node.is_reversed { stored.reversed() } else { stored }
}

// One more than the last id.
pub spec fn Forest.id_limit(self) -> Int { @nodes.size }

pub spec fn Forest.items(self, id: Id) -> [Id] {
  if id < @nodes.size { @nodes[id].items } else { [] }
}

// Whether this is the root of a sequence, which may be the empty one.
pub spec fn Forest.is_tree(self, id: Id) -> Bool { id < @nodes.size and @nodes[id].parent == empty }

// A change's new roots come from inside the trees that it was given, so they can't be the roots of
// any others.
pub spec fn Forest.is_inner_or_empty(self, id: Id) -> Bool { id == empty or not @is_tree(id) }

pub spec fn are_apart(a: Id, b: Id) -> Bool { a == empty or a != b }

// Whether these are three separate trees, and the middle one is a single node.
spec fn Forest.can_join(self, left: Id, middle: Id, right: Id) -> Bool {
  @is_tree(left)
    and @is_tree(middle)
    and @is_tree(right)
    and @nodes[middle].size == 1
    and left != middle
    and right != middle
    and are_apart(left, right)
}

spec fn Forest.has_joined(self, was: Forest, left: Id, middle: Id, right: Id, root: Id) -> Bool {
  @is_tree(root)
    and @items(root) == was.items(left) + [middle] + was.items(right)
    and @keeps_trees_except(was, left, middle, right)
    and (root == left or root == middle or root == right or not was.is_tree(root))
}

// Every tree but those with these three roots is as it was.
pub spec fn Forest.keeps_trees_except(self, was: Forest, a: Id, b: Id, c: Id) -> Bool {
  @nodes.size == was.nodes.size and every id in 1..@nodes.size {
    if was.nodes[id].parent == empty and id != a and id != b and id != c {
      identical(@nodes[id], was.nodes[id])
    }
  }
}

pub spec fn Forest.has(self, id: Id) -> Bool { empty < id < @nodes.size }

pub spec fn Forest.root_of(self, id: Id) -> Id {
  decreases if @has(id) { 256 - @nodes[id].height } else { 0 }
  claim if @has(id) { @has(result) and @is_tree(result) }

  if not @has(id) or @nodes[id].parent == empty { id } else { @root_of(@nodes[id].parent) }
}

pub spec fn Forest.is_at(self, id: Id, root: Id, position: Int) -> Bool {
  @root_of(id) == root and @position_of(id) == position
}

pub spec fn Forest.position_of(self, id: Id) -> Int {
  if not @has(id) { return 0 }
  @position_at_root(id, turned(@nodes[id], @nodes[@nodes[id].left].size))
}

// Where this position in a node's subtree is in the whole sequence.
spec fn Forest.position_at_root(self, id: Id, position: Int) -> Int {
  decreases if @has(id) { 256 - @nodes[id].height } else { 0 }

  if not @has(id) or @nodes[id].parent == empty { return position }
  parent = @nodes[@nodes[id].parent]
  offset = if parent.right == id { @nodes[parent.left].size + 1 } else { 0 }
  @position_at_root(@nodes[id].parent, turned(parent, offset + position))
}

spec fn turned(node: Node, position: Int) -> Int {
  if node.is_reversed { node.size - 1 - position } else { position }
}
