// The nodes of B-trees that only ever change at their ends.
//
// A leaf is a ring of keys' ids, and a branch is a ring of children. Each node counts the keys
// below it in coordinates of its own, which may start anywhere and wrap around at 2^32. So a node
// grows or shrinks at either end without renumbering what stays. A child's coordinates map to its
// parent's by a shift, and perhaps a mirroring, which is how a whole subtree is reversed at once.
//
// Directions are unpredictable, so this code chooses between them with masks and not branches.

part nodes_balance

import ./places { Id, Place }

// A node, and the direction that it's read in. Its front and back are as seen in that direction.
pub type Tree { code: u32 }

// Two numbers are never given to nodes. As a root's parent, they say whether its chain is a loop.
const open_mark = 0
const loop_mark = 1

pub const empty = Tree { code: 0 }

fn Tree.forward(node: Int) -> Tree { Tree { code: u32(node * 2) } }

pub fn Tree.node(self) -> Int { @code >> 1 }

pub fn Tree.is_empty(self) -> Bool { @node() == open_mark }

pub fn Tree.reversed(self) -> Tree { Tree { code: @code ^ 1 } }

pub fn Tree.reversed_if(self, is_reversed: Bool) -> Tree { Tree { code: @code ^ u32(is_reversed) } }

pub fn Tree.is_backward(self) -> Bool { @code & 1 == 1 }

// This tree, turned around if `other` is read backward.
fn Tree.within(self, other: Tree) -> Tree { Tree { code: @code ^ (other.code & 1) } }

// All ones if the tree is read backward, and otherwise 0.
fn Tree.mask(self) -> u32 { u32(0) -% (@code & 1) }

// A distance toward the back, as a change of coordinate.
fn Tree.toward_back(self, distance: u32) -> u32 { (distance ^ @mask()) -% @mask() }

type Node {
  // The direction here is this node's within its parent.
  parent: Tree,
  // The key at coordinate c is at `shift + c` in the parent, or `shift - 1 - c` if it's backward.
  // For a root, that gives its position in the chain.
  shift: u32,
  // The keys have the `size` coordinates from `start` on.
  start: u32,
  size: u32,
}

// A branch's children are in the `count` slots from `first` on. A leaf's height is 0.
type Shape { first: u8, count: u8, height: u8 }

// `width` is the number of keys that fit in a leaf. It's a power of two, from 16 to 512.
pub type Nodes<width> {
  nodes: List<Node>,
  shapes: List<Shape>,
  // A leaf keeps each id at its coordinate, modulo `width`. A branch has its children in the first
  // half. The second has the coordinate at which each starts, and then where the last one ends.
  cells: List<[u32; width]>,
  unused: List<u32>,
}

// Where a key is in its chain.
pub data Location { root: Tree, leaf: Tree, position: Int, size: Int, is_loop: Bool }

pub fn Nodes.new() -> Nodes<width> {
  var nodes = Nodes<width> { nodes: [], shapes: [], cells: [], unused: [] }
  for _ in open_mark..=loop_mark { _ = nodes.add(height: 0) }
  nodes
}

// Returns a node that has nothing in it.
fn Nodes.add(edit self, height: Int) -> Tree {
  node = Int(@unused.pop() else @grow())
  @nodes[node] = Node { parent: empty, shift: 0, start: 0, size: 0 }
  @shapes[node] = Shape { first: 0, count: 0, height: u8(height) }
  @cells[node][bound_cell<width>(0)] = 0
  Tree.forward(node)
}

fn Nodes.grow(edit self) -> u32 {
  @nodes.push(Node { parent: empty, shift: 0, start: 0, size: 0 })
  @shapes.push(Shape { first: 0, count: 0, height: 0 })
  @cells.push([0; width])
  u32(@nodes.size - 1)
}

fn Nodes.discard(edit self, tree: Tree) { @unused.push(u32(tree.node())) }

// The number of keys in a tree.
pub fn Nodes.size(self, tree: Tree) -> Int { @nodes[tree.node()].size }

fn Nodes.height(self, tree: Tree) -> Int { @shapes[tree.node()].height }

// The number of keys in a leaf, or of children in a branch.
fn Nodes.count(self, tree: Tree, height: Int) -> Int {
  if height == 0 { @size(tree) } else { @shapes[tree.node()].count }
}

// A branch has one more bound than it has children, so one of its slots stays free.
fn Nodes.capacity(self, height: Int) -> Int {
  if height == 0 { width } else { width / 2 - 1 }
}

fn key_cell<width>(coordinate: u32) -> Int { Int(coordinate) & (width - 1) }

fn child_cell<width>(slot: u32) -> Int { Int(slot) & (width / 2 - 1) }

fn bound_cell<width>(slot: u32) -> Int { width / 2 + child_cell<width>(slot) }

// The coordinate of the bound at a tree's back.
fn Nodes.back_bound(self, tree: Tree) -> u32 {
  node = @nodes[tree.node()]
  node.start +% (node.size & ~tree.mask())
}

// The slot of that bound, in a branch.
fn Nodes.back_slot(self, tree: Tree) -> u32 {
  shape = @shapes[tree.node()]
  u32(shape.first) + (u32(shape.count) & ~tree.mask())
}

// The index of the key or child that's just in front of a bound.
fn Tree.before(self, bound: u32) -> u32 { bound +% ~@mask() }

// The index of the key or child that's just behind a bound.
fn Tree.after(self, bound: u32) -> u32 { bound +% @mask() }

// Moves a tree's back by this many keys, which is negative for it to shrink.
fn Nodes.resize(edit self, tree: Tree, keys: Int) {
  edit node = @nodes[tree.node()]
  node.start -%= u32.wrap(keys) & tree.mask()
  node.size = u32(node.size + keys)
}

fn Nodes.recount(edit self, tree: Tree, children: Int) {
  edit shape = @shapes[tree.node()]
  shape.first -%= u8.wrap(u32.wrap(children) & tree.mask())
  shape.count = u8(shape.count + children)
}

// The child at a branch's back.
fn Nodes.last_child(self, tree: Tree) -> Tree {
  Tree { code: @cells[tree.node()][child_cell<width>(tree.before(@back_slot(tree)))] }.within(tree)
}

inline fn Nodes.pop(edit self, tree: Tree) -> Tree {
  child = @last_child(tree)
  @resize(tree, -@size(child))
  @recount(tree, -1)
  child
}

// Adds a child at the back of a branch that has room.
inline fn Nodes.push(edit self, tree: Tree, child: Tree) {
  size = @nodes[child.node()].size
  bound = @back_bound(tree)
  slot = @back_slot(tree)
  stored = child.within(tree)
  @hang(stored, tree.node(), bound -% (size & tree.mask()))
  edit cells = @cells[tree.node()]
  cells[child_cell<width>(tree.after(slot))] = stored.code
  cells[bound_cell<width>(slot +% tree.toward_back(1))] = bound +% tree.toward_back(size)
  @resize(tree, size)
  @recount(tree, 1)
}

// Points a child at its parent, where its keys have the coordinates from `start` on.
fn Nodes.hang(edit self, child: Tree, parent: Int, start: u32) {
  edit node = @nodes[child.node()]
  node.parent = Tree.forward(parent).within(child)
  node.shift = start -% child.toward_back(node.start +% (node.size & child.mask()))
}

// Makes a tree a whole chain. Its keys can't be located until this is called.
pub fn Nodes.make_root(edit self, tree: Tree, is_loop: Bool) {
  @hang(tree, if is_loop { loop_mark } else { open_mark }, start: 0)
}

// Returns a new leaf with these keys.
pub fn Nodes.add_leaf(edit self, ids: [Id], edit places: [Place]) -> Tree {
  require ids.size <= width

  leaf = @add(height: 0)
  @resize(leaf, ids.size)
  edit cells = @cells[leaf.node()]
  for at, id in ids {
    cells[at] = id
    places[id] = Place.in_leaf(leaf.node(), u32(at))
  }

  leaf
}

// Frees a leaf, and copies its keys out in order. They still need new places.
pub fn Nodes.remove_leaf(edit self, leaf: Tree, edit ids: [Id]) {
  require @height(leaf) == 0, ids.size == @size(leaf)

  cells = @cells[leaf.node()]
  var coordinate = leaf.after(@back_bound(leaf.reversed()))
  for edit id in ids {
    id = cells[key_cell<width>(coordinate)]
    coordinate +%= leaf.toward_back(1)
  }

  @discard(leaf)
}

// Gives the key at this place another id.
pub fn Nodes.rename(edit self, place: Place, id: Id) {
  @cells[place.leaf()][key_cell<width>(place.coordinate())] = id
}

// Moves keys or children one at a time from the back of one node to the back of another, as between
// two stacks.
fn Nodes.pour(edit self, from: Tree, to: Tree, height: Int, count: Int, edit places: [Place]) {
  if height == 0 {
    @pour_keys(from, to, count, edit places)
  } else {
    @pour_children(from, to, count)
  }
}

fn Nodes.pour_keys(edit self, from: Tree, to: Tree, count: Int, edit places: [Place]) {
  var source = from.before(@back_bound(from)), target = to.after(@back_bound(to))
  @cells.edit_two(from.node(), to.node(), (sources, targets) => {
    for _ in 0..count {
      id = sources[key_cell<width>(source)]
      targets[key_cell<width>(target)] = id
      places[id] = Place.in_leaf(to.node(), target)
      source -%= from.toward_back(1)
      target +%= to.toward_back(1)
    }
  })

  @resize(from, -count)
  @resize(to, count)
}

fn Nodes.pour_children(edit self, from: Tree, to: Tree, count: Int) {
  // A bound at b moves to `shift + turn.toward_back(b)`.
  turn = empty.reversed().within(from).within(to)
  from_bound = @back_bound(from)
  shift = @back_bound(to) -% turn.toward_back(from_bound)
  parent = Tree.forward(to.node())
  var source = @back_slot(from), target = @back_slot(to), bound = from_bound
  edit nodes = @nodes
  @cells.edit_two(from.node(), to.node(), (sources, targets) => {
    for _ in 0..count {
      child = Tree { code: sources[child_cell<width>(from.before(source))] }.within(turn)
      targets[child_cell<width>(to.after(target))] = child.code
      edit node = nodes[child.node()]
      node.parent = parent.within(child)
      node.shift = shift +% turn.toward_back(node.shift)
      source -%= from.toward_back(1)
      target +%= to.toward_back(1)
      bound = sources[bound_cell<width>(source)]
      targets[bound_cell<width>(target)] = shift +% turn.toward_back(bound)
    }
  })

  keys = Int(from.toward_back(from_bound -% bound))
  @resize(from, -keys)
  @resize(to, keys)
  @recount(from, -count)
  @recount(to, count)
}

// How many of a branch's children are wholly among its last `keys` keys, which aren't all of them.
fn Nodes.children_within(self, tree: Tree, keys: Int) -> Int {
  coordinate = tree.before(@back_bound(tree) -% tree.toward_back(u32(keys)))
  slot = @slot_of(tree.node(), coordinate)
  tree.toward_back(tree.before(@back_slot(tree)) -% slot)
}

// The slot of the child that has this coordinate, by a binary search.
inline fn Nodes.slot_of(self, branch: Int, coordinate: u32) -> u32 {
  Shape { first, count, .. } = @shapes[branch]
  start = @nodes[branch].start
  cells = @cells[branch]
  var index: u32 = 0
  for level in reverse 0..(width / 4).bit_width() {
    probe = index | (u32(1) << level)
    bound = cells[bound_cell<width>(probe +% u32(first))]
    index |= u32((probe < count) & (bound -% start <= coordinate -% start)) << level
  }

  index + first
}

pub inline fn Nodes.locate(self, place: Place) -> Location {
  var at = place.leaf(), coordinate = place.coordinate(), leaf = Tree.forward(at)
  loop {
    Node { parent, shift, size, .. } = @nodes[at]
    coordinate = shift +% (coordinate ^ parent.mask())
    leaf = leaf.within(parent)
    if parent.node() <= loop_mark {
      root = Tree.forward(at).within(parent)
      is_loop = parent.node() == loop_mark
      return Location { root, leaf, position: coordinate, size, is_loop }
    }

    at = parent.node()
  }
}

// The key at a position in a tree.
pub fn Nodes.id_at(self, tree: Tree, position: Int) -> Id {
  var at = tree.node()
  var coordinate = tree.after(@back_bound(tree.reversed()) +% tree.toward_back(u32(position)))
  for _ in 0..@height(tree) {
    child = Tree { code: @cells[at][child_cell<width>(@slot_of(at, coordinate))] }
    at = child.node()
    coordinate = (coordinate -% @nodes[at].shift) ^ child.mask()
  }

  @cells[at][key_cell<width>(coordinate)]
}

// The key that many steps from a place, if it's in the same leaf.
pub inline fn Nodes.id_in_leaf(self, leaf: Tree, place: Place, steps: Int) -> Id? {
  if (steps <= -width) | (steps >= width) { return none }
  node = @nodes[place.leaf()]
  coordinate = place.coordinate() +% leaf.toward_back(u32.wrap(steps))
  if coordinate -% node.start >= node.size { return none }
  @cells[place.leaf()][key_cell<width>(coordinate)]
}

// The key at a tree's back.
pub fn Nodes.last_id(self, tree: Tree) -> Id {
  var at = tree
  for _ in 0..@height(tree) { at = @last_child(at) }
  @cells[at.node()][key_cell<width>(at.before(@back_bound(at)))]
}

// Adds a tree's keys to a list, in order.
pub fn Nodes.list(self, tree: Tree, edit ids: List<Id>) {
  height = @height(tree)
  cells = @cells[tree.node()]
  front = if height == 0 { @back_bound(tree.reversed()) } else { @back_slot(tree.reversed()) }
  for at in 0..@count(tree, height) {
    index = tree.after(front +% tree.toward_back(u32(at)))
    if height == 0 {
      ids.push(cells[key_cell<width>(index)])
    } else {
      // allow(may-not-terminate): each call goes a level down a balanced tree
      @list(Tree { code: cells[child_cell<width>(index)] }.within(tree), edit ids)
    }
  }
}

pub spec fn Nodes.is_valid(self) -> Bool {
  @nodes.size > loop_mark
    and @shapes.size == @nodes.size
    and @cells.size == @nodes.size
    and @size(empty) == 0
    and @unused.all(node => loop_mark < node < @nodes.size)
}

// Whether this key is at this place, and the ways up and down its tree agree on its position.
pub spec fn Nodes.holds(self, place: Place, id: Id) -> Bool {
  if not @leads_to_root(place.leaf(), height: 0) { return false }
  found = @locate(place)
  found.position < found.size and @id_at(found.root, found.position) == id
}

spec fn Nodes.leads_to_root(self, node: Int, height: Int) -> Bool {
  decreases max(0, 256 - height)

  if not loop_mark < node < @nodes.size or @shapes[node].height != height { return false }
  parent = @nodes[node].parent.node()
  parent <= loop_mark or @leads_to_root(parent, height + 1)
}
