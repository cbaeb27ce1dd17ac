// The nodes of B-trees that only ever change at their ends.
//
// A leaf is a ring of keys' ids, and a branch is a ring of children. Each node counts the keys
// below it in coordinates of its own, which may start anywhere and wrap around at 2^32. So a node
// grows or shrinks at either end without renumbering what stays.
//
// A node can be read in either direction, and has a view for each. The key at coordinate c in one
// view is at ~c in the other, and so is the child in slot c. A subtree is reversed by hanging it
// from its other view, and nothing here has to branch on a direction, which would be unpredictable.

part nodes_balance

import ./places { Id, Place }

// A node and the direction that it's read in, which is the index of a view.
pub type Tree { code: u32 }

pub const empty = Tree { code: 0 }

// A root's parent is one of these, which have no views.
const open_mark = Tree { code: 0xffff_fffc }
const loop_mark = Tree { code: 0xffff_fffe }

fn Tree.node(self) -> Int { @code >> 1 }

pub fn Tree.is_empty(self) -> Bool { @code <= 1 }

pub fn Tree.reversed(self) -> Tree { Tree { code: @code ^ 1 } }

pub fn Tree.reversed_if(self, is_reversed: Bool) -> Tree { Tree { code: @code ^ u32(is_reversed) } }

// This tree, turned around if `other` is read backward.
fn Tree.within(self, other: Tree) -> Tree { Tree { code: @code ^ (other.code & 1) } }

// Converts a coordinate or a slot between this view and the node's forward one.
fn Tree.forward(self, index: u32) -> u32 { index ^ (u32(0) -% (@code & 1)) }

fn Tree.place(self, coordinate: u32) -> Place { Place.in_leaf(@code & ~1, @forward(coordinate)) }

type View {
  // The parent's view that runs in the same direction as this one.
  parent: Tree = empty,
  // Adding this to a coordinate gives the parent's. Above a root, that's a position in the chain.
  shift: u32 = 0,
  // One past the last key's coordinate, and the last child's slot. The other view has the start.
  end: u32 = 0,
  slot_end: u8 = 0,
  // A leaf's is 0.
  height: u8 = 0,
}

// `width` is the number of keys or children that fit in a node. It's a power of two, from 8 to 128.
pub type Nodes<width> {
  views: List<View>,
  // Each node's ids or children, at their forward coordinates or slots, modulo `width`.
  rings: List<[u32; width]>,
  unused: List<Tree>,
}

// Where a key is in its chain. `leaf` runs in the chain's direction.
pub data Location { root: Tree, leaf: Tree, position: Int, is_loop: Bool }

pub fn Nodes.new() -> Nodes<width> { Nodes { views: [], rings: [], unused: [] } }

// Returns a node that has nothing in it.
inline fn Nodes.add(edit self, height: Int) -> Tree {
  tree = @unused.pop() else @grow()
  @views[tree.code] = View { height: u8(height) }
  @views[tree.reversed().code] = View { height: u8(height) }
  tree
}

// The first node is `empty`, which isn't needed until there's a second.
fn Nodes.grow(edit self) -> Tree {
  count = max(@rings.size + 1, 2)
  @views.grow_to(2 * count, View {})
  @rings.grow_to(count, [0; width])
  Tree { code: u32(@views.size - 2) }
}

fn Nodes.discard(edit self, tree: Tree) { @unused.push(tree) }

fn Nodes.start(self, tree: Tree) -> u32 { u32(0) -% @end(tree.reversed()) }

fn Nodes.end(self, tree: Tree) -> u32 { @views[tree.code].end }

fn Nodes.slot_end(self, tree: Tree) -> u32 { @views[tree.code].slot_end }

// The number of keys in a tree.
pub fn Nodes.size(self, tree: Tree) -> Int { @end(tree) -% @start(tree) }

fn Nodes.height(self, tree: Tree) -> Int { @views[tree.code].height }

fn Nodes.child_count(self, tree: Tree) -> Int {
  @views[tree.code].slot_end +% @views[tree.reversed().code].slot_end
}

// The number of keys in a leaf, or of children in a branch.
fn Nodes.count(self, tree: Tree, height: Int) -> Int {
  if height == 0 { @size(tree) } else { @child_count(tree) }
}

fn cell<width>(tree: Tree, index: u32) -> Int { Int(tree.forward(index)) & (width - 1) }

fn Nodes.id(self, leaf: Tree, coordinate: u32) -> Id {
  @rings[leaf.node()][cell<width>(leaf, coordinate)]
}

fn Nodes.child(self, tree: Tree, slot: u32) -> Tree {
  Tree { code: @rings[tree.node()][cell<width>(tree, slot)] }.within(tree)
}

fn Nodes.last_child(self, tree: Tree) -> Tree { @child(tree, @slot_end(tree) -% 1) }

// Moves a tree's back by this many keys and children, which are negative for it to shrink.
inline fn Nodes.resize(edit self, tree: Tree, keys: Int, children: Int) {
  edit view = @views[tree.code]
  view.end +%= u32.wrap(keys)
  view.slot_end +%= u8.wrap(children)
}

inline fn Nodes.pop(edit self, tree: Tree) -> Tree {
  child = @last_child(tree)
  @resize(tree, -@size(child), -1)
  child
}

// Adds a child at the back of a branch that has room.
inline fn Nodes.push(edit self, tree: Tree, child: Tree) {
  @rings[tree.node()][cell<width>(tree, @slot_end(tree))] = child.within(tree).code
  hang(edit @views, child, tree, shift: @end(tree) -% @start(child))
  @resize(tree, @size(child), 1)
}

inline fn hang(edit views: [View], child: Tree, parent: Tree, shift: u32) {
  edit view = views[child.code]
  (view.parent, view.shift) = (parent, shift)
  edit other = views[child.reversed().code]
  (other.parent, other.shift) = (parent.reversed(), u32(0) -% shift)
}

// Makes a tree a whole chain. Its keys can't be located until this is called.
pub fn Nodes.make_root(edit self, tree: Tree, is_loop: Bool) {
  hang(
    edit @views,
    tree,
    if is_loop { loop_mark } else { open_mark },
    shift: u32(0) -% @start(tree),
  )
}

// Returns a new leaf with these keys.
pub fn Nodes.add_leaf(edit self, ids: [Id], edit places: [Place]) -> Tree {
  require ids.size <= width

  leaf = @add(height: 0)
  @resize(leaf, ids.size, 0)
  edit ring = @rings[leaf.node()]
  for at, id in ids {
    ring[cell<width>(leaf, u32(at))] = id
    places[id] = leaf.place(u32(at))
  }

  leaf
}

// Frees a leaf, and copies its keys out in order. They still need new places.
pub fn Nodes.remove_leaf(edit self, leaf: Tree, edit ids: [Id]) {
  require @height(leaf) == 0, ids.size == @size(leaf)

  start = @start(leaf)
  for at, edit id in ids { id = @id(leaf, start +% u32(at)) }
  @discard(leaf)
}

// Gives the key at this place another id.
pub fn Nodes.rename(edit self, place: Place, id: Id) {
  leaf = Tree { code: place.leaf() }
  @rings[leaf.node()][cell<width>(leaf, place.coordinate())] = id
}

// Moves keys or children one at a time from the back of one node to the back of another, as between
// two stacks.
inline fn Nodes.pour(
  edit self,
  from: Tree,
  to: Tree,
  height: Int,
  count: Int,
  edit places: [Place],
) {
  if height == 0 {
    @pour_keys(from, to, count, edit places)
  } else {
    @pour_children(from, to, count)
  }
}

fn Nodes.pour_keys(edit self, from: Tree, to: Tree, count: Int, edit places: [Place]) {
  var source = from.forward(@end(from) -% 1), target = to.forward(@end(to))
  (source_step, target_step) = (from.forward(0) | 1, to.forward(0) | 1)
  @rings.edit_two(from.node(), to.node(), (sources, targets) => {
    for _ in 0..count {
      id = sources[Int(source) & (width - 1)]
      targets[Int(target) & (width - 1)] = id
      places[id] = Place.in_leaf(to.code & ~1, target)
      source -%= source_step
      target +%= target_step
    }
  })

  @resize(from, -count, 0)
  @resize(to, count, 0)
}

// The children keep their direction, so they now hang from the front of the other view of `to`.
fn Nodes.pour_children(edit self, from: Tree, to: Tree, count: Int) {
  if count == 0 { return }

  parent = to.reversed()
  distance = @start(parent) -% @end(from)
  var source = @slot_end(from), target = @slot_end(to), child = empty
  edit views = @views[..]
  @rings.edit_two(from.node(), to.node(), (sources, targets) => {
    for _ in 0..count {
      source -%= 1
      child = Tree { code: sources[cell<width>(from, source)] }.within(from)
      targets[cell<width>(to, target)] = child.within(parent).code
      hang(edit views, child, parent, shift: views[child.code].shift +% distance)
      target +%= 1
    }
  })

  keys = Int(@start(parent) -% @start_in_parent(child))
  @resize(from, -keys, -count)
  @resize(to, keys, count)
}

fn Nodes.start_in_parent(self, child: Tree) -> u32 { @start(child) +% @views[child.code].shift }

// The slot of the child that has the key at this position in a branch. Children differ in size by
// no more than a few times, so this guesses as if they were equal, and then walks the rest.
inline fn Nodes.slot_at(self, tree: Tree, position: Int) -> u32 {
  start = @start(tree)
  var slot = u32.wrap(position * @child_count(tree) / @size(tree)) -% @slot_end(tree.reversed())
  while @start_in_parent(@child(tree, slot)) -% start > position { slot -%= 1 }
  loop {
    child = @child(tree, slot)
    if @end(child) +% @views[child.code].shift -% start > position { return slot }
    slot +%= 1
  }
}

// How many of a branch's children are wholly among its last `keys` keys, which aren't all of them.
inline fn Nodes.children_within(self, tree: Tree, keys: Int) -> Int {
  @slot_at(tree.reversed(), keys) +% @slot_end(tree)
}

pub inline fn Nodes.locate(self, place: Place) -> Location {
  leaf = Tree { code: place.leaf() }
  var root = leaf, at = leaf, coordinate = place.coordinate()
  while @views.get(at.code) is some(view) {
    coordinate +%= view.shift
    (root, at) = (at, view.parent)
  }

  Location {
    root: root.within(at),
    leaf: leaf.within(at),
    position: at.forward(coordinate),
    is_loop: at.code >= loop_mark.code,
  }
}

// The key at a position in a tree.
pub fn Nodes.id_at(self, tree: Tree, position: Int) -> Id {
  var at = tree, coordinate = @start(tree) +% u32(position)
  for _ in 0..@height(tree) {
    at = @child(at, @slot_at(at, coordinate -% @start(at)))
    coordinate -%= @views[at.code].shift
  }

  @id(at, coordinate)
}

// Starts fetching the ids around a place, while the walk up its tree finds which way they run.
pub inline fn Nodes.prefetch(self, place: Place) {
  @rings[place.leaf() >> 1].prefetch(Int(place.coordinate()) & (width - 1))
}

pub fn Nodes.prefetch_leaf(self, place: Place) { @rings.prefetch(place.leaf() >> 1) }

// The key that many steps from a place, if it's in the same leaf.
pub inline fn Nodes.id_in_leaf(self, leaf: Tree, place: Place, steps: Int) -> Id? {
  if (steps <= -width) | (steps >= width) { return none }
  forward = Tree { code: place.leaf() }
  coordinate = leaf.forward(leaf.forward(place.coordinate()) +% u32.wrap(steps))
  if coordinate -% @start(forward) >= @size(forward) { return none }
  @rings[forward.node()][Int(coordinate) & (width - 1)]
}

// Whether a place is the first or the last in its leaf.
pub fn Nodes.is_at_leaf_end(self, place: Place) -> Bool {
  leaf = Tree { code: place.leaf() }
  (place.coordinate() == @start(leaf)) | (place.coordinate() +% 1 == @end(leaf))
}

// The key at a tree's back.
pub fn Nodes.last_id(self, tree: Tree) -> Id {
  var at = tree
  for _ in 0..@height(tree) { at = @last_child(at) }
  @id(at, @end(at) -% 1)
}

// Adds a tree's keys to a list, in order.
pub fn Nodes.list(self, tree: Tree, edit ids: List<Id>) {
  if @height(tree) == 0 {
    start = @start(tree)
    for at in 0..@size(tree) { ids.push(@id(tree, start +% u32(at))) }
    return
  }

  for at in 0..@child_count(tree) {
    // allow(may-not-terminate): each call goes a level down a balanced tree
    @list(@child(tree, u32(at) -% @slot_end(tree.reversed())), edit ids)
  }
}

pub spec fn Nodes.is_valid(self) -> Bool {
  @views.size == 2 * @rings.size
    and (@views.is_empty() or @size(empty) == 0)
    and @unused.all(tree => 2 <= tree.code < @views.size)
}

// Whether this key is at this place, and the ways up and down its tree agree on its position and
// on those of its neighbors.
pub spec fn Nodes.holds(self, place: Place, id: Id, places: [Place]) -> Bool {
  Location { root, position, .. } = @location(place) else return false
  position < @size(root)
    and @id_at(root, position) == id
    and every near in max(position - 1, 0)..min(position + 2, @size(root)) {
      places.get(@id_at(root, near)) is some(other)
        and @location(other) is some(found)
        and found.root == root
        and found.position == near
    }
}

spec fn Nodes.location(self, place: Place) -> Location? {
  if place.is_in_row() or not @leads_to_root(Tree { code: place.leaf() }, height: 0) { return none }
  @locate(place)
}

spec fn Nodes.leads_to_root(self, tree: Tree, height: Int) -> Bool {
  decreases max(0, 256 - height)

  if not 2 <= tree.code < @views.size or @height(tree) != height { return false }
  parent = @views[tree.code].parent
  parent.code >= open_mark.code or @leads_to_root(parent, height + 1)
}
