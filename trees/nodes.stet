// The nodes of B-trees that only ever change at their ends.
//
// A leaf is a ring of keys' ids, and a branch is a ring of children. Each node counts the keys
// below it in coordinates of its own, which may start anywhere and wrap around at 2^32. So a node
// grows or shrinks at either end without renumbering what stays.
//
// A node can be read in either direction, and has a view for each. The key at coordinate c in one
// view is at ~c in the other, and so is the child in slot c. A subtree is reversed by hanging it
// from its other view, and nothing here has to branch on a direction, which would be unpredictable.

part nodes_balance
part nodes_marks
part proofs/nodes_rules
part proofs/nodes_lemmas
part proofs/nodes_walks
part proofs/nodes_fullness
part proofs/nodes_frames

import ../limits { max_keys, out_of_room }
import ./marks { Frame, Marks }
import ./places { Id, Place, are_distinct, renamed }

// A node and the direction that it's read in, which is the index of a view.
pub type Tree { code: u32 }

pub const empty = Tree { code: 0 }

// A root's parent is one of these, which have no views.
const open_parent = Tree { code: 0xffff_fffc }
const loop_parent = Tree { code: 0xffff_fffe }

// A place has 31 bits for its leaf's view.
const max_nodes = 1 << 30

fn Tree.node(self) -> Int { @code >> 1 }

pub fn Tree.is_empty(self) -> Bool { @code <= 1 }

pub fn Tree.reversed(self) -> Tree {
  claim result.node() == @node() and result.is_backward() != @is_backward()

  Tree { code: @code ^ 1 }
}

pub fn Tree.reversed_if(self, is_reversed: Bool) -> Tree {
  claim result == if is_reversed { @reversed() } else { self }

  Tree { code: @code ^ u32(is_reversed) }
}

// This tree, turned around if `other` is read backward.
fn Tree.within(self, other: Tree) -> Tree {
  claim result == if other.is_backward() { @reversed() } else { self }

  Tree { code: @code ^ (other.code & 1) }
}

// Converts a coordinate or a slot between this view and the node's forward one.
fn Tree.forward(self, index: u32) -> u32 {
  claim result == if @is_backward() { u32.max_value() - index } else { index }

  index ^ (u32(0) -% (@code & 1))
}

fn Tree.place(self, coordinate: u32) -> Place { Place.in_leaf(@code & ~1, @forward(coordinate)) }

type View {
  // The parent's view that runs in the same direction as this one.
  parent: Tree = empty,
  // Adding this to a coordinate gives the parent's. Above a root, that's a position in the chain.
  shift: u32 = 0,
  // One past the last key's coordinate, and the last child's slot. The other view has the start.
  end: u32 = 0,
  slot_end: u8 = 0,
  // A leaf's is 0.
  height: u8 = 0,
}

// `width` is the number of keys or children that fit in a node. It's a power of two, from 8 to 128.
pub type Nodes<width> {
  views: List<View>,
  // Each node's ids or children, at their forward coordinates or slots, modulo `width`.
  rings: List<[u32; width]>,
  unused: List<Tree>,
  marks: Marks,
  // What each node is used for, and the keys below each view, in its order.
  roles: ProofOnly<List<Role>>,
  contents: ProofOnly<List<List<Id>>>,
  // Each key's mark, and the frame that converts to those from each node's.
  true_marks: ProofOnly<List<Int>>,
  true_frames: ProofOnly<List<Frame>>,
}

// Where a key is in its chain. `leaf` runs in the chain's direction.
pub data Location { root: Tree, leaf: Tree, position: Int, is_loop: Bool }

internal fn Nodes.new() -> Nodes<width> {
  claim every places: List<Place> { result.is_valid_for(places) }
  claim not result.has_marks()

  Nodes {
    views: [],
    rings: [],
    unused: [],
    marks: Marks.new(),
    roles: proof_only([]),
    contents: proof_only([]),
    true_marks: proof_only([]),
    true_frames: proof_only([]),
  }
}

// Returns a node that has nothing in it.
inline fn Nodes.add(edit self, height: Int) -> Tree {
  spec was = old self
  proved require @is_wired() and 0 <= height <= u8.max_value()
  claim never panics except [out_of_room]
  claim before out_of_room() { was.unused.is_empty() and was.rings.size >= 1 << 30 }
  claim @is_wired() and @keeps_places(was) and @keeps_roots(was, empty, empty)
  claim @is_root(result) and not was.is_live(result) and @height_of(result) == height
  claim @keys(result).is_empty() and @start_of(result) == 0
  claim @keeps_marks(was)

  tree = @unused.pop() else @grow()
  prove 2 <= tree.code < @views.size and not was.is_live(tree) and was.role(tree) is not :below
  @views[tree.code] = View { height: u8(height) }
  @views[tree.reversed().code] = View { height: u8(height) }
  @contents = proof_only(@with_keys(tree, []))
  @roles = proof_only(@roles.with_item_at(tree.node(), :top))
  prove @is_laid_out()
  prove @is_sound(tree)
  proof stays_wired(was, self, tree, tree)
  proof roots_are_kept(was, self, tree, tree)
  proof root_stays_marked(was, self, tree)
  tree
}

// The first node is `empty`, which isn't needed until there's a second.
fn Nodes.grow(edit self) -> Tree {
  spec was = old self
  proved require @is_laid_out()
  claim never panics except [out_of_room]
  claim @is_laid_out() and @unused == was.unused
  claim 2 <= result.code < @views.size and was.views.size <= result.code
  claim every tree: Tree { @role(tree) == was.role(tree) }
  claim every tree: Tree {
    if was.is_live(tree) { @is_kept(was, tree) }
  }

  count = max(@rings.size + 1, 2)
  if count > max_nodes { out_of_room() }
  @views.grow_to(2 * count, View {})
  @rings.grow_to(count, [0; width])
  @contents = proof_only(range_list(0, 2 * count).map(code => @contents.get(code) else []))
  @roles = proof_only(range_list(0, count).map(node => @roles.get(node) else :unused(-1)))
  Tree { code: u32(@views.size - 2) }
}

fn Nodes.discard(edit self, tree: Tree) {
  spec was = old self
  proved require @is_wired() and @is_root(tree)
  claim never panics
  claim @is_wired() and @keeps_places(was) and @keeps_roots(was, tree, tree) and not @is_live(tree)
  claim @keeps_marks(was)

  @roles = proof_only(@roles.with_item_at(tree.node(), :unused(@unused.size)))
  @unused.push(tree)
  proof stays_wired(was, self, tree, tree)
  proof roots_are_kept(was, self, tree, tree)
  proof root_stays_marked(was, self, tree)
}

// These small readers are `inline`, so that a proof in another project judges them at each call.
inline fn Nodes.start(self, tree: Tree) -> u32 { u32(0) -% @end(tree.reversed()) }

inline fn Nodes.end(self, tree: Tree) -> u32 { @views[tree.code].end }

inline fn Nodes.slot_end(self, tree: Tree) -> u32 { @views[tree.code].slot_end }

// The number of keys in a tree.
internal fn Nodes.size(self, tree: Tree) -> Int {
  proved require tree.code < @views.size and tree.reversed().code < @views.size
  claim never panics
  claim result == @size_of(tree)

  @end(tree) -% @start(tree)
}

inline fn Nodes.height(self, tree: Tree) -> Int { @views[tree.code].height }

inline fn Nodes.child_count(self, tree: Tree) -> Int {
  @views[tree.code].slot_end +% @views[tree.reversed().code].slot_end
}

// The number of keys in a leaf, or of children in a branch.
fn Nodes.count(self, tree: Tree, height: Int) -> Int {
  proved require tree.code < @views.size and tree.reversed().code < @views.size
  claim never panics
  claim result == if height == 0 { @size_of(tree) } else { @kid_count(tree) }

  if height == 0 { @size(tree) } else { @child_count(tree) }
}

fn cell<width>(tree: Tree, index: u32) -> Int {
  claim result == cell_of<width>(tree, index)

  Int(tree.forward(index)) & (width - 1)
}

inline fn Nodes.id(self, leaf: Tree, coordinate: u32) -> Id {
  @rings[leaf.node()][cell<width>(leaf, coordinate)]
}

inline fn Nodes.child(self, tree: Tree, slot: u32) -> Tree {
  Tree { code: @rings[tree.node()][cell<width>(tree, slot)] }.within(tree)
}

inline fn Nodes.last_child(self, tree: Tree) -> Tree { @child(tree, @slot_end(tree) -% 1) }

// Moves a tree's back by this many keys and children, which are negative for it to shrink.
inline fn Nodes.resize(edit self, tree: Tree, keys: Int, children: Int) {
  edit view = @views[tree.code]
  view.end +%= u32.wrap(keys)
  view.slot_end +%= u8.wrap(children)
}

inline fn Nodes.pop(edit self, tree: Tree) -> Tree {
  spec was = old self
  proved require @is_wired() and @is_root(tree) and @height_of(tree) > 0 and @size_of(tree) > 0
  claim never panics
  claim @is_wired() and @keeps_places(was) and @keeps_roots(was, tree, tree)
  claim @is_still_root(was, tree) and @kid_count(tree) == was.kid_count(tree) - 1
  claim result == was.kid(tree, @kid_count(tree)) and not was.is_root(result)
  claim @is_tree(result)
    and @height_of(result) == @height_of(tree) - 1
    and @has_body_of(was, result)
  claim was.fullness(tree) == @with_child(tree, result)
  claim @keys(tree) + @keys(result) == was.keys(tree)
  claim every index in 0..@kid_count(tree) {
    @kid(tree, index) == was.kid(tree, index)
      and @fill(@kid(tree, index)) == was.fill(was.kid(tree, index))
  }

  claim @keeps_marks(was)

  child = @last_child(tree)
  spec count = was.kid_count(tree) - 1
  proof last_child_is_held(was, tree)
  if @has_marks() { @marks.reframe(child.node(), @marks.frame(tree.node())) }
  @resize(tree, -@size(child), -1)
  @contents = proof_only(@with_keys(tree, @keys(tree)[..was.offset(tree, count)]))
  @roles = proof_only(@roles.with_item_at(child.node(), :top))
  prove @is_laid_out()
  prove @size_of(tree) == was.offset(tree, count) and @kid_count(tree) == count
  prove every index in 0..count { @is_kept(was, was.kid(tree, index)) } by {
    prove was.holds_child(tree, index)
    children_differ(was, tree, index, tree, count)
  }

  proof stays_sound_when_cut(was, self, tree)
  prove @changes_only(was, tree, tree)
  proof stays_wired(was, self, tree, tree)
  proof stays_placed(was, self, tree, tree)

  proof {
    roots_are_kept(was, self, tree, tree)
    children_stay_filled(was, self, tree, tree, tree)
    prove every index in 0..count { @kid(tree, index) == was.kid(tree, index) }
    prove @kids(tree) + [child] == was.kids(tree)
    child_adds_up(self, was, tree, child)
    pop_keeps_marks(was, self, tree, child)
  }

  child
}

// Adds a child at the back of a branch that has room.
inline fn Nodes.push(edit self, tree: Tree, child: Tree) {
  spec was = old self
  proved require @is_wired() and @is_root(tree) and @kid_count(tree) < width
  proved require @is_tree(child) and @height_of(child) == @height_of(tree) - 1
  proved require @keys(tree).size + @keys(child).size <= max_keys
  claim never panics
  claim @is_wired() and @keeps_places(was) and @keeps_roots(was, tree, child)
  claim @is_still_root(was, tree) and @kid_count(tree) == was.kid_count(tree) + 1
  claim @fullness(tree) == was.with_child(tree, child)
  claim @kid(tree, was.kid_count(tree)) == child and @fill(child) == was.fill(child)
  claim was.kid_count(tree) == 0
    or (@kid(tree, 0) == was.kid(tree, 0) and @fill(@kid(tree, 0)) == was.fill(was.kid(tree, 0)))
  claim @keys(tree) == was.keys(tree) + was.keys(child)
  claim @keeps_marks(was)

  @rings[tree.node()][cell<width>(tree, @slot_end(tree))] = child.within(tree).code
  hang(edit @views, child, tree, shift: @end(tree) -% @start(child))
  @resize(tree, @size(child), 1)
  if @has_marks() {
    @marks.reframe(child.node(), @marks.frame(tree.node()).inverse())
  }

  @contents = proof_only(@with_keys(tree, @keys(tree) + @keys(child)))
  @roles = proof_only(@roles.with_item_at(child.node(), :below))
  proof {
    count = was.kid_count(tree)
    prove was.is_sound(tree) and was.is_sound(child)
    prove @is_laid_out()
    prove @changes_only(was, tree, child) and @has_body_of(was, child)
    prove @kid_count(tree) == count + 1 and @is_paired(tree)
    prove every index in 0..count { @kid(tree, index) == was.kid(tree, index) }
    prove every index in 0..count { @is_kept(was, was.kid(tree, index)) } by {
      prove was.holds_child(tree, index)
    }

    prove @kid(tree, count) == child
    prove @offset(tree, count) == was.size_of(tree)
    prove @holds_child(tree, count)
    stays_sound_when_grown(was, self, tree)
    stays_sound(was, self, child)
    stays_wired(was, self, tree, child)
    stays_placed(was, self, tree, child)
    roots_are_kept(was, self, tree, child)
    only_moves(was, self, tree, child)
    children_stay_filled(was, self, tree, tree, tree)
    child_adds_up(was, self, tree, child)
    push_keeps_marks(was, self, tree, child)
  }
}

inline fn hang(edit views: [View], child: Tree, parent: Tree, shift: u32) {
  edit view = views[child.code]
  (view.parent, view.shift) = (parent, shift)
  edit other = views[child.reversed().code]
  (other.parent, other.shift) = (parent.reversed(), u32(0) -% shift)
}

// Makes a tree a whole chain. Its keys can't be located until this is called.
internal fn Nodes.make_root(edit self, tree: Tree, is_loop: Bool) {
  spec was = old self
  proved require @is_wired() and @is_root(tree) and @is_balanced(tree)
  claim never panics
  claim @is_wired() and @keeps_places(was) and @keeps_roots(was, tree, tree)
  claim @is_chain(tree, is_loop) and @keys(tree) == was.keys(tree)
  claim @keeps_marks(was)

  hang(
    edit @views,
    tree,
    if is_loop { loop_parent } else { open_parent },
    shift: u32(0) -% @start(tree),
  )
  proof {
    prove @is_laid_out()
    prove @changes_only(was, tree, tree) and @has_body_of(was, tree)
    stays_sound(was, self, tree)
    stays_wired(was, self, tree, tree)
    stays_placed(was, self, tree, tree)
    roots_are_kept(was, self, tree, tree)
    only_moves(was, self, empty, tree)
    root_stays_marked(was, self, tree)
  }
}

// Returns a new leaf with these keys.
internal fn Nodes.add_leaf(edit self, ids: [Id], edit places: [Place]) -> Tree {
  require ids.size <= width
  spec was = old self
  proved require @is_valid_for(places) and are_distinct(ids)
  proved require every id in ids { id < places.size and places[id].is_in_row() }
  claim never panics except [out_of_room]
  claim @is_valid_for(places) and @keeps_roots(was, empty, empty)
  claim @is_root(result) and not was.is_root(result) and @keys(result) == ids
  claim @is_balanced(result) and @height_of(result) == 0
  claim @stays_marked(was) and every id: Id { ids.has(id) or @mark(id) == was.mark(id) }
  claim every id, place in places { place == (old places)[id] or ids.has(Id(id)) }

  leaf = @add(height: 0)
  spec added = self
  @resize(leaf, ids.size, 0)
  edit ring = @rings[leaf.node()]
  for at, id in ids {
    invariant every done in 0..at { ring[cell_of<width>(leaf, done)] == ids[done] }
    invariant every done in 0..at { places[ids[done]] == leaf.place(u32(done)) }
    invariant every other, place in places { place == (old places)[other] or ids.has(Id(other)) }

    ring[cell<width>(leaf, u32(at))] = id
    places[id] = leaf.place(u32(at))
  }

  @contents = proof_only(@with_keys(leaf, ids))
  @true_marks = proof_only(@marks_in(leaf, ids))
  proof {
    prove @is_laid_out()
    prove @changes_only(added, leaf, leaf)
    prove every at, id in ids { @key_at(leaf, at) == id }
    prove @is_sound(leaf)
    stays_wired(added, self, leaf, leaf)
    prove @places_keys(leaf, places)
    placed_again(added, self, leaf, leaf, old places, places)
    roots_are_kept(added, self, leaf, leaf)
    is_balanced_both_ways(self, leaf)
    if added.has_marks() and added.is_marked() {
      prove added.frames_roots()
      prove @marks_node(leaf)
      leaves_stay_marked(added, self, leaf, leaf, old places)
    }
  }

  leaf
}

// Frees a leaf, and copies its keys out in order. They still need new places.
internal fn Nodes.remove_leaf(edit self, leaf: Tree, edit ids: [Id]) {
  spec was = old self
  proved require @is_wired() and @is_root(leaf)
  proved require @height_of(leaf) == 0 and ids.size == @keys(leaf).size
  claim never panics
  claim @is_wired() and @keeps_places(was) and @keeps_roots(was, leaf, leaf)
  claim ids == was.keys(leaf)
  claim every places: List<Place> {
    if was.is_placed(places) {
      every id in ids { id < places.size and not @has_place(places[id]) }
    }
  }

  claim @keeps_marks(was)

  start = @start(leaf)
  for at, edit id in ids {
    invariant every done in 0..at { ids[done] == @key_at(leaf, done) }

    id = @id(leaf, start +% u32(at))
  }

  prove @is_sound(leaf)
  @discard(leaf)
  prove every places: List<Place> {
    if was.is_placed(places) {
      every id in ids { id < places.size and not @has_place(places[id]) }
    }
  } by {
    leaf_is_placed(was, leaf, places)
  }
}

// Gives a key the id of one that isn't in a tree, and swaps their places.
internal fn Nodes.rename(edit self, from: Id, to: Id, edit places: [Place]) {
  spec was = old self
  proved require @is_valid_for(places) and @has_key(places, from)
  proved require to < places.size and places[to].is_in_row()
  claim never panics
  claim @is_valid_for(places) and @has_renamed(was, from, to) and @keeps_all_balanced(was)
  claim @stays_marked(was)
  claim every id: Id {
    @mark(id) == was.mark(if id == to { from } else { id })
  }

  claim places
    == (old places).with_item_at(from, (old places)[to]).with_item_at(to, (old places)[from])

  place = places[from]
  leaf = Tree { code: place.leaf() }
  @rings[leaf.node()][cell<width>(leaf, place.coordinate())] = to
  places.swap(from, to)
  if @has_marks() { @marks.store(to, @marks.in_leaf(from)) }
  @contents = proof_only(@contents.map(keys => renamed(keys, from, to)))
  @true_marks = proof_only(@with_mark(to, @mark(from)))
  proof {
    prove every tree: Tree { @keys(tree) == renamed(was.keys(tree), from, to) }
    prove @is_laid_out()
    prove every tree: Tree {
      if @is_live(tree) {
        @is_sound(tree)
          and @keeps_shape(was, tree)
          and (@height_of(tree) > 0 or @places_keys(tree, places))
      }
    } by {
      if @height_of(tree) > 0 {
        renamed_branch_is_sound(was, self, tree, from, to)
      } else {
        renamed_leaf_is_sound(was, self, tree, from, to, old places)
      }
    }

    stays_balanced(was, self, empty, empty)
    rename_keeps_marks(was, self, from, to, old places)
  }
}

// Moves keys or children one at a time from the back of one node to the back of another, as between
// two stacks.
inline fn Nodes.pour(
  edit self,
  from: Tree,
  to: Tree,
  height: Int,
  count: Int,
  edit places: [Place],
) {
  spec was = old self
  proved require @is_valid_for(places) and @can_pour(from, to, count) and height == @height_of(from)
  claim never panics
  claim @is_valid_for(places)
    and keeps_rows(old places, places)
    and @has_poured(was, from, to, count)
  claim @keeps_marks(was)

  if height == 0 {
    @pour_keys(from, to, count, edit places)
  } else {
    @pour_children(from, to, count)
  }
}

fn Nodes.pour_keys(edit self, from: Tree, to: Tree, count: Int, edit places: [Place]) {
  spec was = old self
  proved require @is_valid_for(places) and @can_pour(from, to, count) and @height_of(from) == 0
  claim never panics
  claim @is_valid_for(places)
    and keeps_rows(old places, places)
    and @has_poured(was, from, to, count)
  claim @keeps_marks(was)

  spec before = places
  spec moved = @keys(from.reversed())[..count]
  spec size = @size_of(to)
  proof leaf_is_placed(was, from.reversed(), places)
  proof leaf_is_placed(was, to, places)
  if @has_marks() {
    @reframe_keys(from.reversed(), count, @marks.crossing(from.node(), to.node()))
  }

  var source = from.forward(@end(from) -% 1), target = to.forward(@end(to))
  (source_step, target_step) = (from.forward(0) | 1, to.forward(0) | 1)
  prove source_step == if from.is_backward() { u32.max_value() } else { 1 }
  prove target_step == if to.is_backward() { u32.max_value() } else { 1 }
  @rings.edit_two(from.node(), to.node(), (sources, targets) => {
    for _done in 0..count {
      invariant source == from.reversed().forward(was.coordinate(from.reversed(), _done))
      invariant target == to.forward(was.coordinate(to, size + _done))
      invariant every at in 0..size { targets[was.key_cell(to, at)] == was.keys(to)[at] }
      invariant every at in 0.._done { targets[was.key_cell(to, size + at)] == moved[at] }
      invariant every at in 0.._done { places[moved[at]] == was.place_at(to, size + at) }
      invariant every id, place in places { place == before[id] or moved.has(Id(id)) }

      prove Int(source) & (width - 1) == was.key_cell(from.reversed(), _done)
      prove Int(target) & (width - 1) == was.key_cell(to, size + _done)
      id = sources[Int(source) & (width - 1)]
      prove id == was.key_at(from.reversed(), _done) and id == moved[_done]
      targets[Int(target) & (width - 1)] = id
      places[id] = Place.in_leaf(to.code & ~1, target)
      source -%= source_step
      target +%= target_step
    }
  })

  @resize(from, -count, 0)
  @resize(to, count, 0)
  @contents = proof_only(@with_keys(from, @keys(from)[..@keys(from).size - count]))
  @contents = proof_only(@with_keys(to, @keys(to) + moved))
  proof {
    prove @is_laid_out()
    prove @changes_only(was, from, to)
    prove @start_of(from) == was.start_of(from) and @start_of(to) == was.start_of(to)
    prove @is_paired(from) and @is_paired(to)
    leaf_is_placed(was, from, before)
    prove every at, id in @keys(from) { @key_at(from, at) == id } by {
      prove was.key_at(from, at) == id
    }

    prove every at, id in @keys(to) { @key_at(to, at) == id } by {
      if at >= size { prove id == moved[at - size] }
    }

    prove @is_sound(from) and @is_sound(to)
    stays_wired(was, self, from, to)
    prove @places_keys(from, places)
    prove @places_keys(to, places)
    placed_again(was, self, from, to, before, places)
    roots_are_kept(was, self, from, to)
    poured_keys_keep_marks(was, self, from, to, count, before)
  }
}

fn Nodes.pour_children(edit self, from: Tree, to: Tree, count: Int) {
  spec was = old self
  spec back = from.reversed()
  proved require @is_wired() and @can_pour(from, to, count) and @height_of(from) > 0
  claim never panics
  claim @is_wired() and @keeps_places(was) and @has_poured(was, from, to, count)
  claim if count < was.kid_count(from) {
    @keys(to).size == was.keys(to).size + was.offset(back, count)
      and @keys(@kid(from, @kid_count(from) - 1)).size == was.keys(was.kid(back, count)).size
  }

  claim @keeps_marks(was)

  prove was.is_sound(from) and was.is_sound(back) and was.is_sound(to)
  if count == 0 {
    proof if 0 < was.kid_count(from) {
      prove was.holds_child(back, 0)
      child_mirrors(was, back, was.kid_count(from) - 1)
    }

    return
  }

  child = @move_children(from, to, count)
  spec copied = self
  if @has_marks() {
    had = @child_count(to)
    proof moved_children_differ(was, self, from, to, count)
    @reframe_children(to, had, had + count, @marks.crossing(from.node(), to.node()))
  }

  prove was.holds_child(back, count - 1) and was.is_rehung(@views, back, to, count - 1)
  keys = Int(@start(to.reversed()) -% @start_in_parent(child))
  prove keys == was.end_offset(back, count - 1)
  @resize(from, -keys, -count)
  @resize(to, keys, count)
  @contents = proof_only(@with_keys(from, was.keys(from)[..was.size_of(from) - keys]))
  @contents = proof_only(@with_keys(to, was.keys(to) + was.keys(back)[..keys]))
  proof {
    prove @is_laid_out()
    prove @differs_only_at(copied, from, to)
    prove @is_resized(was, from, -keys, -count)
    prove @is_resized(was, to, keys, count)
    children_have_moved(was, copied, self, from, to, count)
    poured_children_keep_marks(was, copied, self, from, to, count)
  }
}

// Copies children to the ring of `to`, and returns the last that moved. They keep their direction,
// so they now hang from the front of the other view of `to`.
inline fn Nodes.move_children(edit self, from: Tree, to: Tree, count: Int) -> Tree {
  spec was = old self
  spec back = from.reversed()
  spec had = was.kid_count(to)
  proved require @is_wired() and @can_pour(from, to, count) and @height_of(from) > 0 and count > 0
  claim never panics
  claim result == was.kid(back, count - 1).reversed() and @has_copied(was, from, to, count)

  proof {
    is_in_range(was, from)
    is_in_range(was, to)
  }

  parent = to.reversed()
  distance = @start(parent) -% @end(from)
  var source = @slot_end(from), target = @slot_end(to), child = empty
  edit views = @views[..]
  @rings.edit_two(from.node(), to.node(), (sources, targets) => {
    for _done in 0..count {
      invariant source == was.slot_end_of(from) -% u32.wrap(_done)
        and target == was.slot_end_of(to) +% u32.wrap(_done)
      invariant _done == 0 or child == was.kid(back, _done - 1).reversed()
      invariant every at in 0..had {
        targets[was.kid_cell(to, at)] == was.kid(to, at).within(to).code
      }

      invariant every at in had..had + _done {
        targets[was.kid_cell(to, at)] == was.kid(back, at - had).within(to).code
      }

      invariant was.are_rehung(views, back, to, _done)

      source -%= 1
      child = Tree { code: sources[cell<width>(from, source)] }.within(from)
      prove child == was.kid(back, _done).reversed()
      prove was.holds_child(back, _done) by { is_in_range(was, back) }
      prove cell_of<width>(to, target) == was.kid_cell(to, had + _done)
      spec before = views
      targets[cell<width>(to, target)] = child.within(parent).code
      hang(edit views, child, parent, shift: views[child.code].shift +% distance)
      proof one_more_is_rehung(was, before, views, back, to, _done)
      target +%= 1
    }
  })

  prove every at in 0..had + count {
    @kid(to, at) == Tree { code: @rings[to.node()][was.kid_cell(to, at)] }.within(to)
  }

  child
}

inline fn Nodes.start_in_parent(self, child: Tree) -> u32 {
  @start(child) +% @views[child.code].shift
}

// The slot of the child that has the key at this position in a branch. Children differ in size by
// no more than a few times, so this guesses as if they were equal, and then walks the rest.
inline fn Nodes.slot_at(self, tree: Tree, position: Int) -> u32 {
  proved require @is_wired() and @is_live(tree) and @height_of(tree) > 0
  proved require 0 <= position < @size_of(tree)
  claim terminates
  claim never panics
  claim @covers(tree, @index_of(tree, result), position)

  prove @is_laid_out() and @is_sound(tree)
  start = @start(tree)
  proof guess_is_in_range(position, @kid_count(tree), @size_of(tree))
  var slot = u32.wrap(position * @child_count(tree) / @size(tree)) -% @slot_end(tree.reversed())
  loop {
    invariant @index_of(tree, slot) < @kid_count(tree)
    decreases @index_of(tree, slot)

    proof slot_is_indexed(self, tree, slot)
    if @start_in_parent(@child(tree, slot)) -% start <= position { break }
    slot -%= 1
  }

  loop {
    invariant @index_of(tree, slot) < @kid_count(tree)
    invariant @offset(tree, @index_of(tree, slot)) <= position
    decreases @kid_count(tree) - @index_of(tree, slot)

    proof slot_is_indexed(self, tree, slot)
    child = @child(tree, slot)
    if @end(child) +% @views[child.code].shift -% start > position { return slot }
    prove @index_of(tree, slot +% 1) == @index_of(tree, slot) + 1
    prove @are_in_order(tree, @index_of(tree, slot), @index_of(tree, slot) + 1)
    slot +%= 1
  }
}

// How many of a branch's children are wholly among its last `keys` keys, which aren't all of them.
inline fn Nodes.children_within(self, tree: Tree, keys: Int) -> Int {
  proved require @is_wired()
    and @is_live(tree)
    and @height_of(tree) > 0
    and 0 <= keys < @size_of(tree)
  claim never panics
  claim @covers(tree.reversed(), result, keys)

  @slot_at(tree.reversed(), keys) +% @slot_end(tree)
}

internal inline fn Nodes.locate(self, place: Place) -> Location {
  proved require @walk_from(place) is not none
  claim never panics
  claim terminates
  claim result == @walk_from(place)

  leaf = Tree { code: place.leaf() }
  var root = leaf, at = leaf, coordinate = place.coordinate()
  while @views.get(at.code) is some(view) {
    invariant @climb(root, at, coordinate) == @climb(leaf, leaf, place.coordinate())
    decreases if at.code < @views.size { 256 - @height_of(at) } else { 0 }

    coordinate +%= view.shift
    (root, at) = (at, view.parent)
  }

  Location {
    root: root.within(at),
    leaf: leaf.within(at),
    position: at.forward(coordinate),
    is_loop: at.code >= loop_parent.code,
  }
}

// The key at a position in a tree.
internal fn Nodes.id_at(self, tree: Tree, position: Int) -> Id {
  proved require @is_wired() and @is_root(tree) and 0 <= position < @keys(tree).size
  claim never panics
  claim result == @keys(tree)[position]

  @descend(tree, position, tracks_frame: false).0
}

// Walks down to the key at a position. With `tracks_frame`, it also returns the frame that converts
// that key's stored mark. It's `inline` so that a walk which needs no mark pays nothing for that.
inline fn Nodes.descend(self, tree: Tree, position: Int, tracks_frame: Bool) -> (Id, Frame) {
  proved require @is_wired() and @is_root(tree) and 0 <= position < @keys(tree).size
  proved require not tracks_frame or (@has_marks() and @is_marked())
  claim never panics
  claim result.0 == @keys(tree)[position]
  claim if tracks_frame {
    result.1.convert(@marks.in_leaf(result.0)) == @mark(result.0)
  }

  proof is_in_range(self, tree)
  var at = tree, coordinate = @start(tree) +% u32(position)
  var frame = if tracks_frame { @marks.frame(tree.node()) } else { Frame {} }
  for _depth in 0..@height(tree) {
    invariant @is_live(at) and @height_of(at) == @height_of(tree) - _depth
    invariant @keys(at).get(coordinate -% @start_of(at)) == @keys(tree)[position]
    invariant not tracks_frame or frame == @true_frame(at)

    proof is_in_range(self, at)
    spec (parent, inside) = (at, coordinate -% @start_of(at))
    slot = @slot_at(at, coordinate -% @start(at))
    proof slot_is_indexed(self, at, slot)
    prove not tracks_frame or @marks_node(at)
    at = @child(at, slot)
    coordinate -%= @views[at.code].shift
    if tracks_frame { frame = frame.after(@marks.frame(at.node())) }
    prove coordinate -% @start_of(at) == inside - @offset(parent, @index_of(parent, slot))
  }

  proof is_in_range(self, at)
  prove @key_at(at, coordinate -% @start_of(at)) == @keys(tree)[position]
  prove not tracks_frame or @marks_node(at)
  id = @id(at, coordinate)
  prove id == @keys(tree)[position] and @keys(at).has(id)
  (id, frame)
}

// Starts fetching the ids around a place, while the walk up its tree finds which way they run.
internal inline fn Nodes.prefetch(self, place: Place) {
  proved require @is_wired() and @has_place(place)
  claim never panics

  @rings[place.leaf() >> 1].prefetch(Int(place.coordinate()) & (width - 1))
}

internal fn Nodes.prefetch_leaf(self, place: Place) { @rings.prefetch(place.leaf() >> 1) }

// The key that many steps from a place, if it's in the same leaf.
internal inline fn Nodes.id_in_leaf(self, leaf: Tree, place: Place, steps: Int) -> Id? {
  proved require @is_wired() and @has_place(place)
  claim never panics
  claim if result is some(id) {
    @leaf_key(place, if leaf.is_backward() { -steps } else { steps }) == id
  }

  if (steps <= -width) | (steps >= width) { return none }
  forward = Tree { code: place.leaf() }
  coordinate = leaf.forward(leaf.forward(place.coordinate()) +% u32.wrap(steps))
  if coordinate -% @start(forward) >= @size(forward) { return none }
  spec position = Int(coordinate -% @start_of(forward))
  prove @is_sound(forward)
  prove position == @leaf_position(place) + if leaf.is_backward() { -steps } else { steps }
  @rings[forward.node()][Int(coordinate) & (width - 1)]
}

// Whether a place is the first or the last in its leaf.
internal fn Nodes.is_at_leaf_end(self, place: Place) -> Bool {
  proved require @is_wired() and @has_place(place)
  claim never panics
  claim result == (@leaf_key(place, -1) is none or @leaf_key(place, 1) is none)

  leaf = Tree { code: place.leaf() }
  (place.coordinate() == @start(leaf)) | (place.coordinate() +% 1 == @end(leaf))
}

// The key at a tree's back.
internal fn Nodes.last_id(self, tree: Tree) -> Id {
  proved require @is_wired() and @is_tree(tree)
  claim never panics
  claim result == @keys(tree).last()

  var at = tree
  for _depth in 0..@height(tree) {
    invariant @is_live(at) and @height_of(at) == @height_of(tree) - _depth
    invariant @keys(at).size > 0 and @keys(at).last() == @keys(tree).last()

    proof last_child_is_held(self, at)
    at = @last_child(at)
  }

  prove @is_sound(at) and @key_at(at, @size_of(at) - 1) == @keys(at).last()
  @id(at, @end(at) -% 1)
}

// Adds a tree's keys to a list, in order.
internal fn Nodes.list(self, tree: Tree, edit ids: List<Id>) {
  proved require @is_wired() and @is_live(tree)
  claim never panics except ["deep recursion"]
  claim terminates
  claim ids == old ids + @keys(tree)
  decreases @height_of(tree)

  prove @is_sound(tree)
  if @height(tree) == 0 {
    start = @start(tree)
    for at in 0..@size(tree) {
      invariant ids == old ids + @keys(tree)[..at]

      prove @key_at(tree, at) == @keys(tree)[at]
      ids.push(@id(tree, start +% u32(at)))
    }

    return
  }

  for at in 0..@child_count(tree) {
    invariant at > 0 or ids == old ids
    invariant at == 0 or @keys(tree)[..@end_offset(tree, at - 1)] == ids[old ids.size..]
    invariant (old ids).is_prefix_of(ids)

    prove @holds_child(tree, at) and (at == 0 or @are_in_order(tree, at - 1, at))

    // allow(deep-input): each call goes a level down a balanced tree
    @list(@child(tree, u32(at) -% @slot_end(tree.reversed())), edit ids)
  }
}
