// How the frames stand for the marks, and why each change to a tree keeps them in step.

part of nodes

internal spec fn Nodes.mark(self, id: Id) -> Int { @true_marks.get(id) else 0 }

spec fn Nodes.frame(self, tree: Tree) -> Frame { @marks.frame(tree.node()) }

spec fn Nodes.true_frame(self, tree: Tree) -> Frame { @true_frames.get(tree.node()) else Frame {} }

// Whether a node's true frame gives its keys their marks, or its children their true frames.
spec fn Nodes.marks_node(self, tree: Tree) -> Bool {
  opaque

  if @height_of(tree) == 0 {
    return every id in @keys(tree) { @mark(id) == @true_frame(tree).convert(@marks.in_leaf(id)) }
  }

  every index in 0..@kid_count(tree) {
    @true_frame(@kid(tree, index)) == @true_frame(tree).after(@frame(@kid(tree, index)))
  }
}

spec fn Nodes.frames_roots(self) -> Bool {
  every tree: Tree { @role(tree) is :below or @true_frame(tree) == @frame(tree) }
}

internal spec fn Nodes.is_marked(self) -> Bool {
  opaque

  @frames_roots() and every tree: Tree {
    if @is_live(tree) { @marks_node(tree) }
  }
}

// Whether the frames are right, if they're in use and they were right before.
internal spec fn Nodes.stays_marked(self, was: Nodes<width>) -> Bool {
  @has_marks() == was.has_marks() and (not was.has_marks() or not was.is_marked() or @is_marked())
}

internal spec fn Nodes.keeps_marks(self, was: Nodes<width>) -> Bool {
  @stays_marked(was) and @true_marks == was.true_marks
}

internal spec fn Nodes.changes_only_marks(self, was: Nodes<width>) -> Bool {
  @is_wired() and @keeps_places(was) and @keeps_roots(was, empty, empty) and @has_trees_of(was)
}

spec fn Nodes.has_trees_of(self, was: Nodes<width>) -> Bool {
  identical(self, Nodes {
    ..was,
    marks: @marks,
    true_marks: @true_marks,
    true_frames: @true_frames,
  })
}

spec fn Nodes.with_mark(self, id: Id, mark: Int) -> [Int] {
  range_list(0, 1 << 32)
    .map(other => if other == id { mark } else { @true_marks.get(other) else 0 })
}

// The marks once these keys are in a new leaf, whose frame is whatever that node last had.
spec fn Nodes.marks_in(self, leaf: Tree, ids: [Id]) -> [Int] {
  range_list(0, 1 << 32).map(number => {
    id = Id.wrap(number)
    if ids.has(id) { @frame(leaf).convert(@marks.in_leaf(id)) } else { @mark(id) }
  })
}

spec fn Nodes.converted_marks(self, ids: [Id], change: Frame) -> [Int] {
  range_list(0, 1 << 32).map(number => {
    id = Id.wrap(number)
    if ids.has(id) { change.convert(@mark(id)) } else { @mark(id) }
  })
}

spec fn Nodes.converted_frames(self, root: Tree, change: Frame) -> [Frame] {
  range_list(0, 1 << 31).map(node => {
    tree = Tree { code: u32.wrap(2 * node) }
    if @is_within(tree, root) { change.after(@true_frame(tree)) } else { @true_frame(tree) }
  })
}

spec fn Nodes.is_within(self, tree: Tree, root: Tree) -> Bool {
  opaque

  @is_live(tree) and any id in @keys(tree) { @keys(root).has(id) }
}

internal spec fn Nodes.has_converted(self, was: Nodes<width>, ids: [Id], change: Frame) -> Bool {
  every id: Id {
    @mark(id) == if ids.has(id) { change.convert(was.mark(id)) } else { was.mark(id) }
  }
}

spec fn Nodes.has_reframed_keys(self, was: Nodes<width>, ids: [Id], change: Frame) -> Bool {
  @marks.has_frames_of(was.marks) and every id: Id {
    @marks.in_leaf(id)
      == if ids.has(id) { change.convert(was.marks.in_leaf(id)) } else { was.marks.in_leaf(id) }
  }
}

spec fn Nodes.has_reframed_kids(
  self,
  was: Nodes<width>,
  tree: Tree,
  low: Int,
  high: Int,
  change: Frame,
) -> Bool {
  @marks.has_leaves_of(was.marks)
    and (every index in low..high {
      @frame(was.kid(tree, index)) == change.after(was.frame(was.kid(tree, index)))
    })
    and every other: Tree {
      @frame(other) == was.frame(other)
        or any index in low..high { was.kid(tree, index).shares_node(other) }
    }
}

spec fn Nodes.has_reframed(self, was: Nodes<width>, tree: Tree, change: Frame) -> Bool {
  @marks.has_leaves_of(was.marks) and every other: Tree {
    @frame(other)
      == if other.shares_node(tree) { change.after(was.frame(tree)) } else { was.frame(other) }
  }
}

internal proof fn only_marks_change<width>(was: Nodes<width>, now: Nodes<width>) {
  require was.is_wired() and now.has_trees_of(was)
  claim now.changes_only_marks(was) and now.changes_only(was, empty, empty)

  stays_wired(was, now, empty, empty)
  roots_are_kept(was, now, empty, empty)
}

// The index of a child that has this key.
spec fn Nodes.kid_with(self, tree: Tree, id: Id) -> Int {
  opaque

  range_list(0, @kid_count(tree)).find_where(index => @keys(@kid(tree, index)).has(id)) else 0
}

proof fn key_is_below<width>(nodes: Nodes<width>, tree: Tree, id: Id) {
  spec index = nodes.kid_with(tree, id)

  require nodes.is_wired() and nodes.is_live(tree) and nodes.height_of(tree) > 0
  require nodes.keys(tree).has(id)

  claim 0 <= index < nodes.kid_count(tree) and nodes.keys(nodes.kid(tree, index)).has(id)

  if nodes.keys(tree).find(id) is some(position) {
    some_child_covers(nodes, tree, position, nodes.kid_count(tree) - 1)
    prove every other in 0..nodes.kid_count(tree) {
      if nodes.covers(tree, other, position) { nodes.keys(nodes.kid(tree, other)).has(id) }
    } by {
      prove nodes.holds_child(tree, other)
    }
  }
}

proof fn child_is_inside<width>(nodes: Nodes<width>, tree: Tree, index: Int) {
  spec child = nodes.kid(tree, index)

  require nodes.is_wired() and nodes.is_live(tree) and nodes.height_of(tree) > 0
  require 0 <= index < nodes.kid_count(tree)

  claim nodes.is_live(child) and nodes.role(child) is :below and nodes.keys(child).size > 0
  claim nodes.height_of(child) + 1 == nodes.height_of(tree)
  claim nodes.view(child).parent == tree and nodes.view(child.reversed()).parent == tree.reversed()
  claim every id in nodes.keys(child) { nodes.keys(tree).has(id) }

  prove nodes.is_sound(tree) and nodes.holds_child(tree, index)
}

internal proof fn views_agree<width>(nodes: Nodes<width>, a: Tree, b: Tree) {
  require nodes.is_wired() and nodes.is_live(a) and a.shares_node(b)
  claim nodes.is_live(b)
    and nodes.height_of(b) == nodes.height_of(a)
    and nodes.role(b) == nodes.role(a)
  claim every id: Id { nodes.keys(a).has(id) == nodes.keys(b).has(id) }
}

// Two nodes only have a key in common if one is the other, or is below it.
proof fn nodes_nest<width>(nodes: Nodes<width>, places: [Place], low: Tree, high: Tree, id: Id) {
  require nodes.is_valid_for(places) and nodes.is_live(low) and nodes.is_live(high)
  require nodes.keys(low).has(id) and nodes.keys(high).has(id)
  require nodes.height_of(low) <= nodes.height_of(high)
  claim if nodes.height_of(low) == nodes.height_of(high) {
    low.shares_node(high)
  } else {
    nodes.role(low) is :below
  }

  claim every other in nodes.keys(low) { nodes.keys(high).has(other) }
  decreases nodes.height_of(high)

  if nodes.height_of(high) == 0 {
    leaf_is_placed(nodes, low, places)
    leaf_is_placed(nodes, high, places)
  } else {
    key_is_below(nodes, high, id)
    child_is_inside(nodes, high, nodes.kid_with(high, id))
    child = nodes.kid(high, nodes.kid_with(high, id))
    if nodes.height_of(low) < nodes.height_of(high) {
      nodes_nest(nodes, places, low, child, id)
    } else {
      key_is_below(nodes, low, id)
      child_is_inside(nodes, low, nodes.kid_with(low, id))
      nodes_nest(nodes, places, nodes.kid(low, nodes.kid_with(low, id)), child, id)
      views_agree(nodes, low, high)
    }
  }
}

// A node that has one of a tree's keys is a part of that tree.
proof fn is_part_of<width>(nodes: Nodes<width>, places: [Place], tree: Tree, root: Tree) {
  require nodes.is_valid_for(places) and nodes.is_root(root) and nodes.is_within(tree, root)
  claim tree.shares_node(root) or nodes.role(tree) is :below
  claim every id in nodes.keys(tree) { nodes.keys(root).has(id) }

  if nodes.keys(tree).find_where(id => nodes.keys(root).has(id)) is some(at) {
    if nodes.height_of(tree) <= nodes.height_of(root) {
      nodes_nest(nodes, places, tree, root, nodes.keys(tree)[at])
    } else {
      nodes_nest(nodes, places, root, tree, nodes.keys(tree)[at])
    }
  }
}

// Different trees have different keys.
internal proof fn trees_share_no_key<width>(
  nodes: Nodes<width>,
  places: [Place],
  a: Tree,
  b: Tree,
) {
  require nodes.is_valid_for(places) and nodes.is_piece(a) and nodes.is_piece(b) and are_apart(a, b)
  claim every id in nodes.keys(a) { not nodes.keys(b).has(id) }

  if not a.is_empty() and not b.is_empty() and nodes.is_within(a, b) {
    is_part_of(nodes, places, a, b)
  }
}

proof fn is_marked_both_ways<width>(nodes: Nodes<width>, tree: Tree, other: Tree) {
  require nodes.is_wired()
    and nodes.is_live(tree)
    and nodes.marks_node(tree)
    and tree.shares_node(other)
  claim nodes.marks_node(other)

  if other != tree and nodes.height_of(tree) > 0 {
    prove every index in 0..nodes.kid_count(other) {
      nodes.true_frame(nodes.kid(other, index))
        == nodes.true_frame(other).after(nodes.frame(nodes.kid(other, index)))
    } by {
      kids_mirror(nodes, tree, index)
    }
  }
}

// Whether a leaf's keys have the marks that they had, and store them as they did.
spec fn Nodes.keeps_leaf_marks(self, was: Nodes<width>, leaf: Tree) -> Bool {
  every id in was.keys(leaf) {
    @mark(id) == was.mark(id) and @marks.in_leaf(id) == was.marks.in_leaf(id)
  }
}

proof fn node_stays_marked<width>(was: Nodes<width>, now: Nodes<width>, tree: Tree) {
  require was.is_live(tree) and was.marks_node(tree) and now.has_body_of(was, tree)
  require now.true_frames == was.true_frames
  require if was.height_of(tree) == 0 {
    now.keeps_leaf_marks(was, tree)
  } else {
    every index in 0..was.kid_count(tree) {
      now.frame(was.kid(tree, index)) == was.frame(was.kid(tree, index))
    }
  }

  claim now.marks_node(tree)
}

// A change may do anything to the marks of two nodes that aren't below others, and to the frames of
// their children, if it leaves those right.
proof fn marked_again<width>(was: Nodes<width>, now: Nodes<width>, a: Tree, b: Tree) {
  require was.is_wired() and now.is_wired() and now.changes_only(was, a, b) and was.is_marked()
  require now.true_frames == was.true_frames and now.frames_roots()
  require not now.is_live(a) or now.marks_node(a), not now.is_live(b) or now.marks_node(b)
  require every tree: Tree {
    parent = was.view(tree).parent
    now.frame(tree) == was.frame(tree)
      or was.role(tree) is not :below
      or parent.shares_node(a)
      or parent.shares_node(b)
  }

  require every leaf: Tree {
    if was.is_live(leaf)
        and was.height_of(leaf) == 0
        and not leaf.shares_node(a)
        and not leaf.shares_node(b) {
      now.keeps_leaf_marks(was, leaf)
    }
  }

  claim now.is_marked()

  prove every tree: Tree {
    if now.is_live(tree) { now.marks_node(tree) }
  } by {
    if tree.shares_node(a) {
      is_marked_both_ways(now, a, tree)
    } else if not tree.shares_node(b) {
      if was.height_of(tree) > 0 {
        prove every index in 0..was.kid_count(tree) {
          now.frame(was.kid(tree, index)) == was.frame(was.kid(tree, index))
        } by {
          child_is_inside(was, tree, index)
        }
      }

      node_stays_marked(was, now, tree)
    }
  }
}

// The same, where only leaves have changed.
proof fn leaves_stay_marked<width>(
  was: Nodes<width>,
  now: Nodes<width>,
  a: Tree,
  b: Tree,
  places: [Place],
) {
  require was.is_valid_for(places)
    and now.is_wired()
    and now.changes_only(was, a, b)
    and was.is_marked()
  require now.true_frames == was.true_frames
    and now.marks.has_frames_of(was.marks)
    and now.roles == was.roles
  require now.marks_node(a) and now.marks_node(b) and was.is_root(a) and was.is_root(b)
  require was.height_of(a) == 0 and was.height_of(b) == 0
  require every id: Id {
    (now.mark(id) == was.mark(id) and now.marks.in_leaf(id) == was.marks.in_leaf(id))
      or was.keys(a).has(id)
      or places.get(id) is some(place) and place.is_in_row()
  }

  claim now.is_marked()

  prove every leaf: Tree {
    if was.is_live(leaf)
        and was.height_of(leaf) == 0
        and not leaf.shares_node(a)
        and not leaf.shares_node(b) {
      now.keeps_leaf_marks(was, leaf)
    }
  } by {
    leaf_is_placed(was, leaf, places)
    leaf_is_placed(was, a, places)
  }

  marked_again(was, now, a, b)
}

// Adding, discarding or hanging a root changes no frame.
proof fn root_stays_marked<width>(was: Nodes<width>, now: Nodes<width>, root: Tree) {
  require was.is_wired()
    and now.is_wired()
    and now.changes_only(was, root, root)
    and now.has_true_marks_of(was)
  require identical(now.marks, was.marks)
  require every tree: Tree { (now.role(tree) is :below) == (was.role(tree) is :below) }
  require not now.is_live(root)
    or now.keys(root).is_empty()
    or (was.is_live(root) and now.has_body_of(was, root))
  claim now.keeps_marks(was)

  if was.is_marked() {
    if now.is_live(root) {
      if not now.keys(root).is_empty() { node_stays_marked(was, now, root) }
    }

    marked_again(was, now, root, root)
  }
}

spec fn Nodes.has_true_marks_of(self, was: Nodes<width>) -> Bool {
  @true_marks == was.true_marks
    and @true_frames == was.true_frames
    and @has_marks() == was.has_marks()
}

proof fn pop_keeps_marks<width>(was: Nodes<width>, now: Nodes<width>, tree: Tree, child: Tree) {
  spec count = was.kid_count(tree) - 1

  require was.is_wired()
    and now.is_wired()
    and now.changes_only(was, tree, tree)
    and now.has_true_marks_of(was)
  require was.is_root(tree) and was.height_of(tree) > 0 and now.height_of(tree) > 0
  require now.kid_count(tree) == count and child == was.kid(tree, count)
  require every index in 0..count { now.kid(tree, index) == was.kid(tree, index) }
  require every other: Tree {
    other.shares_node(child) or now.role(other) == was.role(other)
  }

  require not was.has_marks() or now.has_reframed(was, child, was.frame(tree))

  claim now.keeps_marks(was)

  if was.has_marks() and was.is_marked() {
    prove was.frames_roots() and was.marks_node(tree)
    child_is_inside(was, tree, count)
    prove every index in 0..count { not was.kid(tree, index).shares_node(child) } by {
      children_differ(was, tree, index, tree, count)
    }

    marked_again(was, now, tree, tree)
  }
}

proof fn push_keeps_marks<width>(was: Nodes<width>, now: Nodes<width>, tree: Tree, child: Tree) {
  spec count = was.kid_count(tree)

  require was.is_wired()
    and now.is_wired()
    and now.changes_only(was, tree, child)
    and now.has_true_marks_of(was)
  require was.is_root(tree) and was.height_of(tree) > 0 and now.height_of(tree) > 0
  require was.is_root(child) and now.has_body_of(was, child) and now.role(child) is :below
  require now.kid_count(tree) == count + 1
    and child == now.kid(tree, count)
    and not child.shares_node(tree)
  require every index in 0..count { now.kid(tree, index) == was.kid(tree, index) }
  require every other: Tree {
    other.shares_node(child) or now.role(other) == was.role(other)
  }

  require not was.has_marks() or now.has_reframed(was, child, was.frame(tree).inverse())

  claim now.keeps_marks(was)

  if was.has_marks() and was.is_marked() {
    prove was.frames_roots() and was.marks_node(tree) and was.marks_node(child)
    prove every index in 0..count { not was.kid(tree, index).shares_node(child) } by {
      child_is_inside(was, tree, index)
    }

    if was.height_of(child) > 0 {
      prove every index in 0..was.kid_count(child) {
        not was.kid(child, index).shares_node(child)
      } by {
        child_is_inside(was, child, index)
      }
    }

    node_stays_marked(was, now, child)
    marked_again(was, now, tree, child)
  }
}

proof fn poured_keys_keep_marks<width>(
  was: Nodes<width>,
  now: Nodes<width>,
  from: Tree,
  to: Tree,
  count: Int,
  places: [Place],
) {
  spec moved = was.keys(from.reversed())[..count]
  spec crossing = was.marks.crossing(from.node(), to.node())

  require was.is_valid_for(places) and was.can_pour(from, to, count) and was.height_of(from) == 0
  require 0 <= count <= was.keys(from.reversed()).size and count <= was.keys(from).size
  require now.is_wired() and now.changes_only(was, from, to) and now.has_true_marks_of(was)
  require now.roles == was.roles and now.height_of(from) == 0 and now.height_of(to) == 0
  require now.keys(from) == was.keys(from)[..was.keys(from).size - count]
    and now.keys(to) == was.keys(to) + moved
  require not was.has_marks() or now.has_reframed_keys(was, moved, crossing)

  claim now.keeps_marks(was)

  if was.has_marks() and was.is_marked() {
    prove was.frames_roots() and was.marks_node(from) and was.marks_node(to)
    leaf_is_placed(was, from, places)
    leaf_is_placed(was, to, places)
    prove every id in moved { was.keys(from).has(id) }
    prove every id in now.keys(from) { not moved.has(id) and was.keys(from).has(id) }
    prove now.marks_node(from)
    prove every id in now.keys(to) {
      now.mark(id) == now.true_frame(to).convert(now.marks.in_leaf(id))
    } by {
      if moved.has(id) {
        marks.converts_in_turn(was.frame(to), crossing, was.marks.in_leaf(id))
        marks.inverse_cancels(was.frame(to), was.frame(from), 0)
      }
    }

    leaves_stay_marked(was, now, from, to, places)
  }
}

proof fn poured_children_keep_marks<width>(
  was: Nodes<width>,
  copied: Nodes<width>,
  now: Nodes<width>,
  from: Tree,
  to: Tree,
  count: Int,
) {
  spec back = from.reversed()
  spec had = was.kid_count(to)
  spec left = was.kid_count(from) - count
  spec crossing = was.marks.crossing(from.node(), to.node())

  require was.is_wired() and was.can_pour(from, to, count) and was.height_of(from) > 0 and count > 0
  require copied.has_copied(was, from, to, count) and now.differs_only_at(copied, from, to)
  require identical(copied.marks, was.marks)
  require now.is_wired() and now.changes_only(was, from, to) and now.has_true_marks_of(was)
  require now.height_of(from) > 0 and now.height_of(to) > 0
  require now.kid_count(from) == left and now.kid_count(to) == had + count
  require every index in 0..left { now.kid(from, index) == was.kid(from, index) }
  require every index in 0..had + count { now.kid(to, index) == copied.kid(to, index) }
  require not was.has_marks() or now.has_reframed_kids(copied, to, had, had + count, crossing)

  claim now.keeps_marks(was)

  if was.has_marks() and was.is_marked() {
    views_agree(was, from, back)
    prove was.frames_roots()
      and was.marks_node(from)
      and was.marks_node(back)
      and was.marks_node(to)
    prove every tree: Tree {
      now.frame(tree) == was.frame(tree)
        or any index in 0..count { was.kid(back, index).shares_node(tree) }
    } by {
      prove every index in had..had + count { copied.kid(to, index) == was.kid(back, index - had) }
    }

    prove every index in 0..left {
      now.frame(was.kid(from, index)) == was.frame(was.kid(from, index))
    } by {
      is_left_behind(was, back, count, from, index)
    }

    prove every index in 0..had + count {
      now.true_frame(now.kid(to, index)) == now.true_frame(to).after(now.frame(now.kid(to, index)))
    } by {
      if index < had {
        is_left_behind(was, back, count, to, index)
      } else {
        child = was.kid(back, index - had)
        prove now.kid(to, index) == child and now.frame(child) == crossing.after(was.frame(child))
        prove was.true_frame(child) == was.frame(from).after(was.frame(child))
        marks.composes_in_turn(was.frame(to), crossing, was.frame(child))
        marks.inverse_cancels(was.frame(to), was.frame(from), 0)
      }
    }

    prove every tree: Tree {
      now.frame(tree) == was.frame(tree)
        or (was.role(tree) is :below and was.view(tree).parent.shares_node(from))
    } by {
      prove every index in 0..count {
        if was.kid(back, index).shares_node(tree) {
          was.role(tree) is :below and was.view(tree).parent.shares_node(from)
        }
      } by {
        child_is_inside(was, back, index)
      }
    }

    marked_again(was, now, from, to)
  }
}

proof fn rename_keeps_marks<width>(
  was: Nodes<width>,
  now: Nodes<width>,
  from: Id,
  to: Id,
  places: [Place],
) {
  require was.is_valid_for(places)
    and now.has_renamed(was, from, to)
    and now.true_frames == was.true_frames
  require to < places.size and places[to].is_in_row() and now.marks.has_frames_of(was.marks)
  require every tree: Tree {
    not was.is_live(tree)
      or was.height_of(tree) == 0
      or now.rings.get(tree.node()) == was.rings.get(tree.node())
  }

  require every id: Id {
    now.mark(id) == was.mark(if id == to { from } else { id })
  }

  require not was.has_marks() or every id: Id {
    now.marks.in_leaf(id) == was.marks.in_leaf(if id == to { from } else { id })
  }

  claim now.stays_marked(was)

  if was.has_marks() and was.is_marked() {
    prove every tree: Tree {
      if now.is_live(tree) { now.marks_node(tree) }
    } by {
      prove was.marks_node(tree)
      if was.height_of(tree) == 0 { leaf_is_placed(was, tree, places) }
    }
  }
}

proof fn true_frame_is_converted<width>(
  was: Nodes<width>,
  now: Nodes<width>,
  root: Tree,
  change: Frame,
  tree: Tree,
) {
  require was.is_wired() and now.true_frames == was.converted_frames(root, change)
  claim now.true_frame(tree)
    == if was.is_within(tree, root) {
      change.after(was.true_frame(tree))
    } else {
      was.true_frame(tree)
    }
}

proof fn node_is_converted<width>(
  was: Nodes<width>,
  now: Nodes<width>,
  root: Tree,
  change: Frame,
  places: [Place],
  tree: Tree,
) {
  require was.is_valid_for(places)
    and was.is_tree(root)
    and was.is_live(tree)
    and was.marks_node(tree)
  require now.has_trees_of(was) and now.has_reframed(was, root, change)
  require now.true_frames == was.converted_frames(root, change)
    and now.has_converted(was, was.keys(root), change)
  claim now.marks_node(tree)

  true_frame_is_converted(was, now, root, change, tree)
  if was.is_within(tree, root) { is_part_of(was, places, tree, root) }
  prove every id in was.keys(tree) { was.keys(root).has(id) == was.is_within(tree, root) }
  if was.height_of(tree) == 0 {
    prove every id in was.keys(tree) {
      now.mark(id) == now.true_frame(tree).convert(now.marks.in_leaf(id))
    } by {
      marks.converts_in_turn(change, was.true_frame(tree), was.marks.in_leaf(id))
    }
  } else {
    prove every index in 0..now.kid_count(tree) {
      now.true_frame(now.kid(tree, index))
        == now.true_frame(tree).after(now.frame(now.kid(tree, index)))
    } by {
      child = was.kid(tree, index)
      child_is_inside(was, tree, index)
      prove was.keys(tree).has(was.keys(child)[0])
      prove was.is_within(child, root) == was.is_within(tree, root)
      true_frame_is_converted(was, now, root, change, child)
      marks.composes_in_turn(change, was.true_frame(tree), was.frame(child))
    }
  }
}

proof fn marks_are_converted<width>(
  was: Nodes<width>,
  now: Nodes<width>,
  root: Tree,
  change: Frame,
  places: [Place],
) {
  require was.is_valid_for(places) and was.is_tree(root) and was.is_marked()
  require now.has_trees_of(was) and now.has_reframed(was, root, change)
  require now.true_frames == was.converted_frames(root, change)
  require now.true_marks == was.converted_marks(was.keys(root), change)
  claim now.is_marked() and now.has_converted(was, was.keys(root), change)

  prove every tree: Tree {
    now.role(tree) is :below or now.true_frame(tree) == now.frame(tree)
  } by {
    true_frame_is_converted(was, now, root, change, tree)
    if was.is_within(tree, root) { is_part_of(was, places, tree, root) }
    if tree.shares_node(root) { prove was.keys(tree).has(was.keys(root)[0]) }
  }

  prove every tree: Tree {
    if now.is_live(tree) { now.marks_node(tree) }
  } by {
    node_is_converted(was, now, root, change, places, tree)
  }
}

proof fn moved_children_differ<width>(
  was: Nodes<width>,
  copied: Nodes<width>,
  from: Tree,
  to: Tree,
  count: Int,
) {
  spec had = was.kid_count(to)

  require was.is_wired() and was.can_pour(from, to, count) and was.height_of(from) > 0
  require copied.has_copied(was, from, to, count)

  claim copied.kid_count(to) == had
    and to.code < copied.views.size
    and to.reversed().code < copied.views.size
    and to.node() < copied.rings.size
  claim every later in had..had + count {
    every earlier in had..later {
      not copied.kid(to, earlier).shares_node(copied.kid(to, later))
    }
  } by {
    children_differ(was, from.reversed(), earlier - had, from.reversed(), later - had)
  }
}
