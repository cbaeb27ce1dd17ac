// Lemmas about a node's two views, and about what a change to the top of a tree leaves alone.

part of nodes

// What callers need to know of a tree, without looking inside it.
internal proof fn root_is_paired<width>(nodes: Nodes<width>, tree: Tree) {
  about nodes.is_wired(), nodes.keys(tree)

  require nodes.is_wired()

  claim if tree.is_empty() {
    nodes.keys(tree).is_empty()
      and (nodes.views.is_empty() or (nodes.views.size >= 2 and nodes.size_of(tree) == 0))
  }

  claim if nodes.is_root(tree) {
    nodes.is_root(tree.reversed())
      and nodes.is_paired(tree)
      and nodes.keys(tree).size <= max_keys
      and nodes.fill(tree) <= width
      and (nodes.fill(tree) == 0) == (nodes.keys(tree).size == 0)
  }
}

proof fn is_in_range<width>(nodes: Nodes<width>, tree: Tree) {
  require nodes.is_wired() and nodes.is_live(tree)
  claim tree.reversed().code < nodes.views.size and tree.node() < nodes.rings.size
  claim nodes.is_sound(tree)
}

proof fn kids_mirror<width>(nodes: Nodes<width>, tree: Tree, index: Int) {
  require nodes.is_laid_out() and tree.code < nodes.views.size
  require 0 <= index < nodes.kid_count(tree)
  claim nodes.kid(tree.reversed(), index)
    == nodes.kid(tree, nodes.kid_count(tree) - 1 - index).reversed()
}

proof fn child_mirrors<width>(nodes: Nodes<width>, tree: Tree, index: Int) {
  spec mirrored = nodes.kid_count(tree) - 1 - index

  require nodes.is_laid_out() and nodes.is_live(tree) and nodes.is_paired(tree)
  require 0 <= index < nodes.kid_count(tree) and nodes.holds_child(tree, mirrored)

  spec child = nodes.kid(tree, mirrored)
  claim nodes.kid(tree.reversed(), index) == child.reversed()
  claim nodes.keys(child.reversed()).size == nodes.keys(child).size
  claim nodes.offset(tree.reversed(), index)
    == nodes.keys(tree).size - nodes.offset(tree, mirrored) - nodes.keys(child).size
  claim nodes.holds_child(tree.reversed(), index)
}

proof fn is_sound_both_ways<width>(nodes: Nodes<width>, tree: Tree) {
  require nodes.is_laid_out() and nodes.is_live(tree) and nodes.is_sound(tree)
  claim nodes.is_sound(tree.reversed())

  other = tree.reversed()
  if nodes.height_of(tree) == 0 {
    prove every at, id in nodes.keys(other) { nodes.key_at(other, at) == id }
  } else {
    count = nodes.kid_count(tree)
    prove every index in 0..count { nodes.holds_child(other, index) } by {
      child_mirrors(nodes, tree, index)
    }

    prove every later in 0..count {
      every earlier in 0..later { nodes.are_in_order(other, earlier, later) }
    } by {
      child_mirrors(nodes, tree, earlier)
      child_mirrors(nodes, tree, later)
    }
  }
}

proof fn last_child_is_held<width>(nodes: Nodes<width>, tree: Tree) {
  spec last = nodes.kid_count(tree) - 1

  require nodes.is_wired() and nodes.is_live(tree)
  require nodes.height_of(tree) > 0 and nodes.keys(tree).size > 0

  claim nodes.is_sound(tree) and last >= 0 and nodes.holds_child(tree, last)
  claim nodes.last_kid(tree) == nodes.kid(tree, last)
}

// What the code reads from a slot, in the words of the rules.
proof fn slot_is_indexed<width>(nodes: Nodes<width>, tree: Tree, slot: u32) {
  spec index = nodes.index_of(tree, slot)
  spec child = nodes.child_of(tree, slot)

  require nodes.is_wired() and nodes.is_live(tree) and nodes.height_of(tree) > 0
  require index < nodes.kid_count(tree)

  claim child == nodes.kid(tree, index) and nodes.holds_child(tree, index) and nodes.is_live(child)
  claim nodes.start_above(child) -% nodes.start_of(tree) == nodes.offset(tree, index)
  claim nodes.end_of(child) +% nodes.views[child.code].shift -% nodes.start_of(tree)
    == nodes.end_offset(tree, index)

  prove nodes.is_sound(tree) and nodes.holds_child(tree, index)
}

proof fn guess_is_in_range(position: Int, count: Int, size: Int) {
  require 0 <= position < size and count > 0
  claim 0 <= position * count / size < count
}

// A branch stays sound if it only loses children from its back.
proof fn stays_sound_when_cut<width>(was: Nodes<width>, now: Nodes<width>, tree: Tree) {
  spec count = now.kid_count(tree)

  require was.is_laid_out() and now.is_laid_out() and was.is_live(tree) and now.is_live(tree)
  require was.is_sound(tree)
    and was.height_of(tree) > 0
    and now.height_of(tree) == was.height_of(tree)
  require now.is_paired(tree) and now.rings.get(tree.node()) == was.rings.get(tree.node())
  require now.start_of(tree) == was.start_of(tree)
  require now.slot_end_of(tree.reversed()) == was.slot_end_of(tree.reversed())
  require count <= was.kid_count(tree)
  require now.size_of(tree)
    == if count == was.kid_count(tree) { was.size_of(tree) } else { was.offset(tree, count) }
  require now.keys(tree).is_prefix_of(was.keys(tree))
  require every index in 0..count { now.is_kept(was, was.kid(tree, index)) }

  claim now.is_sound(tree)

  prove every index in 0..count { now.kid(tree, index) == was.kid(tree, index) }
  prove every index in 0..count { now.offset(tree, index) == was.offset(tree, index) }
  prove every index in 0..count { now.holds_child(tree, index) }
}

// A branch stays sound if it only gains children at its back.
proof fn stays_sound_when_grown<width>(was: Nodes<width>, now: Nodes<width>, tree: Tree) {
  spec kept = was.kid_count(tree)
  spec count = now.kid_count(tree)

  require was.is_laid_out() and now.is_laid_out() and was.is_live(tree) and now.is_live(tree)
  require was.is_sound(tree)
    and was.height_of(tree) > 0
    and now.height_of(tree) == was.height_of(tree)
  require now.is_paired(tree) and now.start_of(tree) == was.start_of(tree) and kept < count <= width
  require was.keys(tree).is_prefix_of(now.keys(tree))
  require every index in 0..kept {
    now.kid(tree, index) == was.kid(tree, index) and now.is_kept(was, was.kid(tree, index))
  }

  require now.offset(tree, kept) == was.size_of(tree)
  require every index in kept..count { now.holds_child(tree, index) }
  require every later in kept..count {
    every earlier in kept..later { now.are_in_order(tree, earlier, later) }
  }

  claim now.is_sound(tree)

  prove now.holds_child(tree, kept)
  prove every index in 0..kept { now.offset(tree, index) == was.offset(tree, index) }
  prove every index in 0..kept { now.holds_child(tree, index) }

  prove every later in 0..count {
    every earlier in 0..later { now.are_in_order(tree, earlier, later) }
  } by {
    if later < kept { prove was.are_in_order(tree, earlier, later) }
  }
}

proof fn stays_sound<width>(was: Nodes<width>, now: Nodes<width>, tree: Tree) {
  require was.is_laid_out() and now.is_laid_out() and was.is_live(tree) and was.is_sound(tree)
  require now.has_body_of(was, tree)
  require was.height_of(tree) == 0
    or every index in 0..was.kid_count(tree) { now.is_kept(was, was.kid(tree, index)) }
  claim now.is_sound(tree)

  if was.height_of(tree) > 0 { stays_sound_when_cut(was, now, tree) }
}

// A change may do anything to two nodes that aren't below others, if it leaves them sound.
proof fn stays_wired<width>(was: Nodes<width>, now: Nodes<width>, a: Tree, b: Tree) {
  require was.is_wired() and now.is_laid_out()
  require now.changes_only(was, a, b)
  require not now.is_live(a) or now.is_sound(a), not now.is_live(b) or now.is_sound(b)
  claim now.is_wired()

  prove every tree: Tree {
    if now.is_live(tree) { now.is_sound(tree) }
  } by {
    if tree.shares_node(a) {
      is_sound_both_ways(now, a)
    } else if tree.shares_node(b) {
      // This may be the other view of b.
      is_sound_both_ways(now, b)
    } else {
      stays_sound(was, now, tree)
    }
  }
}

// A place names just one position in one leaf.
proof fn place_is_exact<width>(nodes: Nodes<width>, leaf: Tree, position: Int) {
  about nodes.place_at(leaf, position)
  spec place = nodes.place_at(leaf, position)

  require nodes.is_laid_out() and nodes.is_live(leaf)

  claim not place.is_in_row() and place.leaf() == 2 * leaf.node()
  claim place.coordinate() == leaf.forward(nodes.coordinate(leaf, position))
}

proof fn leaf_is_placed<width>(nodes: Nodes<width>, leaf: Tree, places: [Place]) {
  require nodes.is_valid_for(places) and nodes.is_live(leaf) and nodes.height_of(leaf) == 0
  claim nodes.is_sound(leaf) and nodes.places_keys(leaf, places) and are_distinct(nodes.keys(leaf))
  claim every id in nodes.keys(leaf) {
    id < places.size and not places[id].is_in_row() and places[id].leaf() == 2 * leaf.node()
  }
}

proof fn is_placed_both_ways<width>(nodes: Nodes<width>, leaf: Tree, places: [Place]) {
  require nodes.is_wired() and nodes.is_live(leaf) and nodes.places_keys(leaf, places)
  claim nodes.places_keys(leaf.reversed(), places)

  other = leaf.reversed()
  prove every at, id in nodes.keys(other) { places.get(id) == nodes.place_at(other, at) } by {
    mirrored = nodes.size_of(leaf) - 1 - at
    prove id == nodes.keys(leaf)[mirrored]
  }
}

// The other leaves' keys keep their places, if only the keys of rows and of these two get new ones.
proof fn placed_again<width>(
  was: Nodes<width>,
  now: Nodes<width>,
  a: Tree,
  b: Tree,
  before: [Place],
  after: [Place],
) {
  require was.is_valid_for(before) and now.is_wired() and now.changes_only(was, a, b)
  require not now.is_live(a) or now.height_of(a) > 0 or now.places_keys(a, after)
  require not now.is_live(b) or now.height_of(b) > 0 or now.places_keys(b, after)
  require every id, place in before {
    after.get(id) == place
      or place.is_in_row()
      or place.leaf() == 2 * a.node()
      or place.leaf() == 2 * b.node()
  }

  claim now.is_placed(after)

  prove every leaf: Tree {
    if now.is_live(leaf) and now.height_of(leaf) == 0 { now.places_keys(leaf, after) }
  } by {
    if leaf.shares_node(a) {
      is_placed_both_ways(now, a, after)
    } else if leaf.shares_node(b) {
      is_placed_both_ways(now, b, after)
    } else {
      prove now.has_body_of(was, leaf)
      leaf_is_placed(was, leaf, before)
    }
  }
}

spec fn Nodes.needs_no_new_places(self, was: Nodes<width>, tree: Tree) -> Bool {
  not @is_live(tree)
    or @height_of(tree) > 0
    or @keys(tree).is_empty()
    or (was.is_live(tree) and @has_body_of(was, tree))
}

proof fn stays_placed<width>(was: Nodes<width>, now: Nodes<width>, a: Tree, b: Tree) {
  require was.is_wired() and now.is_wired() and now.changes_only(was, a, b)
  require now.needs_no_new_places(was, a) and now.needs_no_new_places(was, b)
  claim now.keeps_places(was)

  prove every places: List<Place> {
    if was.is_placed(places) { now.is_placed(places) }
  } by {
    placed_again(was, now, a, b, places, places)
  }
}

// Keys that aren't in leaves may be given any places.
internal proof fn rows_may_move<width>(nodes: Nodes<width>, before: [Place], after: [Place]) {
  require nodes.is_valid_for(before)
  require every id, place in before { after.get(id) == place or not nodes.has_place(place) }
  claim nodes.is_placed(after)

  prove every leaf: Tree {
    if nodes.is_live(leaf) and nodes.height_of(leaf) == 0 { nodes.places_keys(leaf, after) }
  } by {
    leaf_is_placed(nodes, leaf, before)
    prove every at, id in nodes.keys(leaf) { nodes.has_place(before[id]) }
  }
}

// Whether a child of `from` now hangs from `to`, as far past its old keys as it was into `from`.
spec fn Nodes.is_rehung(self, views: [View], from: Tree, to: Tree, index: Int) -> Bool {
  child = @kid(from, index)
  views.get(child.code) is some(view)
    and views.get(child.reversed().code) is some(other)
    and @views.get(child.code) is some(before)
    and view.parent == to
    and other.parent == to.reversed()
    and view.shift +% other.shift == 0
    and view.shift == before.shift +% @end_of(to) -% @start_of(from)
}

// Whether `from`'s first children have been hung from `to`, and nothing else has changed.
spec fn Nodes.are_rehung(self, views: [View], from: Tree, to: Tree, count: Int) -> Bool {
  views.size == @views.size
    and (every index in 0..count { @is_rehung(views, from, to, index) })
    and every code, view in views {
      view == View { ..@views[code], parent: view.parent, shift: view.shift }
        and (view == @views[code] or any index in 0..count { @kid(from, index).node() == code / 2 })
    }
}

// No node is a child twice.
proof fn children_differ<width>(nodes: Nodes<width>, a: Tree, i: Int, b: Tree, j: Int) {
  require nodes.is_wired() and nodes.is_live(a) and nodes.height_of(a) > 0 and nodes.is_live(b)
  require nodes.height_of(b) > 0 and 0 <= i < nodes.kid_count(a) and 0 <= j < nodes.kid_count(b)
  require not a.shares_node(b) or (a == b and i != j)
  claim not nodes.kid(a, i).shares_node(nodes.kid(b, j))

  prove nodes.is_sound(a) and nodes.is_sound(b)
  prove nodes.holds_child(a, i) and nodes.holds_child(b, j)
}

proof fn one_more_is_rehung<width>(
  nodes: Nodes<width>,
  before: [View],
  after: [View],
  from: Tree,
  to: Tree,
  done: Int,
) {
  spec child = nodes.kid(from, done)
  spec shift = before[child.reversed().code].shift -% nodes.end_of(to) +% nodes.start_of(from)

  require nodes.is_wired()
    and nodes.is_live(from)
    and nodes.height_of(from) > 0
    and nodes.is_live(to)
  require 0 <= done < nodes.kid_count(from) and nodes.are_rehung(before, from, to, done)
  require child.code < before.size and child.reversed().code < before.size
  require after == hung(before, child.reversed(), to.reversed(), shift)

  claim nodes.are_rehung(after, from, to, done + 1)

  prove nodes.is_sound(from) and nodes.holds_child(from, done)
  prove every index in 0..done { not nodes.kid(from, index).shares_node(child) } by {
    children_differ(nodes, from, index, from, done)
  }

  prove before[child.reversed().code] == nodes.views[child.reversed().code]
  prove nodes.is_rehung(after, from, to, done)
}

spec fn hung(views: [View], child: Tree, parent: Tree, shift: u32) -> [View] {
  (code, other) = (child.code, child.reversed().code)
  if code >= views.size or other >= views.size { return views }
  views
    .with_item_at(code, View { ..views[code], parent, shift })
    .with_item_at(other, View { ..views[other], parent: parent.reversed(), shift: u32(0) -% shift })
}

// A child isn't among the first `count` of `from`, if it has another parent or comes after them.
proof fn is_left_behind<width>(
  nodes: Nodes<width>,
  from: Tree,
  count: Int,
  tree: Tree,
  index: Int,
) {
  require nodes.is_wired() and nodes.is_live(from) and nodes.height_of(from) > 0
  require nodes.is_live(tree) and nodes.height_of(tree) > 0
  require 0 <= count <= nodes.kid_count(from) and 0 <= index < nodes.kid_count(tree)
  require not tree.shares_node(from)
    or (tree == from.reversed() and index < nodes.kid_count(from) - count)
  claim nodes.holds_child(tree, index)
  claim every moved in 0..count {
    not nodes.kid(from, moved).shares_node(nodes.kid(tree, index))
  }

  prove every moved in 0..count {
    not nodes.kid(from, moved).shares_node(nodes.kid(tree, index))
  } by {
    if tree.shares_node(from) {
      kids_mirror(nodes, from, index)
      children_differ(nodes, from, moved, from, nodes.kid_count(from) - 1 - index)
    }
  }
}

// Whether children have been copied and hung from `to`, but not yet counted there.
spec fn Nodes.has_copied(self, was: Nodes<width>, from: Tree, to: Tree, count: Int) -> Bool {
  had = was.kid_count(to)
  was.are_rehung(@views, from.reversed(), to, count)
    and @rings.size == was.rings.size
    and @roles == was.roles
    and @contents == was.contents
    and (every node, ring in @rings { node == to.node() or ring == was.rings[node] })
    and (every at in 0..had { @kid(to, at) == was.kid(to, at) })
    and every at in had..had + count { @kid(to, at) == was.kid(from.reversed(), at - had) }
}

spec fn Nodes.differs_only_at(self, was: Nodes<width>, a: Tree, b: Tree) -> Bool {
  @rings == was.rings
    and @roles == was.roles
    and @views.size == was.views.size
    and every tree: Tree {
      tree.shares_node(a)
        or tree.shares_node(b)
        or (@views.get(tree.code) == was.views.get(tree.code) and @keys(tree) == was.keys(tree))
    }
}

// Whether a branch's back has moved by this many keys and children.
spec fn Nodes.is_resized(self, was: Nodes<width>, tree: Tree, keys: Int, children: Int) -> Bool {
  @is_paired(tree)
    and @height_of(tree) == was.height_of(tree)
    and @start_of(tree) == was.start_of(tree)
    and @slot_end_of(tree.reversed()) == was.slot_end_of(tree.reversed())
    and @keys(tree).size == was.keys(tree).size + keys
    and @kid_count(tree) == was.kid_count(tree) + children
}

// Whether a node that was below another has what it had, and hangs where it did unless it moved.
proof fn is_only_rehung<width>(
  was: Nodes<width>,
  copied: Nodes<width>,
  now: Nodes<width>,
  from: Tree,
  to: Tree,
  count: Int,
  tree: Tree,
) {
  require was.is_wired() and was.can_pour(from, to, count) and now.is_laid_out()
  require copied.has_copied(was, from, to, count) and now.differs_only_at(copied, from, to)
  require was.is_live(tree) and not tree.shares_node(from) and not tree.shares_node(to)
  claim now.has_body_of(was, tree)
  claim now.is_kept(was, tree)
    or any index in 0..count { was.kid(from.reversed(), index).shares_node(tree) }

  prove now.views[tree.code] == copied.views[tree.code]
  prove now.views[tree.reversed().code] == copied.views[tree.reversed().code]
}

proof fn moved_child_is_held<width>(
  was: Nodes<width>,
  now: Nodes<width>,
  from: Tree,
  to: Tree,
  index: Int,
  count: Int,
) {
  spec child = was.kid(from, index)
  spec at = was.kid_count(to) + index
  spec keys = was.end_offset(from, count - 1)

  require was.is_wired() and was.can_pour(from, to, count) and was.height_of(from) > 0
  require now.is_laid_out() and now.is_live(to) and 0 <= index < count
  require now.is_resized(was, to, keys, count) and 0 <= keys <= was.keys(from).size
  require now.keys(to) == was.keys(to) + was.keys(from)[..keys]
  require now.kid(to, at) == child and now.has_body_of(was, child) and now.role(child) is :below
  require was.is_rehung(now.views, from, to, index)

  claim now.offset(to, at) == was.size_of(to) + was.offset(from, index) and now.holds_child(to, at)

  prove was.is_sound(from) and was.is_sound(to) and was.holds_child(from, index)
  if index < count - 1 {
    prove was.are_in_order(from, index, count - 1) and was.holds_child(from, count - 1)
  }

  prove now.offset(to, at) == was.size_of(to) + was.offset(from, index)
  prove now.is_paired(child)
}

proof fn children_have_moved<width>(
  was: Nodes<width>,
  copied: Nodes<width>,
  now: Nodes<width>,
  from: Tree,
  to: Tree,
  count: Int,
) {
  spec back = from.reversed()
  spec keys = was.end_offset(back, count - 1)
  spec had = was.kid_count(to)
  spec left = was.kid_count(from) - count

  require was.is_wired() and was.can_pour(from, to, count) and was.height_of(from) > 0 and count > 0
  require copied.has_copied(was, from, to, count) and now.differs_only_at(copied, from, to)
  require now.is_laid_out() and 0 <= keys <= was.keys(back).size
  require now.is_resized(was, from, -keys, -count) and now.is_resized(was, to, keys, count)
  require now.keys(from).is_prefix_of(was.keys(from))
  require now.keys(to) == was.keys(to) + was.keys(back)[..keys]

  claim now.is_wired() and now.keeps_places(was) and now.has_poured(was, from, to, count)
  claim now.changes_only(was, from, to)
  claim every index in 0..left { now.kid(from, index) == was.kid(from, index) }
  claim every index in 0..had + count { now.kid(to, index) == copied.kid(to, index) }
  claim if left > 0 {
    keys == was.offset(back, count)
      and now.keys(now.kid(from, left - 1)).size == was.keys(was.kid(back, count)).size
  }

  prove was.is_sound(from) and was.is_sound(back) and was.is_sound(to)
  prove every tree: Tree {
    if was.is_live(tree) and not tree.shares_node(from) and not tree.shares_node(to) {
      now.has_body_of(was, tree)
        and (now.is_kept(was, tree)
          or (was.role(tree) is :below and was.views[tree.code].parent.shares_node(from)))
    }
  } by {
    is_only_rehung(was, copied, now, from, to, count, tree)
    prove every index in 0..count { was.holds_child(back, index) }
  }

  prove now.changes_only(was, from, to)

  // The children that stay aren't among those that moved.
  prove every index in 0..left { now.is_kept(was, was.kid(from, index)) } by {
    is_left_behind(was, back, count, from, index)
    is_only_rehung(was, copied, now, from, to, count, was.kid(from, index))
  }

  prove every index in 0..had { now.is_kept(was, was.kid(to, index)) } by {
    is_left_behind(was, back, count, to, index)
  }

  prove every index in 0..had + count { now.kid(to, index) == copied.kid(to, index) }

  prove every index in had..had + count {
    now.kid(to, index) == was.kid(back, index - had)
      and now.has_body_of(was, was.kid(back, index - had))
      and now.offset(to, index) == was.size_of(to) + was.offset(back, index - had)
      and now.holds_child(to, index)
  } by {
    child = was.kid(back, index - had)
    prove was.holds_child(back, index - had)
    prove not child.shares_node(from) and not child.shares_node(to)
    prove was.is_rehung(copied.views, back, to, index - had)
    prove was.is_rehung(now.views, back, to, index - had)
    moved_child_is_held(was, now, back, to, index - had, count)
  }

  prove every later in had..had + count {
    every earlier in had..later { now.are_in_order(to, earlier, later) }
  } by {
    prove was.are_in_order(back, earlier - had, later - had)
  }

  prove was.holds_child(back, 0)
  stays_sound_when_grown(was, now, to)

  if left > 0 {
    prove was.are_in_order(back, count - 1, count)
    prove now.kid(from, left - 1) == was.kid(from, left - 1)
    child_mirrors(was, back, left - 1)
  }

  child_mirrors(was, back, left)
  stays_sound_when_cut(was, now, from)
  stays_wired(was, now, from, to)
  stays_placed(was, now, from, to)
  roots_are_kept(was, now, from, to)
  pouring_adds_up(was, now, from, to, count)
}

proof fn renamed_branch_is_sound<width>(
  was: Nodes<width>,
  now: Nodes<width>,
  tree: Tree,
  from: Id,
  to: Id,
) {
  require was.is_wired() and now.is_laid_out() and now.has_renamed(was, from, to)
  require was.is_live(tree) and was.height_of(tree) > 0
  require now.rings.get(tree.node()) == was.rings.get(tree.node())
  claim now.is_sound(tree) and now.keeps_shape(was, tree)

  count = was.kid_count(tree)
  prove was.is_sound(tree) and now.is_paired(tree)
  prove every index in 0..count { now.kid(tree, index) == was.kid(tree, index) }
  prove every index in 0..count {
    now.offset(tree, index) == was.offset(tree, index) and now.holds_child(tree, index)
  } by {
    prove was.holds_child(tree, index)
    prove now.is_paired(was.kid(tree, index))
  }
}

proof fn renamed_leaf_is_sound<width>(
  was: Nodes<width>,
  now: Nodes<width>,
  leaf: Tree,
  from: Id,
  to: Id,
  places: [Place],
) {
  spec place = places[from]
  spec home = Tree { code: place.leaf() }

  require was.is_valid_for(places) and was.has_key(places, from)
  require to < places.size and places[to].is_in_row()
  require now.is_laid_out() and now.has_renamed(was, from, to)
  require was.is_live(leaf) and was.height_of(leaf) == 0
  require now.rings[leaf.node()]
    == if leaf.shares_node(home) {
      was.rings[leaf.node()].with_item_at(cell_of<width>(home, place.coordinate()), to)
    } else {
      was.rings[leaf.node()][..]
    }

  claim now.is_sound(leaf) and now.keeps_shape(was, leaf)
  claim now.places_keys(leaf, places.with_item_at(from, places[to]).with_item_at(to, place))

  leaf_is_placed(was, leaf, places)
  leaf_is_placed(was, home, places)
  prove now.is_paired(leaf)
  prove every at, id in now.keys(leaf) { now.key_at(leaf, at) == id } by {
    prove was.key_at(leaf, at) == was.keys(leaf)[at]
    prove places[was.keys(leaf)[at]] == was.place_at(leaf, at)
    prove was.key_at(home, was.leaf_position(place)) == from
  }
}

spec fn Nodes.fit_between(self, front: Tree, back: Tree, first: Tree, second: Tree) -> Bool {
  @kid_count(front) < width
    and @kid_count(back) < width
    and @is_tree(first)
    and @height_of(first) == @height_of(front) - 1
    and (second == empty or (@is_tree(second) and @are_level(first, second)))
}

// Whether one or two children have been taken from where two branches meet, and nothing is lost.
spec fn Nodes.is_open_between(
  self,
  was: Nodes<width>,
  front: Tree,
  back: Tree,
  first: Tree,
  second: Tree,
  places: [Place],
) -> Bool {
  @is_valid_for(places)
    and @keeps_roots(was, front, back)
    and @is_still_root(was, front)
    and @is_still_root(was, back)
    and @fit_between(front, back, first, second)
    and was.is_made_of(first, front, back)
    and was.is_made_of(second, front, back)
    and @keys(front) + @keys(first) + @keys(second) + @keys(back)
      == was.keys(front) + was.keys(back)
}

proof fn stays_open<width>(
  was: Nodes<width>,
  opened: Nodes<width>,
  now: Nodes<width>,
  front: Tree,
  back: Tree,
  first: Tree,
  second: Tree,
  pair: (Tree, Tree),
  before: [Place],
  after: [Place],
) {
  require was.are_level(front, back)
    and opened.is_open_between(was, front, back, first, second, before)
  require now.is_valid_for(after) and now.has_joined(opened, first, second, pair.0, pair.1)
  claim now.is_open_between(was, front, back, pair.0, pair.1, after)
  claim now.keeps_root(opened, front) and now.keeps_root(opened, back)

  prove now.keeps_root(opened, front) and now.keeps_root(opened, back)
  prove now.keeps_roots(was, front, back)
}
