// The rules of balance, what the steps of a split or a join do to them, and why they keep a tree
// low.

part of nodes

// Whether every node below this one is at least a quarter full, except along the edges that are let
// off.
spec fn Nodes.is_filled(self, tree: Tree, skips_front: Bool, skips_back: Bool) -> Bool {
  opaque

  decreases @height_of(tree)

  @height_of(tree) == 0 or every index in 0..@kid_count(tree) {
    child = @kid(tree, index)
    (is_first, is_last) = (skips_front and index == 0, skips_back and index == @kid_count(tree) - 1)
    @height_of(child) < @height_of(tree)
      and (is_first or is_last or @fill(child) >= width / 4)
      and @is_filled(child, is_first, is_last)
  }
}

// Which parts of a tree are filled: those off its two edges, those and one edge, or the whole.
data Fullness { inside: Bool, front: Bool, back: Bool, whole: Bool }

spec fn Nodes.fullness(self, tree: Tree) -> Fullness {
  opaque

  Fullness {
    inside: @is_filled(tree, skips_front: true, skips_back: true),
    front: @is_filled(tree, skips_front: false, skips_back: true),
    back: @is_filled(tree, skips_front: true, skips_back: false),
    whole: @is_filled(tree, skips_front: false, skips_back: false),
  }
}

spec fn Fullness.mirrored(self) -> Fullness { Fullness { ..self, front: @back, back: @front } }

// That of one node's children, followed by another's.
spec fn Fullness.then(self, next: Fullness) -> Fullness {
  Fullness {
    inside: @back and next.front,
    front: @whole and next.front,
    back: @back and next.whole,
    whole: @whole and next.whole,
  }
}

// That of a branch that has just this child.
spec fn Nodes.as_child(self, child: Tree) -> Fullness {
  Fullness { ..@fullness(child), whole: @fullness(child).whole and @fill(child) >= width / 4 }
}

// That of a branch, if it had one more child.
spec fn Nodes.with_child(self, tree: Tree, child: Tree) -> Fullness {
  if @fill(tree) == 0 { @as_child(child) } else { @fullness(tree).then(@as_child(child)) }
}

// That of two nodes, if they were merged.
spec fn Nodes.merged(self, front: Tree, back: Tree) -> Fullness {
  if @fill(front) == 0 { return @fullness(back) }
  if @fill(back) == 0 { @fullness(front) } else { @fullness(front).then(@fullness(back)) }
}

// Whether a root's children wouldn't fit in one node.
spec fn Nodes.is_trim(self, tree: Tree) -> Bool {
  opaque

  @height_of(tree) == 0
    or @kid_count(tree) > 2
    or (@kid_count(tree) == 2 and @fill(@kid(tree, 0)) + @fill(@kid(tree, 1)) > width)
}

internal spec fn Nodes.is_balanced(self, tree: Tree) -> Bool {
  @fullness(tree).inside and @is_trim(tree)
}

spec fn Nodes.keeps_balance(self, was: Nodes<width>, tree: Tree) -> Bool {
  @fullness(tree) == was.fullness(tree) and @is_trim(tree) == was.is_trim(tree)
}

proof fn fills_both_ways<width>(
  nodes: Nodes<width>,
  tree: Tree,
  skips_front: Bool,
  skips_back: Bool,
) {
  require nodes.is_wired()
    and nodes.is_live(tree)
    and nodes.is_filled(tree, skips_front, skips_back)
  claim nodes.is_filled(tree.reversed(), skips_back, skips_front)
  decreases nodes.height_of(tree)

  (other, last) = (tree.reversed(), nodes.kid_count(tree) - 1)
  if nodes.height_of(tree) > 0 {
    prove every index in 0..last + 1 {
      child = nodes.kid(other, index)
      (is_first, is_last) = (skips_back and index == 0, skips_front and index == last)
      nodes.height_of(child) < nodes.height_of(other)
        and (is_first or is_last or nodes.fill(child) >= width / 4)
        and nodes.is_filled(child, is_first, is_last)
    } by {
      prove nodes.holds_child(tree, last - index)
      kids_mirror(nodes, tree, index)
      fills_both_ways(
        nodes,
        nodes.kid(tree, last - index),
        skips_front and index == last,
        skips_back and index == 0,
      )
    }
  }
}

proof fn may_skip_more<width>(
  nodes: Nodes<width>,
  tree: Tree,
  fewer: (Bool, Bool),
  more: (Bool, Bool),
) {
  require nodes.is_filled(tree, fewer.0, fewer.1)
    and (more.0 or not fewer.0)
    and (more.1 or not fewer.1)
  claim nodes.is_filled(tree, more.0, more.1)
  decreases nodes.height_of(tree)

  last = nodes.kid_count(tree) - 1
  if nodes.height_of(tree) > 0 {
    prove every index in 0..last + 1 {
      nodes.is_filled(nodes.kid(tree, index), more.0 and index == 0, more.1 and index == last)
    } by {
      may_skip_more(
        nodes,
        nodes.kid(tree, index),
        (fewer.0 and index == 0, fewer.1 and index == last),
        (more.0 and index == 0, more.1 and index == last),
      )
    }
  }
}

// What's true of any node's fullness.
proof fn fullness_is_known<width>(nodes: Nodes<width>, tree: Tree) {
  about nodes.is_wired(), nodes.fullness(tree)

  spec parts = nodes.fullness(tree)

  require nodes.is_wired() and nodes.is_live(tree)

  claim nodes.fullness(tree.reversed()) == parts.mirrored()
    and nodes.fill(tree.reversed()) == nodes.fill(tree)
  claim (not parts.whole or (parts.front and parts.back))
    and (parts.inside or not (parts.front or parts.back))
  claim if nodes.height_of(tree) == 0 or nodes.fill(tree) == 0 { parts.whole }
  claim if nodes.fill(tree) >= 2 and parts.front and parts.back { parts.whole }

  prove nodes.is_sound(tree)
  other = tree.reversed()
  prove every front: Bool {
    every back: Bool {
      nodes.is_filled(other, back, front) == nodes.is_filled(tree, front, back)
    }
  } by {
    if nodes.is_filled(tree, front, back) { fills_both_ways(nodes, tree, front, back) }
  }

  if parts.whole { may_skip_more(nodes, tree, (false, false), (false, true)) }

  if parts.front { may_skip_more(nodes, tree, (false, true), (true, true)) }
  if parts.back { may_skip_more(nodes, tree, (true, false), (true, true)) }
}

internal proof fn is_balanced_both_ways<width>(nodes: Nodes<width>, tree: Tree) {
  require nodes.is_wired() and nodes.is_live(tree)
  claim nodes.is_balanced(tree.reversed()) == nodes.is_balanced(tree)
  claim nodes.height_of(tree) > 0 or nodes.is_balanced(tree)

  fullness_is_known(nodes, tree)
  prove nodes.is_sound(tree)
  if nodes.height_of(tree) > 0 and nodes.kid_count(tree) == 2 {
    prove nodes.holds_child(tree, 0) and nodes.holds_child(tree, 1)
    kids_mirror(nodes, tree, 0)
    kids_mirror(nodes, tree, 1)
  }
}

// Whether every node but these two has as many keys as it had, or the same children.
spec fn Nodes.keeps_shapes(self, was: Nodes<width>, a: Tree, b: Tree) -> Bool {
  was.role(a) is not :below and was.role(b) is not :below and every tree: Tree {
    if was.is_live(tree) and not tree.shares_node(a) and not tree.shares_node(b) {
      @keeps_shape(was, tree)
    }
  }
}

spec fn Nodes.keeps_shape(self, was: Nodes<width>, tree: Tree) -> Bool {
  opaque

  @height_of(tree) == was.height_of(tree)
    and @fill(tree) == was.fill(tree)
    and (@height_of(tree) == 0
      or every index in 0..@kid_count(tree) { @kid(tree, index) == was.kid(tree, index) })
}

proof fn stays_filled<width>(
  was: Nodes<width>,
  now: Nodes<width>,
  a: Tree,
  b: Tree,
  tree: Tree,
  skips: (Bool, Bool),
) {
  require was.is_wired() and now.keeps_shapes(was, a, b)
  require was.is_live(tree) and not tree.shares_node(a) and not tree.shares_node(b)
  claim now.is_filled(tree, skips.0, skips.1) == was.is_filled(tree, skips.0, skips.1)
  decreases was.height_of(tree)

  last = was.kid_count(tree) - 1
  prove was.is_sound(tree) and now.keeps_shape(was, tree)
  if was.height_of(tree) > 0 {
    prove every index in 0..last + 1 {
      (child, is_first, is_last) =
        (was.kid(tree, index), skips.0 and index == 0, skips.1 and index == last)
      now.height_of(child) == was.height_of(child)
        and now.fill(child) == was.fill(child)
        and now.is_filled(child, is_first, is_last) == was.is_filled(child, is_first, is_last)
    } by {
      stays_filled(
        was,
        now,
        a,
        b,
        was.kid(tree, index),
        (skips.0 and index == 0, skips.1 and index == last),
      )
    }
  }
}

// A change to two roots leaves every other node as balanced as it was.
proof fn stays_balanced<width>(was: Nodes<width>, now: Nodes<width>, a: Tree, b: Tree) {
  require was.is_wired() and now.keeps_shapes(was, a, b)
  claim every tree: Tree {
    if was.is_live(tree) and not tree.shares_node(a) and not tree.shares_node(b) {
      now.keeps_balance(was, tree)
    }
  } by {
    stays_filled(was, now, a, b, tree, (true, true))
    stays_filled(was, now, a, b, tree, (false, true))
    stays_filled(was, now, a, b, tree, (true, false))
    stays_filled(was, now, a, b, tree, (false, false))
    if was.height_of(tree) > 0 and was.kid_count(tree) == 2 {
      prove was.holds_child(tree, 0) and was.holds_child(tree, 1)
      prove now.keeps_shape(was, was.kid(tree, 0)) and now.keeps_shape(was, was.kid(tree, 1))
    }
  }
}

proof fn body_keeps_shape<width>(was: Nodes<width>, now: Nodes<width>, tree: Tree) {
  require now.has_body_of(was, tree)
  claim now.keeps_shape(was, tree)
}

proof fn roots_are_kept<width>(was: Nodes<width>, now: Nodes<width>, a: Tree, b: Tree) {
  require was.is_wired() and now.changes_only(was, a, b)
  claim now.keeps_roots(was, a, b) and now.keeps_shapes(was, a, b)

  stays_balanced(was, now, a, b)
}

// A root that's only hung from somewhere is as balanced as it was.
proof fn only_moves<width>(was: Nodes<width>, now: Nodes<width>, parent: Tree, root: Tree) {
  require was.is_wired() and now.is_wired()
  require now.keeps_shapes(was, parent, root) or now.keeps_shapes(was, root, root)
  require was.is_root(root)
    and was.role(parent) is not :below
    and not root.shares_node(parent)
    and now.has_body_of(was, root)
  claim now.keeps_shapes(was, parent, parent) and now.keeps_balance(was, root)

  body_keeps_shape(was, now, root.reversed())
  stays_balanced(was, now, parent, parent)
}

// Whether one child is filled, as far as an edge of its parent that's let off allows.
spec fn Nodes.is_filled_child(self, child: Tree, is_first: Bool, is_last: Bool) -> Bool {
  parts = @as_child(child)
  if is_first {
    return if is_last { parts.inside } else { parts.back }
  }

  if is_last { parts.front } else { parts.whole }
}

// The fullness of a branch that has these children.
spec fn Nodes.fullness_of(self, children: [Tree]) -> Fullness {
  opaque

  last = children.size - 1
  Fullness {
    inside: every at, child in children { @is_filled_child(child, at == 0, at == last) },
    front: every at, child in children { @is_filled_child(child, false, at == last) },
    back: every at, child in children { @is_filled_child(child, at == 0, false) },
    whole: every child in children { @is_filled_child(child, false, false) },
  }
}

spec fn Nodes.kids(self, tree: Tree) -> [Tree] {
  range_list(0, @kid_count(tree)).map(index => @kid(tree, index))
}

proof fn fullness_is_by_children<width>(nodes: Nodes<width>, tree: Tree) {
  require nodes.is_wired() and nodes.is_live(tree) and nodes.height_of(tree) > 0
  claim nodes.fullness(tree) == nodes.fullness_of(nodes.kids(tree))

  (kids, last) = (nodes.kids(tree), nodes.kid_count(tree) - 1)
  prove nodes.is_sound(tree)
  prove every index in 0..last + 1 {
    kids[index] == nodes.kid(tree, index) and nodes.height_of(kids[index]) < nodes.height_of(tree)
  } by {
    prove nodes.holds_child(tree, index)
  }

  prove every front: Bool {
    every back: Bool {
      nodes.is_filled(tree, front, back) == every at, child in kids {
        nodes.is_filled_child(child, front and at == 0, back and at == last)
      }
    }
  } by {
    unfold nodes.is_filled(tree, front, back)
    prove every at, child in kids {
      (is_first, is_last) = (front and at == 0, back and at == last)
      nodes.is_filled_child(child, is_first, is_last)
        == ((is_first or is_last or nodes.fill(child) >= width / 4)
          and nodes.is_filled(child, is_first, is_last))
    } by {
      unfold nodes.fullness(child)
    }
  }

  unfold nodes.fullness(tree)
  unfold nodes.fullness_of(kids)
}

proof fn fullness_adds_up<width>(nodes: Nodes<width>, front: [Tree], back: [Tree]) {
  spec both = nodes.fullness_of(front + back)
  claim if front.size > 0 and back.size > 0 {
    both == nodes.fullness_of(front).then(nodes.fullness_of(back))
  }

  claim if back.size == 1 { nodes.fullness_of(back) == nodes.as_child(back[0]) }
}

proof fn same_children_fill_alike<width>(was: Nodes<width>, now: Nodes<width>, children: [Tree]) {
  require every child in children { now.as_child(child) == was.as_child(child) }
  claim now.fullness_of(children) == was.fullness_of(children)
}

// Children are as full as they were, whichever root they hang from.
proof fn children_stay_filled<width>(
  was: Nodes<width>,
  now: Nodes<width>,
  a: Tree,
  b: Tree,
  tree: Tree,
) {
  require was.is_wired()
    and now.keeps_shapes(was, a, b)
    and was.is_live(tree)
    and was.height_of(tree) > 0
  claim every child in was.kids(tree) { now.as_child(child) == was.as_child(child) }

  stays_balanced(was, now, a, b)
  prove every index, child in was.kids(tree) { now.as_child(child) == was.as_child(child) } by {
    prove was.holds_child(tree, index)
  }
}

// What a push does to a branch's fullness, and a pop undoes.
proof fn child_adds_up<width>(short: Nodes<width>, long: Nodes<width>, tree: Tree, child: Tree) {
  spec count = short.kid_count(tree)

  require short.is_wired() and short.is_live(tree) and short.height_of(tree) > 0
  require long.is_wired() and long.is_live(tree) and long.height_of(tree) > 0
  require long.kid_count(tree) == count + 1 and long.kid(tree, count) == child
  require every index in 0..count { long.kid(tree, index) == short.kid(tree, index) }
  require every other in short.kids(tree) { long.as_child(other) == short.as_child(other) }
  require long.as_child(child) == short.as_child(child)

  claim long.fullness(tree) == short.with_child(tree, child)

  fullness_is_by_children(short, tree)
  prove long.kids(tree) == short.kids(tree) + [child]
  same_children_fill_alike(short, long, short.kids(tree))
  fullness_adds_up(long, short.kids(tree), [child])
}

proof fn merged_is_by_children<width>(nodes: Nodes<width>, front: Tree, back: Tree) {
  require nodes.is_wired() and nodes.is_live(front) and nodes.height_of(front) > 0
  require nodes.is_live(back) and nodes.height_of(back) > 0
  claim nodes.merged(front, back) == nodes.fullness_of(nodes.kids(front) + nodes.kids(back))

  fullness_is_by_children(nodes, front)
  fullness_adds_up(nodes, nodes.kids(front), nodes.kids(back))
}

// Moving children between two branches leaves the two as full together as they were.
proof fn pouring_adds_up<width>(
  was: Nodes<width>,
  now: Nodes<width>,
  from: Tree,
  to: Tree,
  count: Int,
) {
  spec back = from.reversed()
  spec had = was.kid_count(to)

  require was.is_wired() and now.is_wired() and now.keeps_shapes(was, from, to)
  require was.can_pour(from, to, count) and was.height_of(from) > 0
  require now.is_still_root(was, from) and now.is_still_root(was, to)
  require now.kid_count(from) == was.kid_count(from) - count and now.kid_count(to) == had + count
  require every index in 0..now.kid_count(from) { now.kid(from, index) == was.kid(from, index) }
  require every index in 0..had { now.kid(to, index) == was.kid(to, index) }
  require every index in had..had + count { now.kid(to, index) == was.kid(back, index - had) }

  claim now.merged(to, back) == was.merged(to, back)

  prove was.is_sound(from) and now.is_sound(from)
  prove every index in 0..now.kid_count(from) {
    now.kid(back, index) == was.kid(back, index + count)
  } by {
    kids_mirror(now, from, index)
    kids_mirror(was, from, index + count)
  }

  prove now.kids(to) + now.kids(back) == was.kids(to) + was.kids(back)
  merged_is_by_children(was, to, back)
  merged_is_by_children(now, to, back)
  children_stay_filled(was, now, from, to, to)
  children_stay_filled(was, now, from, to, back)
  same_children_fill_alike(was, now, was.kids(to) + was.kids(back))
}

// The fewest keys below a filled node that's this many levels above them.
spec fn fewest_keys<width>(levels: Int) -> Int {
  claim result >= 1
  decreases max(levels, 0)

  if levels <= 0 { 1 } else { width / 4 * fewest_keys<width>(levels - 1) }
}

// Each filled child adds that many keys to its parent's.
proof fn children_have_many_keys<width>(nodes: Nodes<width>, tree: Tree, skips: Bool, count: Int) {
  spec fewest = fewest_keys<width>(nodes.height_of(tree))

  require nodes.is_wired() and nodes.is_live(tree) and nodes.height_of(tree) > 0
  require nodes.is_filled(tree, skips, skips) and 0 < count <= nodes.kid_count(tree) - Int(skips)

  claim (count - Int(skips)) * fewest + Int(skips)
    <= nodes.end_offset(tree, count - 1)
    <= nodes.keys(tree).size

  decreases (nodes.height_of(tree), count)

  child = nodes.kid(tree, count - 1)
  prove nodes.is_sound(tree) and nodes.holds_child(tree, count - 1)
  if count > 1 { children_have_many_keys(nodes, tree, skips, count - 1) }

  if count > 1 or not skips {
    if nodes.height_of(child) > 0 { children_have_many_keys(nodes, child, false, width / 4) }
  }
}

// A tree with a branch has more keys than a row, and each further level takes 32 times as many.
internal proof fn is_low<width>(nodes: Nodes<width>, tree: Tree) {
  spec height = nodes.height_of(tree)

  require width == 128 and nodes.is_wired() and nodes.is_root(tree) and nodes.is_balanced(tree)

  claim height <= 6 and (height == 0 or nodes.keys(tree).size > 1 << (5 * height))

  unfold nodes.fullness(tree)
  if height > 0 and nodes.kid_count(tree) > 2 {
    children_have_many_keys(nodes, tree, true, 2)
  } else if height > 0 {
    prove nodes.holds_child(tree, 0)
      and nodes.holds_child(tree, 1)
      and nodes.are_in_order(tree, 0, 1)
    index = Int(nodes.fill(nodes.kid(tree, 1)) > width / 2)
    larger = nodes.kid(tree, index)
    if height > 1 {
      may_skip_more(nodes, larger, (index == 0, index == 1), (true, true))
      children_have_many_keys(nodes, larger, true, width / 4 + 1)
    }
  }

  fewest_keys_is_a_power<width>(height)
}

proof fn fewest_keys_is_a_power<width>(levels: Int) {
  require width == 128 and levels >= 0
  claim fewest_keys<width>(levels) == 1 << (5 * levels)
  claim levels <= 6 or fewest_keys<width>(levels) >= 1 << 35
  decreases levels

  if levels > 0 { fewest_keys_is_a_power<width>(levels - 1) }
}

// Whether this is as full as it has to be, to stand for two trees whose outer edges it has.
spec fn Fullness.spans(self, front: Fullness, back: Fullness) -> Bool {
  @inside and (@front or not front.front) and (@back or not back.back)
}

// Whether a join's one or two trees have no thin node where it was made. If it's one, its root and
// an only child may be thin.
spec fn Nodes.has_mended(self, front: Fullness, back: Fullness, first: Tree, second: Tree) -> Bool {
  if second == empty { return @fullness(first).spans(front, back) }
  @as_child(first).then(@as_child(second)).spans(front, back)
    and @fill(first) >= width / 4
    and @fill(first) + @fill(second) > width
}

// Whether two branches would be as full as they were if each were given one of these children.
spec fn Nodes.can_mend(
  self,
  was: Nodes<width>,
  front: Tree,
  back: Tree,
  first: Tree,
  second: Tree,
) -> Bool {
  (ahead, behind) = (@with_child(front, first), @with_child(back.reversed(), second.reversed()))
  ahead.inside
    and behind.inside
    and (ahead.front or not was.fullness(front).front)
    and (behind.front or not was.fullness(back).back)
}

// The fullness that two branches would have together, with one or two children put between them.
spec fn Nodes.closed_over(self, front: Tree, back: Tree, first: Tree, second: Tree) -> Fullness {
  ahead = @with_child(front, first)
  if second != empty {
    return ahead.then(@with_child(back.reversed(), second.reversed()).mirrored())
  }

  if @fill(back) == 0 { ahead } else { ahead.then(@fullness(back)) }
}

const thin_edges = Fullness { inside: true, front: false, back: false, whole: false }

// If either of two nodes is filled throughout, it has no more than this many keys or children.
spec fn Nodes.is_no_fuller(self, front: Tree, back: Tree, fill: Int) -> Bool {
  (not @fullness(front).whole or @fill(front) <= fill)
    and (not @fullness(back).whole or @fill(back) <= fill)
}

// Zipping two children mends the gap between their parents, unless they've made one sliver.
proof fn is_mended<width>(
  was: Nodes<width>,
  opened: Nodes<width>,
  now: Nodes<width>,
  front: Tree,
  back: Tree,
  first: Tree,
  second: Tree,
  pair: (Tree, Tree),
) {
  spec ahead = was.fullness(front)
  spec behind = was.fullness(back)

  require opened.is_wired() and now.is_wired() and opened.can_mend(was, front, back, first, second)
  require opened.is_root(front)
    and opened.is_root(back)
    and opened.is_root(first)
    and opened.is_root(second)
  require now.keeps_root(opened, front) and now.keeps_root(opened, back)
  require now.is_root(pair.0) and (pair.1 == empty or now.is_root(pair.1))
  require now.has_mended(opened.fullness(first), opened.fullness(second), pair.0, pair.1)
  require if pair.1 == empty {
    opened.is_no_fuller(first, second, now.fill(pair.0))
  } else {
    now.fill(pair.1) >= width / 4
  }

  claim if pair.1 != empty
      or now.fill(pair.0) >= width / 4
      or (now.fill(front) == 0 and (now.fill(back) == 0 or not ahead.front))
      or (now.fill(back) == 0 and not behind.back) {
    now.closed_over(front, back, pair.0, pair.1).spans(ahead, behind)
  }

  // A sliver can be zipped with a neighbor on either side.
  claim if pair.1 == empty {
    now.can_mend(was, front, back, pair.0, pair.0)
      and (now.fill(front) == 0
        or (now.fullness(front).back and (now.fullness(front).whole or not ahead.front)))
      and (now.fill(back) == 0
        or (now.fullness(back).front and (now.fullness(back).whole or not behind.back)))
  }

  fullness_is_known(opened, back)
  fullness_is_known(opened, second)
  fullness_is_known(now, back)
  fullness_is_known(now, pair.0)
  if pair.1 != empty { fullness_is_known(now, pair.1) }
}
