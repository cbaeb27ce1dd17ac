// What it means for the nodes to be well formed. Each rule is about one node and its children, so a
// change to the top of a tree only has to mend the rules there.

part of nodes

// A node is at that index of `unused`, or at the top of a tree, or below another node.
type Role = unused(Int) | top | below

spec fn Tree.is_backward(self) -> Bool { @code % 2 == 1 }

pub spec fn Tree.shares_node(self, other: Tree) -> Bool { @node() == other.node() }

spec fn cell_of<width>(tree: Tree, index: Int) -> Int {
  if tree.is_backward() { width - 1 - index.floor_mod(width) } else { index.floor_mod(width) }
}

// What the code reads from a node. Unlike the code, these have a value for any tree.

spec fn Nodes.view(self, tree: Tree) -> View { @views.get(tree.code) else View {} }

spec fn Nodes.end_of(self, tree: Tree) -> u32 { @view(tree).end }

spec fn Nodes.start_of(self, tree: Tree) -> u32 { u32(0) -% @end_of(tree.reversed()) }

spec fn Nodes.start_above(self, child: Tree) -> u32 { @start_of(child) +% @view(child).shift }

spec fn Nodes.slot_end_of(self, tree: Tree) -> u32 { @view(tree).slot_end }

internal spec fn Nodes.size_of(self, tree: Tree) -> Int { @end_of(tree) -% @start_of(tree) }

internal spec fn Nodes.height_of(self, tree: Tree) -> Int { @view(tree).height }

spec fn Nodes.kid_count(self, tree: Tree) -> Int {
  @view(tree).slot_end +% @view(tree.reversed()).slot_end
}

spec fn Nodes.id_of(self, tree: Tree, index: u32) -> u32 {
  ring = @rings.get(tree.node()) else return 0
  ring[cell_of<width>(tree, index)]
}

spec fn Nodes.child_of(self, tree: Tree, slot: u32) -> Tree {
  Tree { code: @id_of(tree, slot) }.within(tree)
}

spec fn Nodes.last_kid(self, tree: Tree) -> Tree { @child_of(tree, @slot_end_of(tree) -% 1) }

spec fn Nodes.role(self, tree: Tree) -> Role { @roles.get(tree.node()) else :unused(-1) }

internal spec fn Nodes.is_live(self, tree: Tree) -> Bool {
  2 <= tree.code < @views.size and @role(tree) is not :unused(_)
}

internal spec fn Nodes.is_root(self, tree: Tree) -> Bool { @is_live(tree) and @role(tree) is :top }

internal spec fn Nodes.is_tree(self, tree: Tree) -> Bool { @is_root(tree) and @keys(tree).size > 0 }

// Whether `make_root` has made this tree a whole chain.
internal spec fn Nodes.is_chain(self, tree: Tree, is_loop: Bool) -> Bool {
  @is_root(tree)
    and tree.reversed().code < @views.size
    and @hangs_from(tree, if is_loop { loop_parent } else { open_parent })
    and @is_balanced(tree)
    and @start_above(tree) == 0
}

// A tree's keys, in order.
internal spec fn Nodes.keys(self, tree: Tree) -> [Id] { @contents.get(tree.code) else [] }

spec fn Nodes.with_keys(self, tree: Tree, keys: [Id]) -> List<List<Id>> {
  require tree.code < @contents.size and tree.reversed().code < @contents.size

  @contents.with_item_at(tree.code, keys).with_item_at(tree.reversed().code, keys.reversed())
}

spec fn Nodes.coordinate(self, tree: Tree, position: Int) -> u32 {
  @start_of(tree) +% u32.wrap(position)
}

spec fn Nodes.key_cell(self, leaf: Tree, position: Int) -> Int {
  cell_of<width>(leaf, @coordinate(leaf, position))
}

spec fn Nodes.place_at(self, leaf: Tree, position: Int) -> Place {
  leaf.place(@coordinate(leaf, position))
}

spec fn Nodes.kid_cell(self, tree: Tree, index: Int) -> Int {
  cell_of<width>(tree, u32.wrap(index) -% @slot_end_of(tree.reversed()))
}

spec fn Nodes.index_of(self, tree: Tree, slot: u32) -> Int { slot +% @slot_end_of(tree.reversed()) }

// What a leaf's ring has at a position.
spec fn Nodes.key_at(self, leaf: Tree, position: Int) -> Id {
  opaque

  @id_of(leaf, @coordinate(leaf, position))
}

// What a branch's ring has at an index, counted from its first child.
spec fn Nodes.kid(self, tree: Tree, index: Int) -> Tree {
  opaque

  @child_of(tree, u32.wrap(index) -% @slot_end_of(tree.reversed()))
}

// How many of a branch's keys come before that child's.
spec fn Nodes.offset(self, tree: Tree, index: Int) -> Int {
  opaque

  @start_above(@kid(tree, index)) -% @start_of(tree)
}

spec fn Nodes.end_offset(self, tree: Tree, index: Int) -> Int {
  @offset(tree, index) + @keys(@kid(tree, index)).size
}

// Whether this child has the key at that position in its parent.
spec fn Nodes.covers(self, tree: Tree, index: Int, position: Int) -> Bool {
  0 <= index < @kid_count(tree) and @offset(tree, index) <= position < @end_offset(tree, index)
}

spec fn Nodes.hangs_from(self, child: Tree, parent: Tree) -> Bool {
  require child.code < @views.size and child.reversed().code < @views.size

  (view, other) = (@views[child.code], @views[child.reversed().code])
  view.parent == parent and other.parent == parent.reversed() and view.shift +% other.shift == 0
}

spec fn Nodes.holds_child(self, tree: Tree, index: Int) -> Bool {
  opaque

  child = @kid(tree, index)
  (start, keys) = (@offset(tree, index), @keys(child))
  @is_live(child)
    and child.reversed().code < @views.size
    and @role(child) is :below
    and @hangs_from(child, tree)
    and @height_of(child) + 1 == @height_of(tree)
    and @is_paired(child)
    and keys.size > 0
    and 0 <= start
    and start + keys.size <= @keys(tree).size
    and @keys(tree)[start..start + keys.size] == keys
    and (index == 0) == (start == 0)
    and (index == @kid_count(tree) - 1) == (start + keys.size == @keys(tree).size)
}

// Whether one child's keys come before another's, with no gap if they're neighbors.
spec fn Nodes.are_in_order(self, tree: Tree, earlier: Int, later: Int) -> Bool {
  end = @end_offset(tree, earlier)
  if later == earlier + 1 { end == @offset(tree, later) } else { end < @offset(tree, later) }
}

// Whether a node's two views agree.
spec fn Nodes.is_paired(self, tree: Tree) -> Bool {
  @height_of(tree.reversed()) == @height_of(tree)
    and @size_of(tree) == @keys(tree).size
    and @keys(tree.reversed()) == @keys(tree).reversed()
}

spec fn Nodes.is_sound(self, tree: Tree) -> Bool {
  opaque

  @is_paired(tree)
    and if @height_of(tree) == 0 {
      @size_of(tree) <= width and every at, id in @keys(tree) { @key_at(tree, at) == id }
    } else {
      count = @kid_count(tree)
      count <= width
        and (count == 0) == (@size_of(tree) == 0)
        and (every index in 0..count { @holds_child(tree, index) })
        and every later in 0..count {
          every earlier in 0..later { @are_in_order(tree, earlier, later) }
        }
    }
}

spec fn Nodes.is_laid_out(self) -> Bool {
  @views.size == 2 * @rings.size
    and @views.size <= 1 << 31
    and @roles.size == @rings.size
    and @contents.size == @views.size
    and @role(empty) is not :below
    and @keys(empty).is_empty()
    and @keys(empty.reversed()).is_empty()
    and (@views.is_empty() or @size_of(empty) == 0)
    and every at, tree in @unused { 2 <= tree.code < @views.size and @role(tree) == :unused(at) }
}

internal spec fn Nodes.is_wired(self) -> Bool {
  opaque

  @is_laid_out() and every tree: Tree {
    if @is_live(tree) { @is_sound(tree) }
  }
}

// Whether a node has what it had before. It may hang from somewhere else.
spec fn Nodes.has_body_of(self, was: Nodes<width>, tree: Tree) -> Bool {
  @is_live(tree)
    and @rings.get(tree.node()) == was.rings.get(tree.node())
    and @has_view_of(was, tree)
    and @has_view_of(was, tree.reversed())
}

spec fn Nodes.has_view_of(self, was: Nodes<width>, tree: Tree) -> Bool {
  @end_of(tree) == was.end_of(tree)
    and @slot_end_of(tree) == was.slot_end_of(tree)
    and @height_of(tree) == was.height_of(tree)
    and @keys(tree) == was.keys(tree)
}

// Whether a node has what it had before, and hangs where it did.
spec fn Nodes.is_kept(self, was: Nodes<width>, tree: Tree) -> Bool {
  @has_body_of(was, tree)
    and @role(tree) == was.role(tree)
    and @views.get(tree.code) == was.views.get(tree.code)
    and @views.get(tree.reversed().code) == was.views.get(tree.reversed().code)
}

// Whether each of a leaf's keys has its place there.
spec fn Nodes.places_keys(self, leaf: Tree, places: [Place]) -> Bool {
  opaque

  every at, id in @keys(leaf) { id < places.size and places[id] == @place_at(leaf, at) }
}

internal spec fn Nodes.is_placed(self, places: [Place]) -> Bool {
  opaque

  every leaf: Tree {
    if @is_live(leaf) and @height_of(leaf) == 0 { @places_keys(leaf, places) }
  }
}

internal spec fn Nodes.is_valid_for(self, places: [Place]) -> Bool {
  @is_wired() and @is_placed(places)
}

internal spec fn Nodes.keeps_places(self, was: Nodes<width>) -> Bool {
  every places: List<Place> {
    if was.is_placed(places) { @is_placed(places) }
  }
}

// Whether the keys that were in rows are where they were.
pub spec fn keeps_rows(before: [Place], after: [Place]) -> Bool {
  after.size == before.size and every id, place in before {
    if place.is_in_row() { after[id] == place }
  }
}

// Whether a change was only to two nodes that weren't below others, and to where their children
// hang.
spec fn Nodes.changes_only(self, was: Nodes<width>, a: Tree, b: Tree) -> Bool {
  was.role(a) is not :below
    and was.role(b) is not :below
    and @views.size >= was.views.size
    and every tree: Tree {
      if not tree.shares_node(a) and not tree.shares_node(b) {
        @is_live(tree) == was.is_live(tree)
          and if was.is_live(tree) {
            parent = was.views[tree.code].parent
            is_child = was.role(tree) is :below and (parent.shares_node(a) or parent.shares_node(b))
            @has_body_of(was, tree) and (is_child or @is_kept(was, tree))
          }
      }
    }
}

// Whether every tree but these two is as it was.
internal spec fn Nodes.keeps_roots(self, was: Nodes<width>, a: Tree, b: Tree) -> Bool {
  @views.size >= was.views.size and every tree: Tree {
    if was.is_root(tree) and not tree.shares_node(a) and not tree.shares_node(b) {
      @keeps_root(was, tree)
    }
  }
}

internal spec fn Nodes.keeps_root(self, was: Nodes<width>, tree: Tree) -> Bool {
  @is_root(tree)
    and @keeps_balance(was, tree)
    and @keys(tree) == was.keys(tree)
    and @views.get(tree.code) == was.views.get(tree.code)
    and @views.get(tree.reversed().code) == was.views.get(tree.reversed().code)
}

spec fn Nodes.is_still_root(self, was: Nodes<width>, tree: Tree) -> Bool {
  @is_root(tree) and @height_of(tree) == was.height_of(tree)
}

// The number of keys in a leaf, or of children in a branch.
spec fn Nodes.fill(self, tree: Tree) -> Int {
  if @height_of(tree) == 0 { @size_of(tree) } else { @kid_count(tree) }
}

spec fn Nodes.end_fills(self, tree: Tree) -> Int {
  @fill(@last_kid(tree.reversed())) + @fill(@last_kid(tree))
}

// Whether two roots have the same height, and could be parts of one tree.
spec fn Nodes.are_level(self, a: Tree, b: Tree) -> Bool {
  @is_root(a)
    and @is_root(b)
    and not a.shares_node(b)
    and @height_of(a) == @height_of(b)
    and @keys(a).size + @keys(b).size <= max_keys
}

spec fn Nodes.can_pour(self, from: Tree, to: Tree, count: Int) -> Bool {
  @are_level(from, to) and 0 <= count <= @fill(from) and @fill(to) + count <= width
}

// With their backs together, the two have the keys that they had.
spec fn Nodes.has_poured(self, was: Nodes<width>, from: Tree, to: Tree, count: Int) -> Bool {
  @keeps_roots(was, from, to)
    and @is_still_root(was, from)
    and @is_still_root(was, to)
    and @fill(from) == was.fill(from) - count
    and @fill(to) == was.fill(to) + count
    and @merged(to, from.reversed()) == was.merged(to, from.reversed())
    and @keys(to) + @keys(from.reversed()) == was.keys(to) + was.keys(from.reversed())
}

internal spec fn Nodes.has_renamed(self, was: Nodes<width>, from: Id, to: Id) -> Bool {
  @views == was.views
    and @roles == was.roles
    and every tree: Tree { @keys(tree) == renamed(was.keys(tree), from, to) }
}

internal spec fn Nodes.keeps_all_balanced(self, was: Nodes<width>) -> Bool {
  every tree: Tree {
    if was.is_live(tree) { @keeps_balance(was, tree) }
  }
}

// A tree that a split or a join takes or returns, which may be empty.
internal spec fn Nodes.is_piece(self, tree: Tree) -> Bool {
  (@is_tree(tree) and @is_balanced(tree)) or (tree.is_empty() and @views.size > 0)
}

pub spec fn are_apart(a: Tree, b: Tree) -> Bool { a.is_empty() or not a.shares_node(b) }

// Whether a result is none of the trees that there were, unless it's one of these two.
internal spec fn Nodes.is_made_of(self, tree: Tree, a: Tree, b: Tree) -> Bool {
  not @is_root(tree) or tree.shares_node(a) or tree.shares_node(b)
}

// Whether `front` and `back` have become one or two trees that are as high as `front` was.
spec fn Nodes.has_joined(
  self,
  was: Nodes<width>,
  front: Tree,
  back: Tree,
  first: Tree,
  second: Tree,
) -> Bool {
  @is_tree(first)
    and @height_of(first) == was.height_of(front)
    and (second == empty or (@is_tree(second) and @are_level(first, second)))
    and @keys(first) + @keys(second) == was.keys(front) + was.keys(back)
    and @keeps_roots(was, front, back)
    and was.is_made_of(first, front, back)
    and was.is_made_of(second, front, back)
}
