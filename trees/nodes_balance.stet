// Splitting and joining whole trees, which keeps them balanced.
//
// All of a tree's leaves are at one depth, and each node is at least a quarter full, unless it's
// the first or the last at its depth. So a split has nothing to repair. A join repairs the two
// edges that it puts together, where it can mostly just merge what two splits have left. A root has
// at least two children, and if it has just two, they wouldn't fit in one node.

part of nodes

// Divides a tree after its first `count` keys. Either part may be empty.
internal fn Nodes.split(edit self, tree: Tree, count: Int, edit places: [Place]) -> (Tree, Tree) {
  spec was = old self
  proved require @is_valid_for(places) and @is_piece(tree) and 0 <= count <= @keys(tree).size
  claim never panics except [out_of_room, "deep recursion"]
  claim @keeps_marks(was)
  claim @is_valid_for(places) and keeps_rows(old places, places)
  claim @is_piece(result.0) and @is_piece(result.1) and are_apart(result.0, result.1)
  claim @keys(result.0) == was.keys(tree)[..count] and @keys(result.1) == was.keys(tree)[count..]
  claim @keeps_roots(was, tree, tree)
  claim was.is_made_of(result.0, tree, tree) and was.is_made_of(result.1, tree, tree)

  if count == 0 { return (empty, tree) }
  if count == @size(tree) { return (tree, empty) }
  height = @height(tree)
  (front, back) = @divide(tree, height, count, edit places)
  (@trim(front, height, edit places), @trim(back, height, edit places))
}

// Divides a tree into two of the same height. The part with fewer keys is the one that moves.
fn Nodes.divide(
  edit self,
  tree: Tree,
  height: Int,
  count: Int,
  edit places: [Place],
) -> (Tree, Tree) {
  spec was = old self
  proved require @is_valid_for(places) and @is_root(tree) and height == @height_of(tree)
  proved require 0 < count < @keys(tree).size and @fullness(tree).inside
  claim never panics except [out_of_room, "deep recursion"]
  claim terminates
  claim @keeps_marks(was)
  claim @is_valid_for(places) and keeps_rows(old places, places)
  claim @are_level(result.0, result.1) and @height_of(result.0) == height
  claim @keys(result.0) == was.keys(tree)[..count] and @keys(result.1) == was.keys(tree)[count..]
  claim @fullness(result.0).inside and (@fullness(result.0).front or not was.fullness(tree).front)
  claim @fullness(result.1).inside and (@fullness(result.1).back or not was.fullness(tree).back)
  claim @keeps_roots(was, tree, tree)
  claim was.is_made_of(result.0, tree, tree) and was.is_made_of(result.1, tree, tree)
  decreases height

  rest = @size(tree) - count
  is_front_moved = count < rest
  kept = tree.reversed_if(is_front_moved)
  keys = min(count, rest)
  moved = @add(height)
  if height == 0 {
    @pour_keys(kept, moved, keys, edit places)
    prove @keys(moved) + @keys(kept.reversed()) == was.keys(kept.reversed())
    prove @keys(kept) + @keys(moved.reversed()) == was.keys(kept)
  } else {
    @pour_children(kept, moved, @children_within(kept, keys))
    prove @is_valid_for(places) and @keeps_roots(was, tree, tree)
    prove @keys(moved) + @keys(kept.reversed()) == was.keys(kept.reversed())
    prove @merged(moved, kept.reversed()) == was.fullness(kept.reversed()) and @fill(kept) > 0
    prove @keys(kept) + @keys(moved.reversed()) == was.keys(kept)
    missing = keys - @size(moved)
    if missing > 0 {
      spec poured = self
      child = @pop(kept)
      prove @is_valid_for(places)
        and @keeps_roots(was, tree, tree)
        and was.is_made_of(child, tree, tree)
      prove @keys(child).size > missing and @keeps_root(poured, moved)
      spec popped = self

      // allow(deep-input): each call goes a level down a balanced tree
      (front, back) = @divide(child, height - 1, @size(child) - missing, edit places)
      prove @keeps_roots(was, tree, tree)
        and @keeps_root(popped, kept)
        and @keeps_root(popped, moved)
      spec divided = self
      @push(kept, front)
      prove @is_valid_for(places) and @keeps_roots(was, tree, tree)
      prove @keeps_root(divided, moved) and @keeps_root(divided, back.reversed())
      spec pushed = self
      @push(moved, back.reversed())
      prove @is_valid_for(places) and @keeps_roots(was, tree, tree) and @keeps_root(pushed, kept)
      prove @keys(kept) + divided.keys(back) == poured.keys(kept)
      prove @keys(moved.reversed()) == divided.keys(back) + poured.keys(moved.reversed())
      prove @keys(kept) + @keys(moved.reversed()) == was.keys(kept)
    }
  }

  prove @keys(moved).size == keys and @keys(kept) + @keys(moved.reversed()) == was.keys(kept)

  prove @fullness(kept).inside and (@fullness(kept).front or not was.fullness(kept).front)
  prove @fullness(moved).inside and (@fullness(moved).front or not was.fullness(kept).back)

  // The backs of both parts face the cut.
  (front, back) = swapped_if(is_front_moved, kept, moved)
  (front, back.reversed())
}

fn swapped_if(is_swapped: Bool, a: Tree, b: Tree) -> (Tree, Tree) {
  claim result == if is_swapped { (b, a) } else { (a, b) }

  difference = (a.code ^ b.code) & (u32(0) -% u32(is_swapped))
  (Tree { code: a.code ^ difference }, Tree { code: b.code ^ difference })
}

// Removes the levels that a tree doesn't need from its top.
fn Nodes.trim(edit self, tree: Tree, height: Int, edit places: [Place]) -> Tree {
  spec was = old self
  proved require @is_valid_for(places) and @is_tree(tree) and height == @height_of(tree)
  proved require @fullness(tree).inside
  claim never panics
  claim @keeps_marks(was)
  claim @is_valid_for(places) and keeps_rows(old places, places)
  claim @is_root(result) and @is_balanced(result) and @keys(result) == was.keys(tree)
  claim @keeps_roots(was, tree, tree) and was.is_made_of(result, tree, tree)

  var root = tree
  for below in reverse 0..height {
    invariant @is_valid_for(places) and keeps_rows(old places, places)
    invariant @is_root(root) and @keys(root) == was.keys(tree) and @height_of(root) == below
    invariant @fullness(root).inside and @keeps_marks(was)
    invariant @keeps_roots(was, tree, tree) and was.is_made_of(root, tree, tree)

    proof is_in_range(self, root)
    count = @child_count(root)
    proof {
      last_child_is_held(self, root)
      last_child_is_held(self, root.reversed())
      child_mirrors(self, root, count - 1)
    }

    if count > 2 or (count == 2 and @end_counts(root, below) > width) {
      prove @is_trim(root) by { unfold @is_trim(root) }
      return root
    }

    spec before = self
    var child = @pop(root)
    prove @is_valid_for(places)
      and @keeps_roots(was, tree, tree)
      and was.is_made_of(child, tree, tree)
    if count == 2 {
      spec popped = self
      prove @is_root(root) and @height_of(root) > 0 and @fill(root) == 1
      prove @keys(root).size > 0 and @size_of(root) == @keys(root).size
      prove before.holds_child(root, 0) and before.holds_child(root, 1)
      prove before.last_kid(root.reversed()) == before.kid(root, 0).reversed()
      front = @pop(root)
      prove @is_valid_for(places)
        and @keeps_roots(was, tree, tree)
        and was.is_made_of(front, tree, tree)
      prove @keeps_root(popped, child) and front == before.kid(root, 0)
      prove @fill(front) == before.fill(front) and @fill(child) == before.fill(child)
      prove before.fill(front.reversed()) == before.fill(front) and child == before.last_kid(root)
      prove @fill(front) + @fill(child) == before.end_fills(root)
      prove @keys(front) + @keys(child) == was.keys(tree)
      child = @merge(front, child, below, edit places)
    }

    prove @is_root(child) and @is_root(root) and not child.shares_node(root)
    prove @keys(child) == was.keys(tree) and @height_of(child) == below
    prove @is_valid_for(places)
      and @keeps_roots(was, tree, tree)
      and was.is_made_of(child, tree, tree)
    prove @fullness(child).inside
    @discard(root)
    root = child
  }

  proof is_balanced_both_ways(self, root)
  root
}

// How many keys or children a branch's first and last children have between them.
inline fn Nodes.end_counts(self, tree: Tree, below: Int) -> Int {
  proved require @is_wired() and @is_tree(tree) and @height_of(tree) == below + 1 and below >= 0
  claim never panics
  claim result == @end_fills(tree)

  proof {
    is_in_range(self, tree)
    last_child_is_held(self, tree)
    last_child_is_held(self, tree.reversed())
  }

  @count(@last_child(tree.reversed()), below) + @count(@last_child(tree), below)
}

// Puts one tree after another. Either may be empty.
internal fn Nodes.join(edit self, front: Tree, back: Tree, edit places: [Place]) -> Tree {
  spec was = old self
  proved require @is_valid_for(places) and @is_piece(front) and @is_piece(back)
  proved require are_apart(front, back) and @keys(front).size + @keys(back).size <= max_keys
  claim never panics except [out_of_room, "deep recursion"]
  claim @keeps_marks(was)
  claim @is_valid_for(places) and keeps_rows(old places, places)
  claim @is_piece(result) and @keys(result) == was.keys(front) + was.keys(back)
  claim @keeps_roots(was, front, back) and was.is_made_of(result, front, back)

  if front.is_empty() { return back }
  if back.is_empty() { return front }

  proof {
    is_low(self, front)
    is_low(self, back)
  }

  (front_height, back_height) = (@height(front), @height(back))
  is_mirrored = front_height < back_height
  (tall, low) = swapped_if(is_mirrored, front, back)
  height = max(front_height, back_height)
  (first, second) = @attach(
    tall.reversed_if(is_mirrored),
    height,
    low.reversed_if(is_mirrored),
    min(front_height, back_height),
    edit places,
  )

  prove @keys(first) + @keys(second)
    == if is_mirrored {
      (was.keys(front) + was.keys(back)).reversed()
    } else {
      was.keys(front) + was.keys(back)
    }

  if second.is_empty() {
    whole = @trim(first, height, edit places)
    proof is_balanced_both_ways(self, whole)
    return whole.reversed_if(is_mirrored)
  }

  spec halves = self
  root = @add(height + 1)
  @push(root, first)
  prove @keeps_root(halves, second) and @fullness(root) == halves.as_child(first)
  @push(root, second)
  prove @is_balanced(root)
  proof is_balanced_both_ways(self, root)
  root.reversed_if(is_mirrored)
}

// Joins a tree to the back of one that's at least as tall. The result is one or two trees of the
// greater height, and the second is empty if there's only one.
fn Nodes.attach(
  edit self,
  tall: Tree,
  height: Int,
  low: Tree,
  low_height: Int,
  edit places: [Place],
) -> (Tree, Tree) {
  spec was = old self
  proved require @is_valid_for(places) and @is_tree(tall) and @is_tree(low) and are_apart(tall, low)
  proved require height == @height_of(tall)
    and low_height == @height_of(low)
    and low_height <= height
  proved require @keys(tall).size + @keys(low).size <= max_keys
  proved require @fullness(tall).inside and @fullness(low).inside
  claim never panics except [out_of_room, "deep recursion"]
  claim terminates
  claim @keeps_marks(was)
  claim @is_valid_for(places) and keeps_rows(old places, places)
  claim @has_joined(was, tall, low, result.0, result.1)
  claim @has_mended(was.fullness(tall), thin_edges, result.0, result.1)
  decreases height

  if height == low_height { return @zip(tall, low, height, edit places) }

  child = @pop(tall)
  prove @is_valid_for(places) and @keeps_root(was, low) and was.is_made_of(child, tall, low)
  spec popped = self

  // allow(deep-input): each call goes a level down a balanced tree
  (first, second) = @attach(child, height - 1, low, low_height, edit places)
  prove @keeps_root(popped, tall) and @keeps_roots(was, tall, low)
  prove was.is_made_of(first, tall, low) and was.is_made_of(second, tall, low)
  spec attached = self
  @push(tall, first)

  // All that's left is to find a place for `second`.
  prove @keeps_roots(was, tall, low) and (second == empty or @keeps_root(attached, second))
  prove @keys(tall) + @keys(second) == was.keys(tall) + was.keys(low)
  if second.is_empty() { return (tall, empty) }
  if @count(tall, height) < width {
    @push(tall, second)
    return (tall, empty)
  }

  overflow = @add(height)
  @push(overflow, second)
  (tall, overflow)
}

// The same, for trees of one height. It repairs the edges where they meet, from the leaves up.
fn Nodes.zip(
  edit self,
  front: Tree,
  back: Tree,
  height: Int,
  edit places: [Place],
) -> (Tree, Tree) {
  spec was = old self
  proved require @is_valid_for(places) and @is_tree(front) and @is_tree(back)
  proved require @are_level(front, back) and height == @height_of(front)
  proved require @fullness(front).inside and @fullness(back).inside
  claim never panics except ["deep recursion"]
  claim terminates
  claim @keeps_marks(was)
  claim @is_valid_for(places) and keeps_rows(old places, places)
  claim @has_joined(was, front, back, result.0, result.1)
  claim @has_mended(was.fullness(front), was.fullness(back), result.0, result.1)
  claim if result.1 == empty {
    was.is_no_fuller(front, back, @fill(result.0))
  } else {
    @fill(result.1) >= width / 4
  }

  decreases (height, 1)

  if height > 0 { @zip_children(front, back, height - 1, edit places) }
  spec zipped = self
  prove @merged(front, back).spans(was.fullness(front), was.fullness(back))
  (front_count, back_count) = (@count(front, height), @count(back, height))
  if front_count + back_count <= width { return (@merge(front, back, height, edit places), empty) }

  missing = width / 4 - min(front_count, back_count)
  if missing > 0 {
    (from, to) = swapped_if(front_count < back_count, front, back.reversed())
    @pour(from, to, height, missing, edit places)
    prove @keys(front) + @keys(back) == zipped.keys(front) + zipped.keys(back)
    prove @merged(front, back) == zipped.merged(front, back)
  }

  (front, back)
}

// Zips the last child of one branch with the first of the next, which may be left with none.
inline fn Nodes.zip_children(edit self, front: Tree, back: Tree, below: Int, edit places: [Place]) {
  spec was = old self
  proved require @is_valid_for(places) and @is_tree(front) and @is_tree(back)
  proved require @are_level(front, back) and below + 1 == @height_of(front) and below >= 0
  proved require @fullness(front).inside and @fullness(back).inside
  claim never panics except ["deep recursion"]
  claim terminates
  claim @keeps_marks(was)
  claim @is_valid_for(places) and keeps_rows(old places, places) and @keeps_roots(was, front, back)
  claim @is_still_root(was, front) and @is_still_root(was, back) and @is_tree(front)
  claim @keys(front) + @keys(back) == was.keys(front) + was.keys(back)
  claim @merged(front, back).spans(was.fullness(front), was.fullness(back))
  claim was.is_no_fuller(front, back, @fill(front) + @fill(back))
  decreases (below + 1, 0)

  last = @pop(front)
  prove @is_valid_for(places) and @keeps_root(was, back.reversed())
  spec popped = self
  next = @pop(back.reversed()).reversed()
  prove @keeps_root(popped, front) and @keeps_root(popped, last)
  prove @with_child(front, last) == was.fullness(front)
  prove @with_child(back.reversed(), next.reversed()) == was.fullness(back).mirrored()
  spec opened = self

  // allow(deep-input): each call goes a level down a balanced tree
  var pair = @zip(last, next, below, edit places)
  proof stays_open(was, opened, self, front, back, last, next, pair, old places, places)
  proof is_mended(was, opened, self, front, back, last, next, pair)

  // If two slivers have made another, it needs a neighbor too. If it has none here, it becomes an
  // only child, which is repaired along with its parent.
  if pair.1.is_empty() and @count(pair.0, below) < width / 4 {
    prove not was.fullness(front).whole and not was.fullness(back).whole
    spec (zipped, sliver, placed) = (self, pair.0, places)
    if @size(front) > 0 {
      neighbor = @pop(front)
      prove @keeps_root(zipped, back) and @keeps_root(zipped, sliver)
      prove @can_mend(was, front, back, neighbor, sliver)
      spec reopened = self
      pair = @zip(neighbor, pair.0, below, edit places)
      proof stays_open(was, reopened, self, front, back, neighbor, sliver, pair, placed, places)
      proof is_mended(was, reopened, self, front, back, neighbor, sliver, pair)
    } else if @size(back) > 0 {
      neighbor = @pop(back.reversed()).reversed()
      prove @keeps_root(zipped, front) and @keeps_root(zipped, sliver)
      prove @is_open_between(was, front, back, sliver, neighbor, places)
      spec reopened = self
      pair = @zip(pair.0, neighbor, below, edit places)
      proof stays_open(was, reopened, self, front, back, sliver, neighbor, pair, placed, places)
      proof is_mended(was, reopened, self, front, back, sliver, neighbor, pair)
    }
  }

  prove @is_open_between(was, front, back, pair.0, pair.1, places)
    and keeps_rows(old places, places)
  prove @closed_over(front, back, pair.0, pair.1).spans(was.fullness(front), was.fullness(back))
  @push_between(front, back, pair.0, pair.1)
}

// Gives `first` to the back of one branch, and `second`, unless it's empty, to the front of the
// next.
inline fn Nodes.push_between(edit self, front: Tree, back: Tree, first: Tree, second: Tree) {
  spec was = old self
  proved require @is_wired()
    and @are_level(front, back)
    and @fit_between(front, back, first, second)
  proved require @keys(front).size + @keys(first).size + @keys(second).size + @keys(back).size
    <= max_keys
  claim never panics
  claim @keeps_marks(was)
  claim @is_wired() and @keeps_places(was) and @views.size >= was.views.size
  claim every tree: Tree {
    if was.is_root(tree)
        and not was.is_made_of(tree, front, back)
        and not was.is_made_of(tree, first, second) {
      @keeps_root(was, tree)
    }
  }

  claim @is_still_root(was, front) and @is_still_root(was, back) and @is_tree(front)
  claim @keys(front) == was.keys(front) + was.keys(first)
    and @keys(back) == was.keys(second) + was.keys(back)
  claim @merged(front, back) == was.closed_over(front, back, first, second)
  claim @fill(front) > was.fill(front) and @fill(back) >= was.fill(back)

  @push(front, first)
  prove @keeps_root(was, back)
  if second.is_empty() { return }

  prove @keeps_root(was, back.reversed()) and @keeps_root(was, second.reversed())
  spec pushed = self
  @push(back.reversed(), second.reversed())
  prove @keeps_root(pushed, front) and @keys(back) == was.keys(second) + was.keys(back)
  prove @fullness(back.reversed()) == was.with_child(back.reversed(), second.reversed())
}

// Makes one node of two that fit in one, by emptying the smaller.
inline fn Nodes.merge(
  edit self,
  front: Tree,
  back: Tree,
  height: Int,
  edit places: [Place],
) -> Tree {
  spec was = old self
  proved require @is_valid_for(places) and @are_level(front, back) and height == @height_of(front)
  proved require @fill(front) + @fill(back) <= width
  claim never panics
  claim @keeps_marks(was)
  claim @is_valid_for(places) and keeps_rows(old places, places)
  claim @is_root(result) and @height_of(result) == height
  claim @fullness(result) == was.merged(front, back)
    and @fill(result) == was.fill(front) + was.fill(back)
  claim @keys(result) == was.keys(front) + was.keys(back)
  claim @keeps_roots(was, front, back) and (result.shares_node(front) or result.shares_node(back))

  (front_count, back_count) = (@count(front, height), @count(back, height))
  is_front_emptied = front_count < back_count
  (to, from) = swapped_if(is_front_emptied, front, back.reversed())
  @pour(from, to, height, min(front_count, back_count), edit places)
  @discard(from)
  to.reversed_if(is_front_emptied)
}
