// Splitting and joining whole trees, which keeps them balanced.
//
// All of a tree's leaves are at one depth, and each node is at least a quarter full, unless it's
// the first or the last at its depth. So a split has nothing to repair. A join repairs the two
// edges that it puts together, where it can mostly just merge what two splits have left. A root has
// at least two children, and if it has just two, they wouldn't fit in one node.

part of nodes

// Divides a tree after its first `count` keys. Either part may be empty.
pub fn Nodes.split(edit self, tree: Tree, count: Int, edit places: [Place]) -> (Tree, Tree) {
  require 0 <= count <= @size(tree)

  if count == 0 { return (empty, tree) }
  if count == @size(tree) { return (tree, empty) }
  height = @height(tree)
  (front, back) = @divide(tree, height, count, edit places)
  (@trim(front, height, edit places), @trim(back, height, edit places))
}

// Divides a tree into two of the same height. The part with fewer keys is the one that moves.
fn Nodes.divide(
  edit self,
  tree: Tree,
  height: Int,
  count: Int,
  edit places: [Place],
) -> (Tree, Tree) {
  rest = @size(tree) - count
  is_front_moved = count < rest
  kept = tree.reversed_if(is_front_moved)
  keys = min(count, rest)
  moved = @add(height)
  if height == 0 {
    @pour_keys(kept, moved, keys, edit places)
  } else {
    @pour_children(kept, moved, @children_within(kept, keys))
    missing = keys - @size(moved)
    if missing > 0 {
      child = @pop(kept)

      // allow(may-not-terminate): each call goes a level down a balanced tree
      (front, back) = @divide(child, height - 1, @size(child) - missing, edit places)
      @push(kept, front)
      @push(moved, back.reversed())
    }
  }

  // The backs of both parts face the cut.
  (front, back) = swapped_if(is_front_moved, kept, moved)
  (front, back.reversed())
}

fn swapped_if(is_swapped: Bool, a: Tree, b: Tree) -> (Tree, Tree) {
  difference = (a.code ^ b.code) & (u32(0) -% u32(is_swapped))
  (Tree { code: a.code ^ difference }, Tree { code: b.code ^ difference })
}

// Removes the levels that a tree doesn't need from its top.
fn Nodes.trim(edit self, tree: Tree, height: Int, edit places: [Place]) -> Tree {
  var root = tree
  for below in reverse 0..height {
    count = @child_count(root)
    if count > 2 { break }

    var child = @last_child(root)
    if count == 2 {
      front = @last_child(root.reversed()).reversed()
      if @count(front, below) + @count(child, below) > width { break }
      child = @merge(front, child, below, edit places)
    }

    @discard(root)
    root = child
  }

  root
}

// Puts one tree after another. Either may be empty.
pub fn Nodes.join(edit self, front: Tree, back: Tree, edit places: [Place]) -> Tree {
  if front.is_empty() { return back }
  if back.is_empty() { return front }

  (front_height, back_height) = (@height(front), @height(back))
  is_mirrored = front_height < back_height
  (tall, low) = swapped_if(is_mirrored, front, back)
  height = max(front_height, back_height)
  (first, second) = @attach(
    tall.reversed_if(is_mirrored),
    height,
    low.reversed_if(is_mirrored),
    min(front_height, back_height),
    edit places,
  )

  if second.is_empty() {
    return @trim(first, height, edit places).reversed_if(is_mirrored)
  }

  root = @add(height + 1)
  @push(root, first)
  @push(root, second)
  root.reversed_if(is_mirrored)
}

// Joins a tree to the back of one that's at least as tall. The result is one or two trees of the
// greater height, and the second is empty if there's only one.
fn Nodes.attach(
  edit self,
  tall: Tree,
  height: Int,
  low: Tree,
  low_height: Int,
  edit places: [Place],
) -> (Tree, Tree) {
  if height == low_height { return @zip(tall, low, height, edit places) }

  child = @pop(tall)

  // allow(may-not-terminate): each call goes a level down a balanced tree
  (first, second) = @attach(child, height - 1, low, low_height, edit places)
  @push(tall, first)
  if second.is_empty() { return (tall, empty) }
  if @count(tall, height) < width {
    @push(tall, second)
    return (tall, empty)
  }

  overflow = @add(height)
  @push(overflow, second)
  (tall, overflow)
}

// The same, for trees of one height. It repairs the edges where they meet, from the leaves up.
fn Nodes.zip(
  edit self,
  front: Tree,
  back: Tree,
  height: Int,
  edit places: [Place],
) -> (Tree, Tree) {
  if height > 0 {
    below = height - 1
    last = @pop(front)
    next = @pop(back.reversed()).reversed()

    // allow(may-not-terminate): each call goes a level down a balanced tree
    var pair = @zip(last, next, below, edit places)

    // If two slivers have made another, it needs a neighbor too. If it has none here, it becomes an
    // only child, which is repaired along with its parent.
    if pair.1.is_empty() and @count(pair.0, below) < width / 4 {
      if @size(front) > 0 {
        neighbor = @pop(front)
        pair = @zip(neighbor, pair.0, below, edit places)
      } else if @size(back) > 0 {
        neighbor = @pop(back.reversed()).reversed()
        pair = @zip(pair.0, neighbor, below, edit places)
      }
    }

    @push(front, pair.0)
    if not pair.1.is_empty() { @push(back.reversed(), pair.1.reversed()) }
  }

  (front_count, back_count) = (@count(front, height), @count(back, height))
  if front_count + back_count <= width { return (@merge(front, back, height, edit places), empty) }

  missing = width / 4 - min(front_count, back_count)
  if missing > 0 {
    (from, to) = swapped_if(front_count < back_count, front, back.reversed())
    @pour(from, to, height, missing, edit places)
  }

  (front, back)
}

// Makes one node of two that fit in one, by emptying the smaller.
inline fn Nodes.merge(
  edit self,
  front: Tree,
  back: Tree,
  height: Int,
  edit places: [Place],
) -> Tree {
  (front_count, back_count) = (@count(front, height), @count(back, height))
  is_front_emptied = front_count < back_count
  (to, from) = swapped_if(is_front_emptied, front, back.reversed())
  @pour(from, to, height, min(front_count, back_count), edit places)
  @discard(from)
  to.reversed_if(is_front_emptied)
}
