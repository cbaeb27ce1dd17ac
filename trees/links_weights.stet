// The weights of links. Each key carries the weight of the link from it, wherever it's moved, and a
// key that ends an open chain carries 0.
//
// In a tree, a key's mark is that of the key before it plus the weight between them, so a sum of
// weights is a difference of two marks. That leaves the key at the back of a tree, and the keys of
// rows, whose weights are in a table. None of this is kept until some weight isn't 0.

part of links

inline fn Links.is_weighted(self) -> Bool { @nodes.has_marks() }

// The weight that a key carries.
pub fn Links.weight(self, id: Id) -> Int {
  if not @is_weighted() { return 0 }
  spot = @spot(id)
  if spot.is_in_table() { @weights.of(id) } else { @weight_at(spot.root, spot.position) }
}

fn Spot.is_in_table(self) -> Bool { @is_in_row() or @position == @length - 1 }

// The weight between the key at a position in a tree and the next one.
fn Links.weight_at(self, tree: Tree, position: Int) -> Int {
  @nodes.mark_at(tree, position + 1) -% @nodes.mark_at(tree, position)
}

// Changes the weight that a key carries. Like any change, this puts every Spot out of date.
pub fn Links.set_weight(edit self, id: Id, weight: Int) {
  existing = @weight(id)
  if weight == existing { return }
  if not @is_weighted() { @nodes.start_marks() }
  @total_weight += weight - existing

  spot = @spot(id)
  if spot.is_in_table() { return @weights.put(id, weight) }
  (front, back) = @split(@open(spot), spot.position + 1)
  @weights.put(id, weight)
  @store(@join(front, back), spot.is_loop)
}

// Where a run meets the rest of its chain. If it's a whole loop, `before` is its own last key.
data Gap { before: Id?, last: Id, after: Id? }

fn Links.gap(self, run: Run) -> Gap {
  first = run.start.id
  if run.start.is_unlinked() { return Gap { before: none, last: first, after: none } }
  last = @jump(first, run.length - 1) else panic("a run ends in its own chain")
  Gap { before: @jump(first, -1), last, after: @jump(last, 1) }
}

// Once a run is out, the link that closes its gap has the weights into and out of it. If there's no
// such link, they're lost.
fn Links.weigh_gap(edit self, gap: Gap) {
  out = @weight(gap.last)
  @set_weight(gap.last, 0)
  if gap.before is some(before) {
    is_closed = gap.after is not none and before != gap.last
    @set_weight(before, if is_closed { @weight(before) + out } else { 0 })
  }
}

// Once a run has moved, its link with the anchor weighs 0, and the link on its other side has the
// weight of the one that it displaced. If it's before the anchor, the right key carries that
// already.
fn Links.weigh_splice(edit self, gap: Gap, anchor: Id, is_after: Bool) {
  has_stayed = (if is_after { gap.before } else { gap.after }) == anchor
  if has_stayed { return }
  @weigh_gap(gap)
  if is_after {
    displaced = @weight(anchor)
    @set_weight(anchor, 0)
    @set_weight(gap.last, displaced)
  }
}

// Gives marks to the keys of a leaf that was just a row.
fn Links.mark_leaf(edit self, leaf: Tree) {
  var mark = 0
  for position in 0..@nodes.size(leaf) {
    id = @nodes.id_at(leaf, position)
    @nodes.set_mark(leaf, id, mark)
    mark +%= @weights.of(id)
  }
}

// Copies the weights at some positions of a tree to the table, where they're about to be needed.
fn Links.save_weights(edit self, tree: Tree, low: Int, high: Int) {
  for position in low..high {
    @weights.put(@nodes.id_at(tree, position), @weight_at(tree, position))
  }
}

// Shifts the marks of one tree so that they carry on from another's.
fn Links.align(edit self, front: Tree, back: Tree) {
  last = @nodes.mark_at(front, @nodes.size(front) - 1)
  first = last +% @weights.of(@nodes.last_id(front))
  @nodes.convert_marks(back, Frame { origin: first -% @nodes.mark_at(back, 0) })
}

// Turns a tree around. Its links keep their weights, and the weight at its back stays at the back.
inline fn Links.turn(edit self, tree: Tree) -> Tree {
  if @is_weighted() and not tree.is_empty() {
    @weights.put(@nodes.last_id(tree.reversed()), @weights.of(@nodes.last_id(tree)))
    @nodes.convert_marks(tree, Frame { is_negated: true })
  }

  tree.reversed()
}

// Exchanges the weights at the backs of two trees.
fn Links.swap_last_weights(edit self, a: Tree, b: Tree) {
  (a_id, b_id) = (@nodes.last_id(a), @nodes.last_id(b))
  (a_weight, b_weight) = (@weights.of(a_id), @weights.of(b_id))
  @weights.put(a_id, b_weight)
  @weights.put(b_id, a_weight)
}
