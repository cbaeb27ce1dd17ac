// The weights of links. Each key carries the weight of the link from it, wherever it's moved, and a
// key that ends an open chain carries 0.
//
// In a tree, a key's mark is that of the key before it plus the weight between them, so a sum of
// weights is a difference of two marks. That leaves the key at the back of a tree, and the keys of
// rows, whose weights are in a table. None of this is kept until some weight isn't 0.

part of links

inline fn Links.is_weighted(self) -> Bool { @nodes.has_marks() }

// The weight that a key carries.
pub fn Links.weight(self, id: Id) -> Int {
  if not @is_weighted() { return 0 }
  spot = @spot(id)
  if spot.is_in_table() { @weights.of(id) } else { @weight_at(spot.root, spot.position) }
}

fn Spot.is_in_table(self) -> Bool { @is_in_row() or @position == @length - 1 }

// The weight between the key at a position in a tree and the next one.
fn Links.weight_at(self, tree: Tree, position: Int) -> Int {
  @nodes.mark_at(tree, position + 1) -% @nodes.mark_at(tree, position)
}

// The sum of the weights that are carried before a position in a key's sequence, which may be its
// length.
fn Links.weight_before(self, spot: Spot, position: Int) -> Int {
  if not @is_weighted() { return 0 }
  if spot.is_in_row() {
    return @rows.ids(spot.row)[..position].sum(id => @weights.of(id))
  }

  first = @nodes.mark_at(spot.root, 0)
  if position < spot.length { return @nodes.mark_at(spot.root, position) -% first }
  @nodes.mark_at(spot.root, position - 1) -% first +% @weights.of(@nodes.last_id(spot.root))
}

// The sum of the weights in a key's chain.
pub fn Links.total(self, spot: Spot) -> Int { @weight_before(spot, spot.length) }

// The sum of the weights that the distance between two keys counts, if they're in the same chain.
pub fn Links.between(self, from: Spot, to: Spot) -> Int? {
  if not from.shares_chain(to) { return none }
  sum = @weight_before(from, to.position) - @weight_before(from, from.position)
  if from.is_loop and to.position < from.position { sum + @total(from) } else { sum }
}

// The key that a budget reaches, and what's left of it. It's none if the walk would never stop.
pub fn Links.reach(self, spot: Spot, budget: Int) -> (Id, Int)? {
  total = @total(spot)
  start = @weight_before(spot, spot.position)
  if not spot.is_loop {
    // No walk costs more than the whole chain, and the rest of the budget might overflow the sum.
    position = @stop(spot, start + budget.clamp(-total, total), is_backward: budget < 0)
    return (@id_at(spot, position), budget - (@weight_before(spot, position) - start))
  }

  if total == 0 { return none }

  // Whole laps are dropped. A walk backward doesn't stop at the start of the sequence, since the
  // link before that may weigh 0, so it's taken to end a lap further on.
  var goal = (start + budget % total).floor_mod(total)
  if budget < 0 and goal == 0 { goal = total }
  position = @stop(spot, goal, is_backward: budget < 0)
  (@id_at(spot, position % spot.length), goal - @weight_before(spot, position))
}

// The last position that has at most this weight before it, or going backward, the first that has
// at least that much.
fn Links.stop(self, spot: Spot, goal: Int, is_backward: Bool) -> Int {
  limit = goal - Int(is_backward)
  var low = 0, high = spot.length
  while low < high {
    middle = (low + high) / 2
    if @weight_before(spot, middle) <= limit { low = middle + 1 } else { high = middle }
  }

  low - Int(not is_backward)
}

fn Links.id_at(self, spot: Spot, position: Int) -> Id {
  if spot.is_in_row() { @rows.id_at(spot.row, position) } else { @nodes.id_at(spot.root, position) }
}

// Changes the weight that a key carries. Like any change, this puts every Spot out of date.
pub fn Links.set_weight(edit self, id: Id, weight: Int) {
  existing = @weight(id)
  if weight == existing { return }
  if not @is_weighted() { @nodes.start_marks() }
  @total_weight += weight - existing

  spot = @spot(id)
  if spot.is_in_table() { return @weights.put(id, weight) }
  (front, back) = @split(@open(spot), spot.position + 1)
  @weights.put(id, weight)
  @store(@join(front, back), spot.is_loop)
}

// Where a run meets the rest of its chain. If it's a whole loop, `before` is its own last key.
data Gap { before: Id?, last: Id, after: Id? }

fn Links.gap(self, run: Run) -> Gap {
  first = run.start.id
  if run.start.is_unlinked() { return Gap { before: none, last: first, after: none } }
  last = @jump(first, run.length - 1) else panic("a run ends in its own chain")
  Gap { before: @jump(first, -1), last, after: @jump(last, 1) }
}

// Once a run is out, the link that closes its gap has the weights into and out of it. If there's no
// such link, they're lost.
fn Links.weigh_gap(edit self, gap: Gap) {
  out = @weight(gap.last)
  @set_weight(gap.last, 0)
  if gap.before is some(before) {
    is_closed = gap.after is not none and before != gap.last
    @set_weight(before, if is_closed { @weight(before) + out } else { 0 })
  }
}

// Once a run has moved, its link with the anchor weighs 0, and the link on its other side has the
// weight of the one that it displaced. If it's before the anchor, the right key carries that
// already.
fn Links.weigh_splice(edit self, gap: Gap, anchor: Id, is_after: Bool) {
  has_stayed = (if is_after { gap.before } else { gap.after }) == anchor
  if has_stayed { return }
  @weigh_gap(gap)
  if is_after {
    displaced = @weight(anchor)
    @set_weight(anchor, 0)
    @set_weight(gap.last, displaced)
  }
}

// Gives marks to the keys of a leaf that was just a row.
fn Links.mark_leaf(edit self, leaf: Tree) {
  var mark = 0
  for position in 0..@nodes.size(leaf) {
    id = @nodes.id_at(leaf, position)
    @nodes.set_mark(leaf, id, mark)
    mark +%= @weights.of(id)
  }
}

// Copies the weights at some positions of a tree to the table, where they're about to be needed.
fn Links.save_weights(edit self, tree: Tree, low: Int, high: Int) {
  for position in low..high {
    @weights.put(@nodes.id_at(tree, position), @weight_at(tree, position))
  }
}

// Shifts the marks of one tree so that they carry on from another's.
fn Links.align(edit self, front: Tree, back: Tree) {
  last = @nodes.mark_at(front, @nodes.size(front) - 1)
  first = last +% @weights.of(@nodes.last_id(front))
  @nodes.convert_marks(back, Frame { origin: first -% @nodes.mark_at(back, 0) })
}

// Turns a tree around. Its links keep their weights, and the weight at its back stays at the back.
inline fn Links.turn(edit self, tree: Tree) -> Tree {
  if @is_weighted() and not tree.is_empty() {
    @weights.put(@nodes.last_id(tree.reversed()), @weights.of(@nodes.last_id(tree)))
    @nodes.convert_marks(tree, Frame { is_negated: true })
  }

  tree.reversed()
}

// Exchanges the weights at the backs of two trees.
fn Links.swap_last_weights(edit self, a: Tree, b: Tree) {
  (a_id, b_id) = (@nodes.last_id(a), @nodes.last_id(b))
  (a_weight, b_weight) = (@weights.of(a_id), @weights.of(b_id))
  @weights.put(a_id, b_weight)
  @weights.put(b_id, a_weight)
}
