// The weights of links. Each key carries the weight of the link from it, wherever it's moved, and a
// key that ends an open chain carries 0.
//
// In a tree, a key's mark is that of the key before it plus the weight between them, so a sum of
// weights is a difference of two marks. That leaves the key at the back of a tree, and the keys of
// rows, whose weights are in a table. None of this is kept until some weight isn't 0.

part of links

inline fn Links.is_weighted(self) -> Bool { @nodes.has_marks() }

// The weight that a key carries.
pub fn Links.weight(self, id: Id) -> Int {
  proved require @is_consistent() and @seating.is_seated(id)
  claim never panics
  claim result == @weight_of(id) and 0 <= result <= @total_weight <= max_total_weight

  proof chain_is_weighed(self, id)

  if not @is_weighted() { return 0 }
  spot = @spot(id)
  if spot.is_in_table() { @weights.of(id) } else { @weight_at(spot.root, spot.position) }
}

fn Spot.is_in_table(self) -> Bool { @is_in_row() or @position == @length - 1 }

// The weight between the key at a position in a tree and the next one.
fn Links.weight_at(self, tree: Tree, position: Int) -> Int {
  spec keys = @nodes.keys(tree)
  proved require @can_read(tree) and 0 <= position < keys.size - 1
  claim never panics
  claim result == @nodes.mark(keys[position + 1]) -% @nodes.mark(keys[position])

  @nodes.mark_at(tree, position + 1) -% @nodes.mark_at(tree, position)
}

// The sum of the weights that are carried before a position in a key's sequence, which may be its
// length.
fn Links.weight_before(self, spot: Spot, position: Int) -> Int {
  proved require @is_valid() and @describes(spot) and 0 <= position <= spot.length
  claim never panics
  claim result == @prefix(spot.id, position) and 0 <= result <= max_total_weight

  proof chain_is_weighed(self, spot.id)
  proof prefix_is_read(self, spot.id, position)

  if not @is_weighted() { return 0 }
  if spot.is_in_row() {
    var sum = 0
    for at in 0..position {
      invariant sum == @prefix(spot.id, at)

      proof prefix_grows(self, spot.id, at)
      sum += @weights.of(@rows.id_at(spot.row, at))
    }

    return sum
  }

  first = @nodes.mark_at(spot.root, 0)
  if position < spot.length { return @nodes.mark_at(spot.root, position) -% first }
  @nodes.mark_at(spot.root, position - 1) -% first +% @weights.of(@nodes.last_id(spot.root))
}

// The sum of the weights in a key's chain.
pub fn Links.total(self, spot: Spot) -> Int {
  proved require @is_valid() and @describes(spot)
  claim never panics
  claim result == @prefix(spot.id, spot.length) and 0 <= result <= max_total_weight

  @weight_before(spot, spot.length)
}

// The sum of the weights that the distance between two keys counts, if they're in the same chain.
pub fn Links.between(self, from: Spot, to: Spot) -> Int? {
  proved require @is_valid() and @describes(from) and @describes(to)
  claim never panics
  claim (result is none) == (@seating.distance(from.id, to.id) is none)
  claim if @seating.distance(from.id, to.id) is some(steps) {
    result == @weight_along(from.id, steps)
  }

  proof {
    spots_agree(self, from.id, to.id)
    model.chains_are_apart(@seating, from.id, to.id)
  }

  if not from.shares_chain(to) { return none }
  proof walk_is_known(self, from.id, to.position, Int(from.is_loop and to.position < from.position))
  sum = @weight_before(from, to.position) - @weight_before(from, from.position)
  if from.is_loop and to.position < from.position { sum + @total(from) } else { sum }
}

// The key that a budget reaches, and what's left of it. It's none if the walk would never stop.
pub fn Links.reach(self, spot: Spot, budget: Int) -> (Id, Int)? {
  proved require @is_valid() and @describes(spot)
  claim never panics
  claim terminates
  claim (result is none) == (spot.is_loop and @prefix(spot.id, spot.length) == 0)
  claim if result is some((id, left)) { id < @key_count() and @reaches(spot.id, budget, id, left) }

  proof model.knows_its_seat(@seating, spot.id)

  total = @total(spot)
  start = @weight_before(spot, spot.position)
  proof prefix_rises(self, spot.id, spot.position, spot.length)
  if not spot.is_loop {
    // No walk costs more than the whole chain, and the rest of the budget might overflow the sum.
    position = @stop(spot, start + budget.clamp(-total, total), is_backward: budget < 0)
    proof open_walk_stops(self, spot.id, budget, position)
    return (@id_at(spot, position), budget - (@weight_before(spot, position) - start))
  }

  if total == 0 { return none }

  // Whole laps are dropped. A walk backward doesn't stop at the start of the sequence, since the
  // link before that may weigh 0, so it's taken to end a lap further on.
  var goal = (start + budget % total).floor_mod(total)
  if budget < 0 and goal == 0 { goal = total }
  position = @stop(spot, goal, is_backward: budget < 0)
  proof {
    laps = (start + budget - Int(budget < 0)).floor_div(total)
    laps_are_dropped(start, budget, total, goal)
    loop_walk_stops(self, spot.id, budget, position, laps, goal)
  }

  (@id_at(spot, position % spot.length), goal - @weight_before(spot, position))
}

// The last position that has at most this weight before it, or going backward, the first that has
// at least that much.
fn Links.stop(self, spot: Spot, goal: Int, is_backward: Bool) -> Int {
  proved require @is_valid() and @describes(spot) and goal >= -max_total_weight
  claim never panics
  claim terminates
  claim @stops_at(spot.id, goal, is_backward, result)

  limit = goal - Int(is_backward)
  var low = 0, high = spot.length
  while low < high {
    invariant 0 <= low <= high <= spot.length

    // The limit is passed between the position before `low` and the one at `high`.
    invariant low == 0 or @prefix(spot.id, low - 1) <= limit
    invariant high == spot.length or @prefix(spot.id, high) > limit
    decreases high - low

    middle = (low + high) / 2
    if @weight_before(spot, middle) <= limit { low = middle + 1 } else { high = middle }
  }

  low - Int(not is_backward)
}

fn Links.id_at(self, spot: Spot, position: Int) -> Id {
  proved require @is_valid() and @describes(spot) and 0 <= position < spot.length
  claim never panics
  claim result == @seating.chain(spot.id)[position]

  proof place_is_known(self, spot.id)

  if spot.is_in_row() { @rows.id_at(spot.row, position) } else { @nodes.id_at(spot.root, position) }
}

// Changes the weight that a key carries. Like any change, this puts every Spot out of date.
pub fn Links.set_weight(edit self, id: Id, weight: Int) {
  spec was = old self
  proved require @is_settled() and id < @key_count()
  proved require 0 <= weight <= max_total_weight - @total_weight + @weight_of(id)
  claim never panics except [out_of_room, "deep recursion"]
  claim @has_same_links(was) and @has_set(was, id, weight)

  existing = @weight(id)
  if weight == existing { return }
  if not @is_weighted() { @start_weighing() }
  spot = @spot(id)
  proof place_is_known(self, id)
  if spot.is_in_table() {
    spec started = self
    @put_weight(id, weight)
    proof seated_weight_is_put(started, self, id, weight)
    return
  }

  proof model.knows_its_seat(@seating, id)
  (front, back) = @split(@open(spot), spot.position + 1)
  @set_last_weight(front, weight)
  whole = @join(front, back)
  @store(whole, spot.is_loop)
  proof model.chain_is_put_back(was.seating, id)
}

fn Links.start_weighing(edit self) {
  spec was = old self
  proved require @is_settled() and not @is_weighted()
  claim never panics
  claim @is_weighted() and @is_consistent() and identical(self, Links { ..was, nodes: @nodes })

  @nodes.start_marks()
  proof weighing_starts(was, self)
}

// Changes a weight that's in the table.
inline fn Links.put_weight(edit self, id: Id, weight: Int) {
  spec was = old self
  proved require @is_consistent() and @weights.of(id) == @weight_of(id)
  proved require 0 <= weight <= max_total_weight - @total_weight + @weight_of(id)
  claim never panics
  claim @has_put(was, id, weight)

  @total_weight += weight - @weights.of(id)
  @weights.put(id, weight)
  @carried = proof_only(@carried.with_item_at(id, weight))
}

// Moves a key's weight to its new id, which has none. Its mark moves with it, in `Nodes.rename`.
inline fn Links.renumber_weight(edit self, from: Id, to: Id) {
  spec was = old self
  proved require @adds_up() and @weight_of(to) == 0 and (@is_weighted() or @weight_of(from) == 0)
  claim never panics
  claim @adds_up() and @has_renumbered_weights(was, to, from)

  if @is_weighted() and from != to {
    @weights.put(to, @weights.of(from))
    @weights.put(from, 0)
    @carried = proof_only(@carried.with_item_at(to, @carried[from]).with_item_at(from, 0))
  }
}

// Changes the weight at the back of a tree.
fn Links.set_last_weight(edit self, tree: Tree, weight: Int) {
  spec was = old self
  spec keys = was.nodes.keys(tree)
  proved require @is_consistent() and @holds(tree) and keys.size > 0 and places.are_distinct(keys)
  proved require @is_weighted()
    and 0 <= weight <= max_total_weight - @total_weight + @weight_of(keys[keys.size - 1])
  claim never panics
  claim @is_consistent() and @holds(tree) and @keeps_trees(was, (tree, tree), (tree, tree))
  claim identical(@nodes, was.nodes)
  claim @has_set(was, keys[keys.size - 1], weight)

  @put_weight(@nodes.last_id(tree), weight)
  proof last_weight_is_put(was, self, tree, weight)
}

// The key at the back of this tree is about to end an open chain, so it has to carry 0.
inline fn Links.drop_last_weight(edit self, tree: Tree) {
  spec was = old self
  spec keys = was.nodes.keys(tree)
  proved require @is_consistent() and @holds(tree) and keys.size > 0 and places.are_distinct(keys)
  claim never panics
  claim @is_consistent() and @holds(tree) and @keeps_trees(was, (tree, tree), (tree, tree))
  claim identical(@nodes, was.nodes)
  claim @has_set(was, keys[keys.size - 1], 0)

  if @is_weighted() { @set_last_weight(tree, 0) }
}

// Where a run meets the rest of its chain. If it's a whole loop, `before` is its own last key.
pub data Gap { before: Id?, last: Id, after: Id? }

fn Links.gap(self, run: Run) -> Gap {
  proved require @is_whole() and @has_run(run)
  claim never panics
  claim result == @gap_of(run.start.id, @last_of(run))

  proof model.knows_its_seat(@seating, run.start.id)
  proof model.steps_once(@seating, run.start.id)
  proof model.distance_is_a_jump(@seating, run.start.id, @last_of(run), run.length - 1)

  first = run.start.id
  if run.start.is_unlinked() { return Gap { before: none, last: first, after: none } }
  last = @jump(first, run.length - 1) else panic("a run ends in its own chain")
  Gap { before: @jump(first, -1), last, after: @jump(last, 1) }
}

// Once a run is out, the link that closes its gap has the weights into and out of it. If there's no
// such link, they're lost.
fn Links.weigh_gap(edit self, gap: Gap) {
  spec was = old self
  proved require @is_settled() and @has_gap(gap)
  claim never panics except [out_of_room, "deep recursion"]
  claim @has_same_links(was) and @total_weight <= was.total_weight
  claim every id: Id { @weight_of(id) == was.weight_beside(gap, id) }

  out = @weight(gap.last)
  @set_weight(gap.last, 0)
  if gap.before is some(before) {
    is_closed = gap.after is not none and before != gap.last
    @set_weight(before, if is_closed { @weight(before) + out } else { 0 })
  }
}

// Once a run has moved, its link with the anchor weighs 0, and the link on its other side has the
// weight of the one that it displaced. If it's before the anchor, the right key carries that
// already.
fn Links.weigh_splice(edit self, gap: Gap, anchor: Id, is_after: Bool) {
  spec was = old self
  proved require @is_settled() and @has_gap(gap) and anchor < @key_count() and anchor != gap.last
  claim never panics except [out_of_room, "deep recursion"]
  claim @has_same_links(was) and @total_weight <= was.total_weight
  claim every id: Id {
    @weight_of(id) == was.weight_after_splice(gap, anchor, is_after, id)
  }

  has_stayed = (if is_after { gap.before } else { gap.after }) == anchor
  if has_stayed { return }
  @weigh_gap(gap)
  if is_after {
    displaced = @weight(anchor)
    @set_weight(anchor, 0)
    @set_weight(gap.last, displaced)
  }
}

// Gives marks to the keys of a leaf that was just a row.
fn Links.mark_leaf(edit self, leaf: Tree) {
  spec was = old self
  spec keys = was.nodes.keys(leaf)
  proved require @can_read(leaf) and @nodes.is_placed(@places) and @nodes.height_of(leaf) == 0
  proved require places.are_distinct(keys)
    and every id in keys { @weights.of(id) == @weight_of(id) }
  claim never panics
  claim @has_remarked(was, keys) and @measures(keys)

  var mark = 0
  for position in 0..@nodes.size(leaf) {
    invariant position == 0 or mark == @mark_after(keys[position - 1])
    invariant every at in 1..position { @nodes.mark(keys[at]) == @mark_after(keys[at - 1]) }

    id = @nodes.id_at(leaf, position)
    @nodes.set_mark(leaf, id, mark, proof_only(@places))
    mark +%= @weights.of(id)
  }
}

// Copies the weights at some positions of a tree to the table, where they're about to be needed.
fn Links.save_weights(edit self, tree: Tree, low: Int, high: Int) {
  spec was = old self
  spec keys = was.nodes.keys(tree)
  proved require @is_consistent()
    and @holds(tree)
    and @is_weighted()
    and 0 <= low <= high < keys.size
  claim never panics
  claim identical(self, Links { ..was, weights: @weights }) and @keeps_every_weight(was)
  claim every at in low..high { @weights.of(keys[at]) == @weight_of(keys[at]) }

  for position in low..high {
    proof marks_differ_by_weight(was, keys, position)
    @weights.put(@nodes.id_at(tree, position), @weight_at(tree, position))
  }
}

// Shifts the marks of one tree so that they carry on from another's.
fn Links.align(edit self, front: Tree, back: Tree) {
  spec was = old self
  proved require @is_consistent() and @is_weighted() and @holds(front) and @holds(back)
  proved require are_apart(front, back) and not front.is_empty() and not back.is_empty()
  claim never panics
  claim @is_consistent() and @keeps_all_trees(was) and @nodes.keeps_roots(was.nodes, empty, empty)
  claim @measures(was.nodes.keys(front) + was.nodes.keys(back))

  proof tree_is_weighed(self, front)

  last = @nodes.mark_at(front, @nodes.size(front) - 1)
  first = last +% @weights.of(@nodes.last_id(front))
  shift = Frame { origin: first -% @nodes.mark_at(back, 0) }
  @nodes.convert_marks(back, shift, proof_only(@places))
  proof {
    tree_is_shifted(was, self, back, shift)
    tree_is_weighed(self, back)
    nodes.trees_share_no_key(was.nodes, was.places, front, back)
  }
}

// Turns a tree around. Its links keep their weights, and the weight at its back stays at the back.
inline fn Links.turn(edit self, tree: Tree) -> Tree {
  spec was = old self
  spec keys = was.nodes.keys(tree)
  proved require @is_consistent() and @holds(tree) and places.are_distinct(keys)
  claim never panics
  claim @is_consistent() and @keeps_trees(was, (tree, tree), (result, result))
  claim @holds(result) and @nodes.keys(result) == keys.reversed() and result == tree.reversed()
  claim @has_turned(was, keys)

  proof is_held_both_ways(self, tree)
  if @is_weighted() and not tree.is_empty() { @turn_weights(tree) }

  tree.reversed()
}

fn Links.turn_weights(edit self, tree: Tree) {
  spec was = old self
  spec keys = was.nodes.keys(tree)
  proved require @is_consistent() and @holds(tree) and places.are_distinct(keys)
  proved require @is_weighted() and not tree.is_empty()
  claim never panics
  claim @is_consistent() and @keeps_trees(was, (tree, tree), (tree, tree))
  claim @holds(tree.reversed()) and @nodes.keys(tree.reversed()) == keys.reversed()
  claim @has_turned(was, keys)

  @weights.put(@nodes.last_id(tree.reversed()), @weights.of(@nodes.last_id(tree)))
  @nodes.convert_marks(tree, Frame { is_negated: true }, proof_only(@places))
  @carried = proof_only(turned(@carried, keys))
  proof tree_is_turned(was, self, tree)
}

// Exchanges the weights at the backs of two trees.
fn Links.swap_last_weights(edit self, a: Tree, b: Tree) {
  spec was = old self
  spec a_keys = was.nodes.keys(a)
  spec b_keys = was.nodes.keys(b)
  proved require @is_consistent() and @is_weighted() and @holds(a) and @holds(b) and are_apart(a, b)
  proved require a_keys.size > 0
    and b_keys.size > 0
    and places.are_distinct(a_keys)
    and places.are_distinct(b_keys)
  claim never panics
  claim @is_consistent() and @holds(a) and @holds(b) and @keeps_trees(was, (a, b), (a, b))
  claim identical(@nodes, was.nodes) and @total_weight == was.total_weight
  claim @has_swapped(was, a_keys[a_keys.size - 1], b_keys[b_keys.size - 1])

  proof {
    tree_is_weighed(self, a)
    tree_is_weighed(self, b)
  }

  (a_weight, b_weight) = (@weights.of(@nodes.last_id(a)), @weights.of(@nodes.last_id(b)))

  // The sum mustn't pass the limit on the way.
  @set_last_weight(a, 0)
  @set_last_weight(b, a_weight)
  @set_last_weight(a, b_weight)
}
