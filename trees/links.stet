// Links between numbered keys. No link is stored: each chain is a sequence, in a row if it's short
// and a B-tree if not, and a key's successor is whatever comes next there. A loop is a sequence
// that's closed, so that its first key follows its last.
//
// A change leaves each key that has lost its last link for `remove_unlinked`. The questions are
// only for keys that have a link. README.md, in this folder, has a map of the layers below.

part links_weights, proofs/links_rules, proofs/links_measures, proofs/links_sums

import ../limits { max_keys, max_total_weight, out_of_room }
import ./marks { Frame, Numbers }
import ./nodes { Nodes, Tree, are_apart, empty }
import ./places { Id, Place, is_its_parts, only_moved, renamed, unlinked }
import ./rows { Change, Rows }
import ./proofs/seating as model { Seating }

// A tree whose keys would fit in a row has to be a single leaf, so this is at least four rows.
const node_width = 128

pub type Links {
  places: List<Place>,
  rows: Rows,
  nodes: Nodes<node_width>,
  loose: List<Id>,
  // The number of links.
  pub readonly size: Size,
  weights: Numbers,
  // The sum of all the weights.
  pub readonly total_weight: Int,
  // What each key's chain is, and which row or tree has it.
  pub readonly seating: ProofOnly<Seating>,
  homes: ProofOnly<List<Home>>,
  // The weight that each id carries.
  carried: ProofOnly<List<Int>>,
}

// Where a key is in its chain, until the next change.
pub type Spot {
  pub readonly id: Id,
  // The chain is either this row, or this tree.
  row: Place,
  root: Tree,
  pub readonly position: Int,
  pub readonly length: Int,
  pub readonly is_loop: Bool,
}

fn Spot.is_in_row(self) -> Bool { @root.is_empty() }

fn Spot.is_unlinked(self) -> Bool { @length == 1 and not @is_loop }

fn Spot.shares_chain(self, other: Spot) -> Bool {
  (@row == other.row) & (@root == other.root) & ((@length > 1) | (@id == other.id))
}

// How many links lead from one key to another, if they're in the same chain.
pub inline fn Spot.distance(self, to: Spot) -> Int? {
  proved require @is_in_range() and to.is_in_range()
  claim never panics
  claim result == @steps_to(to)

  if not @shares_chain(to) { return none }
  steps = to.position - @position
  steps + @length * Int((steps < 0) & @is_loop)
}

// The keys from `start` on. On a loop they may go past the end of its sequence, and round again.
pub data Run { start: Spot, length: Int }

pub fn Run.has(self, spot: Spot) -> Bool {
  proved require @start.is_in_range() and spot.is_in_range()

  @start.distance(spot) is some(steps) and (0 <= steps) & (steps < @length)
}

fn Run.wraps(self) -> Bool { @start.position + @length > @start.length }

// The two positions where the run meets the rest of its sequence, in order. If it wraps, what lies
// between them is the rest.
fn Run.bounds(self) -> (Int, Int) {
  proved require @start.is_in_range() and 0 < @length <= @start.length
  claim never panics

  end = @start.position + @length
  if @wraps() { (end - @start.length, @start.position) } else { (@start.position, end) }
}

pub fn Links.new() -> Links {
  claim result.is_valid() and result.key_count() == 0
  claim result.weighs_only_links() and result.total_weight == 0

  Links {
    places: [],
    rows: Rows.new(),
    nodes: Nodes.new(),
    loose: [],
    size: 0,
    weights: Numbers.new(),
    total_weight: 0,
    seating: proof_only(Seating { seats: [] }),
    homes: proof_only([]),
    carried: proof_only(range_list(0, 1 << 32).map(_ => 0)),
  }
}

// The number of keys, which is also the next one's id.
pub fn Links.key_count(self) -> Int { @places.size }

// Adds a key that has no links.
pub fn Links.add(edit self) {
  spec was = old self
  proved require @is_whole() and @key_count() < max_keys
  claim never panics
  claim @is_whole() and @seating == was.seating.with_new_key() and @loose == was.loose
  claim @key_count() == was.key_count() + 1 and @is_one_key_past(was)
  claim every id: Id {
    if was.seating.is_seated(id) { @spot_of(id) == was.spot_of(id) }
  }

  claim @weight_of(Id(was.key_count())) == 0
    and (@weighs_only_links() or not was.weighs_only_links())

  @places.push(unlinked)
  @seating = proof_only(@seating.with_new_key())
  @homes = proof_only(@homes + [Home { row: unlinked, root: empty }])
  proof {
    model.key_is_added(was.seating)
    nodes.rows_may_move(@nodes, was.places, @places)
    weights_are_kept(was, self, [])
    weight_is_bounded(was, Id(was.key_count()))
    prove @is_in_table(Id(was.key_count()))
    prove every id: Id { @stores(id) } by {
      prove was.stores(id)
      stays_weighed(was, self, was.home(id), was.seating.chain(id))
    }
  }
}

// Leaves a key for `remove_unlinked`, if it has no links.
pub fn Links.release(edit self, id: Id) {
  spec was = old self
  proved require @is_whole() and id < @key_count()
  claim never panics
  claim @is_whole() and identical(self, Links { ..was, loose: @loose })
  claim @loose
    == if @seating.is_unlinked(id) and not was.loose.has(id) { was.loose + [id] } else { was.loose }

  proof place_is_known(self, id)

  if @places[id] == unlinked { @loose.push_unique(id) }
}

// Removes a key that was left with no links, if there is one, and gives its id to the last key.
pub inline fn Links.remove_unlinked(edit self) -> Id? {
  spec was = old self
  proved require @is_settled() and @weighs_only_links()
  claim never panics
  claim @weighs_only_links()
  claim if result is some(id) { @has_renumbered_weights(was, id, Id(was.key_count() - 1)) }
  claim if result is some(id) {
    was.seating.is_unlinked(id)
      and @is_settled()
      and @seating == was.seating.without_key(id)
      and @loose.size == was.loose.size - 1
      and (id < was.key_count() - 1 or was.is_one_key_past(self))
      and was.loose.has(id)
  } else {
    identical(self, was) and @is_valid() and @loose.is_empty()
  }

  // The highest goes first, so that none of the others is renumbered.
  id = @loose.swap_remove(try @loose.find_max_by(id => id))
  last = Id(@places.size - 1)
  proof {
    place_is_known(was, id)
    place_is_known(was, last)
    weight_is_bounded(was, id)
    weight_is_bounded(was, last)
    chain_is_weighed(was, id)
    prove was.weight_of(id) == 0 and was.weights.of(id) == 0
  }

  if not @places[last].is_in_row() {
    @nodes.rename(last, id, edit @places)
  } else if id != last {
    @rows.rename(@places[last], id)
    @places[id] = @places[last]
  }

  @renumber_weight(last, id)
  spec swapped = @places
  _ = @places.pop()
  @seating = proof_only(@seating.without_key(id))
  @homes = proof_only(@homes.with_item_at(id, @homes[last])[..last])
  proof {
    nodes.rows_may_move(
      @nodes,
      if was.places[last].is_in_row() { was.places } else { swapped },
      @places,
    )
    prove @adds_up()
    prove @has_renumbered_weights(was, id, last)
    prove @has_renumbered_marks(was, id, last)
    stays_whole_when_renumbered(was, self, id, last)
  }

  id
}

pub inline fn Links.spot(self, id: Id) -> Spot {
  proved require @is_consistent() and @seating.is_seated(id)
  claim never panics
  claim result == @spot_of(id)

  proof place_is_known(self, id)

  place = @places[id]
  if place.is_in_row() {
    (position, length, is_loop) = (place.position(), place.length(), place.is_loop())
    return Spot { id, row: place.at(0), root: empty, position, length, is_loop }
  }

  found = @nodes.locate(place)
  Spot {
    id,
    row: unlinked,
    root: found.root,
    position: found.position,
    length: @nodes.size(found.root),
    is_loop: found.is_loop,
  }
}

// The key that many links ahead, or behind if `steps` is negative.
pub inline fn Links.jump(self, id: Id, steps: Int) -> Id? {
  proved require @is_whole() and id < @key_count() and not @seating.is_unlinked(id)
  claim if result is some(to) { to < @key_count() }
  claim never panics
  claim result == @seating.jump(id, steps)

  proof place_is_known(self, id)
  proof model.knows_its_seat(@seating, id)
  proof model.wraps_around(@seating.position(id) + steps, @seating.length(id))

  place = @places[id]
  if place.is_in_row() {
    return @rows.id_at(place, try moved(place.position(), steps, place.length(), place.is_loop()))
  }

  @nodes.prefetch(place)
  found = @nodes.locate(place)
  if @nodes.id_in_leaf(found.leaf, place, steps) is some(near) { return near }
  @nodes.id_at(found.root, try moved(found.position, steps, @nodes.size(found.root), found.is_loop))
}

// The position that a jump ends at.
inline fn moved(position: Int, steps: Int, length: Int, is_loop: Bool) -> Int? {
  proved require 0 <= position < length <= max_keys
  claim result
    == if is_loop {
      some((position + steps).floor_mod(length))
    } else if 0 <= position + steps < length {
      some(position + steps)
    } else {
      none
    }

  // Whole laps are dropped first, so that the sum can't overflow.
  if is_loop { return (position + steps.floor_mod(length)) % length }
  if (-position <= steps) & (steps < length - position) { position + steps } else { none }
}

// The first or last key of an open chain.
pub inline fn Links.end(self, id: Id, is_last: Bool) -> Id? {
  proved require @is_valid() and id < @key_count()
  claim never panics
  claim result
    == if @seating.is_loop(id) {
      none
    } else {
      @seating.chain(id).get(if is_last { @seating.length(id) - 1 } else { 0 })
    }

  proof place_is_known(self, id)

  place = @places[id]
  if place.is_in_row() {
    if place.is_loop() { return none }
    return @rows.id_at(place, if is_last { place.length() - 1 } else { 0 })
  }

  found = @nodes.locate(place)
  if found.is_loop { none } else { @nodes.last_id(found.root.reversed_if(not is_last)) }
}

// The first key of each sequence.
pub fn Links.starts(self) -> List<Id> {
  proved require @is_valid()
  claim never panics
  claim places.are_distinct(result)
  claim every id: Id {
    result.has(id) == (id < @key_count() and @seating.position(id) == 0)
  }

  var starts = List<Id>()
  for id, place in @places {
    invariant every other: Id {
      starts.has(other) == (other < id and @seating.position(other) == 0)
    }

    proof place_is_known(self, Id(id))
    if place.is_in_row() {
      if place.position() == 0 { starts.push(Id(id)) }
    } else if @nodes.is_at_leaf_end(place) and @nodes.locate(place).position == 0 {
      starts.push(Id(id))
    }
  }

  starts
}

// Starts fetching the row or the leaf that has this key.
pub inline fn Links.prefetch(self, id: Id) {
  proved require @is_consistent() and @seating.is_seated(id)
  claim never panics

  proof place_is_known(self, id)

  place = @places[id]
  if place.is_in_row() { @rows.prefetch(place) } else { @nodes.prefetch_leaf(place) }
}

// Converts the keys of a chain in order, and those of a loop from this one on.
pub inline fn Links.map_chain<T: Owned>(self, spot: Spot, convert: fn(Id) -> T) -> List<T> {
  proved require @is_valid() and @describes(spot)

  proof place_is_known(self, spot.id)
  if spot.is_in_row() and not spot.is_loop { return @rows.ids(spot.row).map(convert) }
  @list(spot).map(convert)
}

inline fn Links.list(self, spot: Spot) -> List<Id> {
  proved require @is_valid() and @describes(spot)
  claim never panics except ["deep recursion"]
  claim result == @seating.listing(spot.id)

  var ids = List<Id>()
  ids.reserve_exact(spot.length)
  if spot.is_in_row() { ids.extend(@rows.ids(spot.row)) } else { @nodes.list(spot.root, edit ids) }
  if spot.is_loop { ids.rotate_left(spot.position) }
  ids
}

// Returns false, and changes nothing, if either key is taken or the link would close a loop that
// isn't allowed.
pub inline fn Links.link(edit self, from: Id, to: Id, may_close: Bool) -> Bool {
  spec was = old self
  proved require @is_ready(from, to)
  claim never panics except [out_of_room, "deep recursion"]
  claim result
    == (was.seating.are_free(from, to) and (may_close or not was.seating.are_together(from, to)))
  claim result or (identical(self, was) and @is_whole())
  claim if result {
    @is_valid() and @is_settled_after(was, may_close) and @seating.has_linked(was.seating, from, to)
  }

  proof {
    place_is_known(self, from)
    place_is_known(self, to)
  }

  if from != to and @rows.try_join(from, to, edit @places) {
    @size += 1
    @seating = proof_only(@seating.linked(from, to))
    spec keys = was.seating.chain(from) + was.seating.chain(to)
    @homes = proof_only(@with_home(keys, Home { row: @places[from].at(0), root: empty }))
    proof rows_have_joined(was, self, from, to)
    return true
  }

  @link_as_trees(from, to, may_close)
}

fn Links.link_as_trees(edit self, from: Id, to: Id, may_close: Bool) -> Bool {
  spec was = old self
  proved require @is_ready(from, to)
  claim never panics except [out_of_room, "deep recursion"]
  claim result
    == (was.seating.are_free(from, to) and (may_close or not was.seating.are_together(from, to)))
  claim result or (identical(self, was) and @is_whole())
  claim if result {
    @is_valid() and @is_settled_after(was, may_close) and @seating.has_linked(was.seating, from, to)
  }

  (front, back) = (@spot(from), @spot(to))
  proof {
    spots_agree(was, from, to)
    model.chains_fit(was.seating, from, to)
  }

  if (front.position != front.length - 1) | (back.position != 0) | front.is_loop | back.is_loop {
    return false
  }

  proof {
    model.knows_its_seat(was.seating, from)
    model.knows_its_seat(was.seating, to)
    model.link_is_added(was.seating, from, to)
  }

  if front.shares_chain(back) {
    if not may_close { return false }
    @store(@open(front), is_loop: true)
  } else {
    head = @open(front)
    tail = @open(back)
    whole = @join(head, tail)
    prove @nodes.keys(whole) == was.seating.chain(from) + was.seating.chain(to)
    @store(whole, is_loop: false)
  }

  prove @seating == was.seating.linked(from, to)
  @add_links(1)
  true
}

// Removes the link before or after a key, which has to have one there, along with its weight.
pub fn Links.cut(edit self, id: Id, is_after: Bool) {
  spec was = old self
  spec from = if is_after { some(id) } else { was.seating.previous(id) }
  proved require @is_valid() and id < @key_count() and @weighs_only_links()
  proved require (if is_after { @seating.next(id) } else { @seating.previous(id) }) is not none
  claim never panics except [out_of_room, "deep recursion"]
  claim @is_settled_after(was, may_close: false)
    and from is some(key)
    and @seating.has_cut(was.seating, key)
  claim @weighs_only_links() and from is some(key) and @has_set(was, key, 0)

  proof model.knows_its_seat(@seating, id)

  spot = @spot(id)
  (front, back) = @split(@open(spot), spot.position + Int(is_after))
  if spot.is_loop {
    // The link that closed the loop now lies in the middle of the chain.
    opened = @join(back, front)
    @drop_last_weight(opened)
    @store(opened, is_loop: false)
  } else {
    @drop_last_weight(front)
    @store(front, is_loop: false)
    @store(back, is_loop: false)
  }

  proof {
    prove @seating == was.seating.cut(id, spot.position + Int(is_after))
    model.link_is_cut(was.seating, id, spot.position + Int(is_after), from else id)
  }

  @add_links(-1)
  proof links_keep_their_weights(was, self)
}

// Turns every link of this key's chain around.
pub fn Links.reverse(edit self, id: Id) {
  spec was = old self
  proved require @is_valid() and id < @key_count() and @weighs_only_links()
  claim never panics except [out_of_room]
  claim @is_valid()
    and @is_settled_after(was, may_close: false)
    and @seating.has_reversed(was.seating, id)
  claim @size == was.size and @total_weight == was.total_weight
  claim @weighs_only_links() and @has_weighed_reversal(was, id)

  spot = @spot(id)
  proof model.chain_is_reversed(@seating, id, :reversal(0, spot.length, false))
  if spot.is_in_row() and not @is_weighted() {
    @rearrange(spot, :reversal(0, spot.length, false))
    return
  }

  proof model.knows_its_seat(@seating, id)
  tree = @turn(@open(spot))
  @store(tree, spot.is_loop)
  prove @seating == was.seating.rearranged(id, :reversal(0, spot.length, false))
  proof reversal_is_weighed(was, self, id)
}

pub fn Links.reverse_run(edit self, run: Run) {
  spec was = old self
  spec first = run.start.id
  proved require @is_valid() and @has_run(run) and @weighs_only_links()
  claim never panics except [out_of_room, "deep recursion"]
  claim @is_valid() and @is_settled_after(was, may_close: false) and @size == was.size
  claim @seating.has_reversed_run(was.seating, first, was.last_of(run), run.length)
  claim @weighs_only_links() and @has_weighed_run(was, first, was.last_of(run), run.length)
  claim @total_weight == was.total_weight

  proof run_is_known(was, run)

  // A loop's run that wraps is reversed by reversing the rest, and then the whole.
  (low, high) = run.bounds()
  proof {
    model.run_is_reversed(
      @seating,
      first,
      @last_of(run),
      run.length,
      :reversal(low, high, run.wraps()),
    )
  }

  if run.start.is_in_row() and not @is_weighted() {
    @rearrange(run.start, :reversal(low, high, run.wraps()))
    proof run_is_weighed(was, self, first, was.last_of(run), run.length)
    return
  }

  @store(@turn_stretch(@open(run.start), low, high, run.wraps()), run.start.is_loop)
  prove @seating == was.seating.rearranged(first, :reversal(low, high, run.wraps()))
  proof stretch_weighs_as_run(was, self, run)

  // The weights have followed the links, so none is left on a key that ends the chain.
  proof run_is_weighed(was, self, first, was.last_of(run), run.length)
}

// Reverses the keys between two positions, and then all of them if the run wraps.
inline fn Links.turn_stretch(edit self, tree: Tree, low: Int, high: Int, wraps: Bool) -> Tree {
  spec was = old self
  spec keys = was.nodes.keys(tree)
  proved require @is_consistent() and @holds(tree) and places.are_distinct(keys)
  proved require 0 <= low <= high <= keys.size and (not wraps or (0 < low and high < keys.size))
  claim never panics except [out_of_room, "deep recursion"]
  claim @is_consistent() and @holds(result) and places.are_distinct(@nodes.keys(result))
  claim @nodes.keys(result) == Change.reversal(low, high, wraps).applied(keys)
  claim @has_weighed_stretch(was, keys, low, high, wraps)

  proof rows.is_a_rearrangement(keys, :reversal(low, high, false))
  (front, middle, back) = @split_twice(tree, low, high)
  prove @is_tabled()

  // Reversing the whole will exchange the weights into and out of the run, which have to stay put.
  if @is_weighted() and wraps and low < high { @swap_last_weights(front, middle) }
  spec swapped = self
  turned_middle = @turn(middle)
  spec inner = self
  var whole = @join(@join(front, turned_middle), back)
  prove @nodes.keys(whole) == keys[..low] + keys[low..high].reversed() + keys[high..]
  if wraps { whole = @turn(whole) }
  proof stretch_is_weighed(was, swapped, inner, self, keys, low, high, wraps)
  whole
}

// Makes a run an open chain, and closes the gap that it leaves.
pub fn Links.take_out(edit self, run: Run) {
  spec was = old self
  proved require @is_valid() and @has_run(run) and @weighs_only_links()
  claim never panics except [out_of_room, "deep recursion"]
  claim @is_settled_after(was, may_close: false)
  claim @seating.has_taken_out(was.seating, run.start.id, was.last_of(run))
  claim @weighs_only_links() and @has_weighed_gap(was, run.start.id, was.last_of(run))
  claim @total_weight <= was.total_weight

  proof model.run_is_taken_out(@seating, run.start.id, @last_of(run), run.length)
  gap = if @is_weighted() { some(@gap(run)) } else { none }
  @store(@detach(run), is_loop: false)
  if gap is some(left) { @weigh_gap(left) }
  proof gap_is_weighed(was, self, run.start.id, was.last_of(run))
}

// Moves a run next to a key that isn't in it.
pub inline fn Links.splice(edit self, run: Run, anchor: Spot, is_after: Bool) {
  spec was = old self
  spec first = run.start.id
  proved require @is_ready(first, anchor.id) and @has_run(run) and @describes(anchor)
  proved require not @seating.is_in_run(first, run.length, anchor.id) and @weighs_only_links()
  claim never panics except [out_of_room, "deep recursion"]
  claim @is_settled_after(was, may_close: false)
  claim @seating.has_spliced(was.seating, first, was.last_of(run), anchor.id, is_after)
  claim @weighs_only_links()
    and @has_weighed_splice(was, first, was.last_of(run), anchor.id, is_after)
  claim @total_weight <= was.total_weight

  gap = if @is_weighted() { some(@gap(run)) } else { none }
  @move_run(run, anchor, is_after)
  if gap is some(left) { @weigh_splice(left, anchor.id, is_after) }
  proof splice_is_weighed(was, self, first, was.last_of(run), anchor.id, is_after)
}

// The same, but each key still carries the weight that it did.
fn Links.move_run(edit self, run: Run, anchor: Spot, is_after: Bool) {
  spec was = old self
  spec first = run.start.id
  proved require @is_ready(first, anchor.id) and @has_run(run) and @describes(anchor)
  proved require not @seating.is_in_run(first, run.length, anchor.id)
  claim never panics except [out_of_room, "deep recursion"]
  claim @is_settled_after(was, may_close: false)
  claim @seating.has_spliced(was.seating, first, was.last_of(run), anchor.id, is_after)

  @prefetch(anchor.id)
  target = anchor.position + Int(is_after)
  proof spots_agree(was, anchor.id, first)
  if anchor.shares_chain(run.start) { return @move_within(run, anchor, is_after) }

  proof {
    run_is_known(was, run)
    model.chains_fit(was.seating, anchor.id, first)
    model.run_is_spliced(@seating, first, @last_of(run), run.length, anchor.id, is_after)
  }

  moved = @detach(run)
  spec keys = @nodes.keys(moved)
  proof model.run_is_detached(was.seating, first, was.last_of(run), run.length)
  prove not @seating.is_seated(first)
  prove @describes(anchor) and not @loose.has(anchor.id) and keys.size == run.length
  spec detached = @seating
  proof model.knows_its_seat(was.seating, anchor.id)
  prove @strands_none(was)
  whole = @insert(@open(anchor), target, moved)
  prove @nodes.keys(whole) == detached.chain_with(anchor.id, target, keys)
  prove every id: Id { not @is_stranded(id) } by {
    if was.seating.is_seated(id) { model.chains_are_apart(was.seating, first, id) }
  }

  @store(whole, anchor.is_loop)
  prove every id: Id { not @is_stranded(id) }
  prove @seating == detached.inserted(anchor.id, is_after, keys)
  @add_links(1)
}

// The run's bounds and the target mark out two stretches, which change places. On a loop that's so
// even if the run wraps.
fn Links.move_within(edit self, run: Run, anchor: Spot, is_after: Bool) {
  spec was = old self
  spec first = run.start.id
  proved require @is_ready(first, anchor.id) and @has_run(run) and @describes(anchor)
  proved require @seating.are_together(first, anchor.id)
  proved require not @seating.is_in_run(first, run.length, anchor.id)
  claim never panics except [out_of_room, "deep recursion"]
  claim @is_settled_after(was, may_close: false)
  claim @seating.has_spliced(was.seating, first, was.last_of(run), anchor.id, is_after)

  proof {
    run_is_known(was, run)
    model.chains_are_apart(@seating, first, anchor.id)
  }

  (start, end) = run.bounds()
  target = anchor.position + Int(is_after)

  (low, middle, high) = (min(start, target), target.clamp(start, end), max(end, target))
  spec change = Change.rotation(low, middle, high)
  proof model.run_is_moved(@seating, first, @last_of(run), run.length, anchor.id, is_after, change)
  if run.start.is_in_row() { return @rearrange(run.start, :rotation(low, middle, high)) }
  if low == middle or middle == high {
    proof model.nothing_moves(@seating, first, change)
    return
  }

  whole = @swap_stretches(@open(run.start), low, middle, high)
  @store(whole, run.start.is_loop)
  prove @seating == was.seating.rearranged(first, change)
}

inline fn Links.swap_stretches(edit self, tree: Tree, low: Int, middle: Int, high: Int) -> Tree {
  spec keys = (old @nodes).keys(tree)
  proved require @is_consistent() and @holds(tree) and 0 <= low <= middle <= high <= keys.size
  claim never panics except [out_of_room, "deep recursion"]
  claim @is_consistent() and @holds(result)
  claim @nodes.keys(result) == Change.rotation(low, middle, high).applied(keys)

  proof tree_is_held(self, tree)
  (head, tail) = @split(tree, middle)
  (front, earlier) = @split(head, low)
  prove @holds(tail) and @nodes.keys(tail) == keys[middle..]
  prove are_apart(front, tail) and are_apart(earlier, tail)
  (later, back) = @split(tail, high - middle)
  prove @holds(front) and @holds(earlier) and are_apart(front, later) and are_apart(earlier, back)
  prove are_apart(front, back) and are_apart(earlier, later)
  prove @nodes.keys(front) == keys[..low] and @nodes.keys(earlier) == keys[low..middle]
  new_head = @join(front, later)
  prove @holds(earlier)
    and @holds(back)
    and are_apart(new_head, earlier)
    and are_apart(new_head, back)
  new_tail = @join(earlier, back)
  @join(new_head, new_tail)
}

// Puts the keys of a row in another order.
inline fn Links.rearrange(edit self, spot: Spot, change: Change) {
  spec was = old self
  proved require @is_valid() and @describes(spot) and spot.is_in_row() and change.fits(spot.length)
  claim never panics
  claim @is_valid() and @seating == was.seating.rearranged(spot.id, change)

  proof place_is_known(self, spot.id)
  @rows.rearrange(spot.row, change, edit @places)
  @seating = proof_only(@seating.rearranged(spot.id, change))
  proof row_is_rearranged(was, self, spot.id, change)
}

// Takes a run out as a tree, and stores the rest of its chain.
fn Links.detach(edit self, run: Run) -> Tree {
  spec was = old self
  spec first = run.start.id
  proved require @is_whole() and @loose.is_empty() and @has_run(run)
  claim never panics except [out_of_room, "deep recursion"]
  claim places.are_distinct(@nodes.keys(result))
  claim @is_consistent()
    and @holds(result)
    and @nodes.keys(result) == was.seating.divided(first, run.length).0
  claim @seating == was.seating.detached(first, run.length) and @strands_none(was)
  claim @size == was.size - was.seating.links_lost(first, run.length)
  claim every id: Id {
    if was.seating.is_seated(id) and not was.seating.are_together(first, id) {
      @spot_of(id) == was.spot_of(id) and not @loose.has(id)
    }
  }

  proof run_is_known(was, run)
  proof model.knows_its_seat(@seating, first)
  proof model.run_is_taken_out(@seating, first, @last_of(run), run.length)
  proof model.run_is_detached(@seating, first, @last_of(run), run.length)

  (low, high) = run.bounds()
  (front, middle, back) = @split_twice(@open(run.start), low, high)
  (taken, rest) = if run.wraps() {
    (@join(back, front), middle)
  } else {
    (middle, @join(front, back))
  }

  prove @nodes.keys(rest) == was.seating.divided(first, run.length).1
  prove every id in @nodes.keys(taken) { not @nodes.keys(rest).has(id) }
  prove every id in @nodes.keys(rest) { was.seating.are_together(first, id) }
  prove every id: Id {
    if was.seating.is_seated(id) and not was.seating.are_together(first, id) {
      @spot_of(id) == was.spot_of(id)
    }
  }

  proof is_held_both_ways(self, rest)
  @store(rest, run.start.is_loop)
  @add_links(-Int(run.start.is_loop or not rest.is_empty()))
  taken
}

// Returns a key's chain as a tree, to be changed and then passed to `store`.
fn Links.open(edit self, spot: Spot) -> Tree {
  spec was = old self
  proved require @is_consistent() and @describes(spot) and not @loose.has(spot.id)
  claim never panics except [out_of_room]
  claim @is_consistent() and @seating == was.seating.without(spot.id)
  claim every id: Id {
    @seating.seat(id)
      == if was.seating.are_together(spot.id, id) { model.no_seat() } else { was.seating.seat(id) }
  }

  claim @holds(result) and @nodes.keys(result) == was.seating.chain(spot.id)
  claim @keeps_trees(was, (empty, empty), (result, result))

  proof {
    place_is_known(self, spot.id)
    chain_is_weighed(self, spot.id)
    weight_is_bounded(self, spot.id)
    model.chain_is_unseated(@seating, spot.id)
    model.knows_its_seat(@seating, spot.id)
  }

  @seating = proof_only(@seating.without(spot.id))
  tree = if not spot.is_in_row() {
    spot.root
  } else if spot.is_unlinked() {
    @nodes.add_leaf([spot.id], edit @places)
  } else {
    leaf = @nodes.add_leaf(@rows.ids(spot.row), edit @places)
    @rows.discard(spot.row)
    leaf
  }

  prove only_moved(was.places, @places, was.seating.chain(spot.id))
  spec unmarked = self
  if @is_weighted() and spot.is_in_row() {
    @mark_leaf(tree)
    prove @nodes.keeps_root(unmarked.nodes, tree)
  } else {
    proof if not spot.is_in_row() { stays_measured(was, self, was.seating.chain(spot.id)) }
  }

  proof chain_is_opened(was, self, spot.id, tree)
  tree
}

// Makes a tree's keys a chain, unless it's empty.
fn Links.store(edit self, tree: Tree, is_loop: Bool) {
  spec was = old self
  spec keys = was.nodes.keys(tree)
  proved require @is_consistent() and @holds(tree) and places.are_distinct(keys)
  claim never panics except [out_of_room]
  claim @is_consistent() and @seating == was.seating.with_chain(keys, is_loop)
  claim @loose == if keys.size == 1 and not is_loop { was.loose + keys } else { was.loose }
  claim @strands_none(was)
  claim every id: Id { keys.has(id) or @spot_of(id) == was.spot_of(id) }
  claim every other: Tree {
    if was.holds(other)
        and are_apart(other, tree)
        and every id in was.nodes.keys(other) { not keys.has(id) } {
      @holds(other) and @nodes.keys(other) == was.nodes.keys(other)
    }
  }

  home = @house(tree, is_loop)
  @seating = proof_only(@seating.with_chain(keys, is_loop))
  @homes = proof_only(@with_home(keys, home))
  proof chain_is_stored(was, self, tree, is_loop, home)
}

// Leaves a tree's keys in that tree if they're many, and otherwise moves them to a row.
inline fn Links.house(edit self, tree: Tree, is_loop: Bool) -> ProofOnly<Home> {
  spec was = old self
  spec keys = was.nodes.keys(tree)
  proved require @is_consistent() and @holds(tree) and places.are_distinct(keys)
  claim never panics except [out_of_room]
  claim @has_housed(was, tree, is_loop, result)

  proof tree_is_held(self, tree)
  length = @nodes.size(tree)
  if length > rows.max_length {
    @nodes.make_root(tree, is_loop)
    return proof_only(Home { row: unlinked, root: tree })
  }

  if length == 0 { return proof_only(Home { row: unlinked, root: empty }) }

  if @is_weighted() { @save_weights(tree, 0, length - 1) }
  prove every id in keys { @is_in_table(id) }
  var ids = [Id(0); rows.max_length]
  @nodes.remove_leaf(tree, edit ids[..length])
  if length > 1 or is_loop {
    @rows.add(ids[..length], is_loop, edit @places)
  } else {
    @places[ids[0]] = unlinked
    @loose.push(ids[0])
  }

  proof nodes.rows_may_move(@nodes, was.places, @places)
  proof_only(Home { row: @places[keys[0]], root: empty })
}

inline fn Links.add_links(edit self, count: Int) {
  spec was = old self
  proved require @is_consistent() and 0 <= @size + count <= max_keys
  claim never panics
  claim @is_consistent()
    and identical(self, Links { ..was, size: @size })
    and @size == was.size + count
  claim @keeps_trees(was, (empty, empty), (empty, empty))

  @size += count
}

fn Links.split(edit self, tree: Tree, count: Int) -> (Tree, Tree) {
  spec was = old self
  spec keys = was.nodes.keys(tree)
  proved require @is_consistent() and @holds(tree) and 0 <= count <= keys.size
  claim never panics except [out_of_room, "deep recursion"]
  claim @is_consistent()
    and @keeps_trees(was, (tree, tree), result)
    and are_apart(result.0, result.1)
  claim @holds(result.0) and @nodes.keys(result.0) == keys[..count]
  claim @holds(result.1) and @nodes.keys(result.1) == keys[count..]

  if @is_weighted() and 0 < count < @nodes.size(tree) { @save_weights(tree, count - 1, count) }
  parts = @nodes.split(tree, count, edit @places)
  proof parts_are_measured(self, keys, count)
  proof only_trees_change(was, self, (tree, tree), parts)
  parts
}

fn Links.split_twice(edit self, tree: Tree, low: Int, high: Int) -> (Tree, Tree, Tree) {
  spec was = old self
  spec keys = was.nodes.keys(tree)
  proved require @is_consistent() and @holds(tree) and 0 <= low <= high <= keys.size
  claim never panics except [out_of_room, "deep recursion"]
  claim @is_consistent() and are_apart(result.0, result.1)
  claim are_apart(result.0, result.2) and are_apart(result.1, result.2)
  claim @holds(result.0) and @nodes.keys(result.0) == keys[..low]
  claim @holds(result.1) and @nodes.keys(result.1) == keys[low..high]
  claim @holds(result.2) and @nodes.keys(result.2) == keys[high..]

  (head, back) = @split(tree, high)
  (front, middle) = @split(head, low)
  (front, middle, back)
}

inline fn Links.insert(edit self, tree: Tree, at: Int, middle: Tree) -> Tree {
  spec keys = (old @nodes).keys(tree)
  spec more = (old @nodes).keys(middle)
  proved require @is_consistent() and @holds(tree) and @holds(middle) and are_apart(middle, tree)
  proved require 0 <= at <= keys.size and keys.size + more.size <= max_keys
  claim never panics except [out_of_room, "deep recursion"]
  claim @is_consistent()
    and @holds(result)
    and @nodes.keys(result) == keys[..at] + more + keys[at..]

  (front, back) = @split(tree, at)
  @join(@join(front, middle), back)
}

fn Links.join(edit self, front: Tree, back: Tree) -> Tree {
  spec was = old self
  spec keys = was.nodes.keys(front) + was.nodes.keys(back)
  proved require @is_consistent() and @holds(front) and @holds(back) and are_apart(front, back)
  proved require keys.size <= max_keys
  claim never panics except [out_of_room, "deep recursion"]
  claim @is_consistent() and @keeps_trees(was, (front, back), (result, result))
  claim @holds(result) and @nodes.keys(result) == keys

  if @is_weighted() and not front.is_empty() and not back.is_empty() { @align(front, back) }
  spec aligned = self
  whole = @nodes.join(front, back, edit @places)
  proof stays_measured(aligned, self, keys)
  proof only_trees_change(aligned, self, (front, back), (whole, whole))
  whole
}
