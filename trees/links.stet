// Links between numbered keys. No link is stored: each chain is a sequence, in a row if it's short
// and a B-tree if not, and a key's successor is whatever comes next there. A loop is a sequence
// that's marked as closed, so that its first key follows its last.
//
// A change leaves each key that has lost its last link for `remove_unlinked`. The questions are
// only for keys that have a link.

import ./nodes { Nodes, Tree, empty }
import ./places { Id, Place, unlinked }
import ./rows { Rows }

// A tree whose keys would fit in a row has to be a single leaf, so this is at least four rows.
const node_width = 128

pub type Links {
  places: List<Place>,
  rows: Rows,
  nodes: Nodes<node_width>,
  loose: List<Id>,
  // The number of links.
  pub readonly size: Size,
}

// Where a key is in its chain, until the next change.
pub type Spot {
  pub readonly id: Id,
  // The chain is either this row, or this tree.
  row: Place,
  root: Tree,
  pub readonly position: Int,
  pub readonly length: Int,
  pub readonly is_loop: Bool,
}

fn Spot.is_in_row(self) -> Bool { @root.is_empty() }

fn Spot.is_unlinked(self) -> Bool { @length == 1 and not @is_loop }

fn Spot.shares_chain(self, other: Spot) -> Bool {
  (@row == other.row) & (@root == other.root) & ((@length > 1) | (@id == other.id))
}

// How many links lead from one key to another, if they're in the same chain.
pub inline fn Spot.distance(self, to: Spot) -> Int? {
  if not @shares_chain(to) { return none }
  steps = to.position - @position
  steps + @length * Int((steps < 0) & @is_loop)
}

// The keys from `start` on. On a loop they may go past the end of its sequence, and round again.
pub data Run { start: Spot, length: Int }

pub fn Run.has(self, spot: Spot) -> Bool {
  @start.distance(spot) is some(steps) and (0 <= steps) & (steps < @length)
}

fn Run.wraps(self) -> Bool { @start.position + @length > @start.length }

// The two positions where the run meets the rest of its sequence, in order. If it wraps, what lies
// between them is the rest.
fn Run.bounds(self) -> (Int, Int) {
  end = @start.position + @length
  if @wraps() { (end - @start.length, @start.position) } else { (@start.position, end) }
}

pub fn Links.new() -> Links {
  Links { places: [], rows: Rows.new(), nodes: Nodes.new(), loose: [], size: 0 }
}

// The number of keys, which is also the next one's id.
pub fn Links.key_count(self) -> Int { @places.size }

// Adds a key that has no links.
pub fn Links.add(edit self) { @places.push(unlinked) }

// Leaves a key for `remove_unlinked`, if it has no links.
pub fn Links.release(edit self, id: Id) {
  if @places[id] == unlinked { @loose.push_unique(id) }
}

// Removes a key that was left with no links, if there is one, and gives its id to the last key.
pub inline fn Links.remove_unlinked(edit self) -> Id? {
  // The highest goes first, so that none of the others is renumbered.
  id = @loose.swap_remove(try @loose.find_max_by(id => id))
  last = Id(@places.size - 1)
  if not @places[last].is_in_row() {
    @nodes.rename(last, id, edit @places)
  } else if id != last {
    @rows.rename(@places[last], id)
    @places[id] = @places[last]
  }

  _ = @places.pop()
  id
}

pub inline fn Links.spot(self, id: Id) -> Spot {
  place = @places[id]
  if place.is_in_row() {
    (position, length, is_loop) = (place.position(), place.length(), place.is_loop())
    return Spot { id, row: place.at(0), root: empty, position, length, is_loop }
  }

  found = @nodes.locate(place)
  Spot {
    id,
    row: unlinked,
    root: found.root,
    position: found.position,
    length: @nodes.size(found.root),
    is_loop: found.is_loop,
  }
}

// The key that many links ahead, or behind if `steps` is negative.
pub inline fn Links.jump(self, id: Id, steps: Int) -> Id? {
  place = @places[id]
  if place.is_in_row() {
    return @rows.id_at(place, try moved(place.position(), steps, place.length(), place.is_loop()))
  }

  @nodes.prefetch(place)
  found = @nodes.locate(place)
  if @nodes.id_in_leaf(found.leaf, place, steps) is some(near) { return near }
  @nodes.id_at(found.root, try moved(found.position, steps, @nodes.size(found.root), found.is_loop))
}

// The position that a jump ends at.
inline fn moved(position: Int, steps: Int, length: Int, is_loop: Bool) -> Int? {
  // Whole laps are dropped first, so that the sum can't overflow.
  if is_loop { return (position + steps.floor_mod(length)) % length }
  if (-position <= steps) & (steps < length - position) { position + steps } else { none }
}

// The first or last key of an open chain.
pub inline fn Links.end(self, id: Id, is_last: Bool) -> Id? {
  place = @places[id]
  if place.is_in_row() {
    if place.is_loop() { return none }
    return @rows.id_at(place, if is_last { place.length() - 1 } else { 0 })
  }

  found = @nodes.locate(place)
  if found.is_loop { none } else { @nodes.last_id(found.root.reversed_if(not is_last)) }
}

// The first key of each sequence.
pub fn Links.starts(self) -> List<Id> {
  var starts = List<Id>()
  for id, place in @places {
    if place.is_in_row() {
      if place.position() == 0 { starts.push(Id(id)) }
    } else if @nodes.is_at_leaf_end(place) and @nodes.locate(place).position == 0 {
      starts.push(Id(id))
    }
  }

  starts
}

// Starts fetching the row or the leaf that has this key.
pub inline fn Links.prefetch(self, id: Id) {
  place = @places[id]
  if place.is_in_row() { @rows.prefetch(place) } else { @nodes.prefetch_leaf(place) }
}

// Converts the keys of a chain in order, and those of a loop from this one on.
pub inline fn Links.map_chain<T: Owned>(self, spot: Spot, convert: fn(Id) -> T) -> List<T> {
  if spot.is_in_row() and not spot.is_loop { return @rows.ids(spot.row).map(convert) }

  var ids = List<Id>()
  ids.reserve_exact(spot.length)
  if spot.is_in_row() { ids.extend(@rows.ids(spot.row)) } else { @nodes.list(spot.root, edit ids) }
  if spot.is_loop { ids.rotate_left(spot.position) }
  ids.map(convert)
}

// Returns false, and changes nothing, if either key is taken or the link would close a loop that
// isn't allowed.
pub inline fn Links.link(edit self, from: Id, to: Id, may_close: Bool) -> Bool {
  if from != to and @rows.try_join(from, to, edit @places) {
    @size += 1
    return true
  }

  @link_as_trees(from, to, may_close)
}

fn Links.link_as_trees(edit self, from: Id, to: Id, may_close: Bool) -> Bool {
  (front, back) = (@spot(from), @spot(to))
  if (front.position != front.length - 1) | (back.position != 0) | front.is_loop | back.is_loop {
    return false
  }

  if front.shares_chain(back) {
    if not may_close { return false }
    @store(@open(front), is_loop: true)
  } else {
    @store(@join(@open(front), @open(back)), is_loop: false)
  }

  @size += 1
  true
}

// Removes the link before or after a key, which has to have one there.
pub fn Links.cut(edit self, id: Id, is_after: Bool) {
  spot = @spot(id)
  (front, back) = @split(@open(spot), spot.position + Int(is_after))
  if spot.is_loop {
    // The link that closed the loop now lies in the middle of the chain.
    @store(@join(back, front), is_loop: false)
  } else {
    @store(front, is_loop: false)
    @store(back, is_loop: false)
  }

  @size -= 1
}

// Turns every link of this key's chain around.
pub fn Links.reverse(edit self, id: Id) {
  spot = @spot(id)
  if spot.is_in_row() {
    return @rows.rearrange(spot.row, :reversal(0, spot.length, false), edit @places)
  }

  @store(spot.root.reversed(), spot.is_loop)
}

pub fn Links.reverse_run(edit self, run: Run) {
  // A loop's run that wraps is reversed by reversing the rest, and then the whole.
  (low, high) = run.bounds()
  if run.start.is_in_row() {
    return @rows.rearrange(run.start.row, :reversal(low, high, run.wraps()), edit @places)
  }

  (front, middle, back) = @split_twice(run.start.root, low, high)
  whole = @join(@join(front, middle.reversed()), back)
  @store(whole.reversed_if(run.wraps()), run.start.is_loop)
}

// Makes a run an open chain, and closes the gap that it leaves.
pub fn Links.take_out(edit self, run: Run) { @store(@detach(run), is_loop: false) }

// Moves a run next to a key that isn't in it.
pub fn Links.splice(edit self, run: Run, anchor: Spot, is_after: Bool) {
  @prefetch(anchor.id)
  target = anchor.position + Int(is_after)
  if anchor.shares_chain(run.start) { return @move_within(run, target) }

  moved = @detach(run)
  (front, back) = @split(@open(anchor), target)
  @store(@join(@join(front, moved), back), anchor.is_loop)
  @size += 1
}

// The run's bounds and the target mark out two stretches, which change places. On a loop that's so
// even if the run wraps.
fn Links.move_within(edit self, run: Run, target: Int) {
  (start, end) = run.bounds()
  (low, middle, high) = (min(start, target), target.clamp(start, end), max(end, target))
  if run.start.is_in_row() {
    return @rows.rearrange(run.start.row, :rotation(low, middle, high), edit @places)
  }

  if low == middle or middle == high { return }
  (head, tail) = @split(run.start.root, middle)
  (front, earlier) = @split(head, low)
  (later, back) = @split(tail, high - middle)
  @store(@join(@join(front, later), @join(earlier, back)), run.start.is_loop)
}

// Takes a run out as a tree, and stores the rest of its chain.
fn Links.detach(edit self, run: Run) -> Tree {
  (low, high) = run.bounds()
  (front, middle, back) = @split_twice(@open(run.start), low, high)
  (taken, rest) = if run.wraps() {
    (@join(back, front), middle)
  } else {
    (middle, @join(front, back))
  }

  @store(rest, run.start.is_loop)
  @size -= Int(run.start.is_loop or not rest.is_empty())
  taken
}

// Returns a key's chain as a tree, to be changed and then passed to `store`.
fn Links.open(edit self, spot: Spot) -> Tree {
  if not spot.is_in_row() { return spot.root }
  if spot.is_unlinked() { return @nodes.add_leaf([spot.id], edit @places) }

  leaf = @nodes.add_leaf(@rows.ids(spot.row), edit @places)
  @rows.discard(spot.row)
  leaf
}

// Makes a tree's keys a chain, unless it's empty.
fn Links.store(edit self, tree: Tree, is_loop: Bool) {
  length = @nodes.size(tree)
  if length > rows.max_length { return @nodes.make_root(tree, is_loop) }
  if length == 0 { return }

  var ids = [Id(0); rows.max_length]
  @nodes.remove_leaf(tree, edit ids[..length])
  if length > 1 or is_loop { return @rows.add(ids[..length], is_loop, edit @places) }
  @places[ids[0]] = unlinked
  @loose.push(ids[0])
}

fn Links.split(edit self, tree: Tree, count: Int) -> (Tree, Tree) {
  @nodes.split(tree, count, edit @places)
}

fn Links.split_twice(edit self, tree: Tree, low: Int, high: Int) -> (Tree, Tree, Tree) {
  (head, back) = @split(tree, high)
  (front, middle) = @split(head, low)
  (front, middle, back)
}

fn Links.join(edit self, front: Tree, back: Tree) -> Tree { @nodes.join(front, back, edit @places) }

// The key at a position in a key's sequence.
pub spec fn Links.id_at(self, spot: Spot, position: Int) -> Id {
  if spot.is_in_row() { @rows.id_at(spot.row, position) } else { @nodes.id_at(spot.root, position) }
}

// Whether each key has a link, and is where its place says, in a sequence that's well formed.
pub spec fn Links.is_valid(self) -> Bool {
  @loose.is_empty() and @rows.is_valid() and @nodes.is_valid() and every id, place in @places {
    if place.is_in_row() {
      @rows.holds(place, Id(id), @places)
    } else {
      @nodes.holds(place, Id(id), @places) and @spot(Id(id)).length > rows.max_length
    }
  }
}
