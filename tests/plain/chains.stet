// The plain version of the package, with an AVL tree node for every key. Its answers are proved,
// and the tests compare the tuned package with it on chains that are too long for a Map's model.

part chains_lemmas

import ./forest { Id }
import ./links { Links }

// What to do with a link that would close a loop.
pub type Loops = refuse | track

pub type Chains<K: Key + Copy + Owned> {
  pub readonly loops: Loops,
  links: Links,
  // The node of each key that has a link.
  ids: Map<K, Id>,
  // The key of each node. Nodes are numbered from 1, so node n has `keys[n - 1]`.
  keys: List<K>,
  // Nodes whose keys have lost their last link. They're used again before any node is added.
  vacant: List<Id>,
  // The number of links.
  pub readonly size: Size,
}
  // Keys and nodes name each other, and a node that has a link always has a key.
  claim @keys.size == @links.count()
  claim every key, id in @ids { @links.has(id) and @keys[id - 1] == key }
  claim every id: Id {
    if @links.has_link(id) { @ids.get(@keys[id - 1]) == id }
  }
  // No node is given to two keys.
  claim every id in @vacant { @links.has(id) and @ids.get(@keys[id - 1]) != id }
  claim every j in 0..@vacant.size {
    every i in 0..j { @vacant[i] != @vacant[j] }
  }
  // If loops are refused, there never is one.
  claim @loops is :track or every id: Id { not @links.is_on_loop(id) }
  claim every method { @loops == old @loops }

// The statement that `to` directly follows `from`.
pub data Link<K: Key + Copy + Owned> { from: K, to: K }

// A chain's keys in order. On a loop, the first key follows the last.
pub data Chain<K: Key + Copy + Owned> { keys: List<K>, is_loop: Bool }

// Why a link was refused. A clash holds the existing link that's in the way.
pub type LinkError<K: Key + Copy + Owned> =
  | has_successor(Link<K>)
  | has_predecessor(Link<K>)
  | closes_loop(Link<K>)

LinkError<K: Key + Copy + Owned + Shown> is Shown {
  fn text(self) -> LogLine {
    match self {
      :has_successor(link) => "key {link.from} is already followed by {link.to}"
      :has_predecessor(link) => "key {link.to} already follows {link.from}"
      :closes_loop(link) => "a link from {link.from} to {link.to} would close a loop"
    }
  }
}

// A run is the keys from `first` forward to `last`, including both. This is why a call that takes
// one was refused.
pub type RunError = not_a_run | anchor_in_run

RunError is Shown {
  fn text(self) -> LogLine {
    match self {
      :not_a_run => "the links from the run's first key don't lead to its last"
      :anchor_in_run => "a run can't be moved next to one of its own keys"
    }
  }
}

pub fn Chains.new(loops: Loops = :refuse) -> Chains<K> {
  claim result.loops == loops and every key: K { result.successor(key) is none }

  Chains { loops, links: Links.new(), ids: Map(), keys: [], vacant: [], size: 0 }
}

// Records that `to` directly follows `from`. Repeating a link does nothing. If both keys are
// already taken, the failure names the link from `from`.
pub fn Chains.link(edit self, from: K, to: K) fails LinkError<K> {
  spec was = old self
  spec is_new = was.successor(from) != to
  spec is_free = was.successor(from) is none and was.predecessor(to) is none
  claim fails
    == (is_new and (not is_free or (was.loops is :refuse and was.are_connected(from, to))))
  claim if fails :has_successor(link) { link.from == from and was.successor(from) == link.to }
  claim if fails :has_predecessor(link) { link.to == to and was.successor(link.from) == to }
  claim if fails :closes_loop(link) { is_free and link.from == from and link.to == to }
  claim if fails { identical(self, was) }
  claim if succeeds {
    every key: K {
      @successor(key) == if key == from { some(to) } else { was.successor(key) }
    }
  }

  // A new link never displaces an old one.
  claim every key: K {
    was.successor(key) is none or @successor(key) == was.successor(key)
  }

  if @next(from) is some(existing) {
    if existing == to { return }
    fail :has_successor(Link { from, to: existing })
  }

  if @previous(to) is some(existing) { fail :has_predecessor(Link { from: existing, to }) }
  if @loops is :refuse and @in_same_chain(from, to) { fail :closes_loop(Link { from, to }) }

  from_id = @id_or_add(from)
  to_id = @id_or_add(to)
  prove @are_connected(from, to) == was.are_connected(from, to) by {
    same_links_connect_alike(was, self, from, to)
  }

  @links.link(from_id, to_id)
  @size += 1
}

// Removes the link from this key, and returns the key that it led to, if there was one.
pub fn Chains.cut_after(edit self, key: K) -> ignorable K? {
  spec was = old self
  claim result == was.successor(key)
  claim every other: K {
    @successor(other) == if other == key { none } else { was.successor(other) }
  }

  next = try @next(key)
  @unlink(key, next)
  next
}

// Removes the link to this key, and returns the key that it came from, if there was one.
pub fn Chains.cut_before(edit self, key: K) -> ignorable K? {
  spec was = old self
  claim result == was.predecessor(key)
  claim every other: K {
    @successor(other) == if was.successor(other) == key { none } else { was.successor(other) }
  }

  previous = try @previous(key)
  @unlink(previous, key)
  previous
}

// Turns every link of this key's chain or loop around.
pub fn Chains.reverse(edit self, key: K) {
  spec was = old self
  claim every other: K {
    @successor(other)
      == if was.are_connected(key, other) { was.predecessor(other) } else { was.successor(other) }
  }

  // Neighbors stay neighbors.
  claim every other: K {
    if was.successor(other) is some(next) { @successor(other) == next or @successor(next) == other }
  } by {
    // Both keys of a link are in the reversed chain, or neither is.
    if was.successor(other) is some(next) {
      prove was.follow(other, 1) == next
      prove was.are_connected(other, next)
      prove was.are_connected(key, other) == was.are_connected(key, next)
      prove was.predecessor(next) == other
    }
  }

  if @ids.get(key) is some(id) { @links.reverse(id) }
}

// Turns a run around where it lies, so that `last` takes the place of `first`.
pub fn Chains.reverse_run(edit self, first: K, last: K) fails RunError {
  spec was = old self
  claim if was.is_run(first, last) { succeeds } else { fails :not_a_run and identical(self, was) }
  claim if succeeds {
    every key: K {
      @successor(key)
        == if key == first and was.successor(last) != first {
          was.successor(last)
        } else if was.is_in_run(first, last, key) {
          was.predecessor(key)
        } else if was.successor(key) == first {
          some(last)
        } else {
          was.successor(key)
        }
    }
  }

  _span = @run_span(first, last)
  is_whole_loop = @next(last) == first
  if is_whole_loop {
    proof run_fills_its_loop(was, first, last, _span)
    return @reverse(first)
  }

  next = @cut_after(last)
  previous = @cut_before(first)
  proof run_is_cut_loose(was, self, first, last, _span)
  @reverse(first)
  @relink(previous, last)
  @relink(first, next)
}

// Takes a key out of its chain, and links its neighbors to each other.
pub fn Chains.remove(edit self, key: K) {
  spec was = old self
  claim every other: K { @successor(other) == was.successor_without(key, key, other) }

  @take_out(key, key)
}

// Takes a run out of its chain, and links the keys on either side of it to each other. The run is
// left as an open chain, even if it was a whole loop.
pub fn Chains.splice_out(edit self, first: K, last: K) fails RunError {
  spec was = old self
  claim if was.is_run(first, last) { succeeds } else { fails :not_a_run and identical(self, was) }
  claim if succeeds {
    every key: K { @successor(key) == was.successor_without(first, last, key) }
  }

  _ = @run_span(first, last)
  @take_out(first, last)
}

// Takes a run out, as `splice_out` does, and puts it between `anchor` and its successor. To insert
// a single key, pass it as both `first` and `last`.
pub fn Chains.splice_after(edit self, anchor: K, first: K, last: K) fails RunError {
  spec was = old self
  claim fails == (not was.is_run(first, last) or was.is_in_run(first, last, anchor))
  claim if fails {
    identical(self, was) and (fails :anchor_in_run) == was.is_run(first, last)
  }

  claim if succeeds {
    every key: K {
      @successor(key)
        == if key == anchor {
          some(first)
        } else {
          was.successor_without(first, last, if key == last { anchor } else { key })
        }
    }
  }

  @check_move(anchor, first, last)
  @take_out(first, last)
  next = @cut_after(anchor)
  @relink(anchor, first)
  @relink(last, next)
}

// The same, but puts the run between `anchor` and its predecessor.
pub fn Chains.splice_before(edit self, anchor: K, first: K, last: K) fails RunError {
  spec was = old self
  claim fails == (not was.is_run(first, last) or was.is_in_run(first, last, anchor))
  claim if fails {
    identical(self, was) and (fails :anchor_in_run) == was.is_run(first, last)
  }

  claim if succeeds {
    every key: K {
      next = was.successor_without(first, last, key)
      @successor(key)
        == if key == last { some(anchor) } else if next == anchor { some(first) } else { next }
    }
  }

  @check_move(anchor, first, last)
  @take_out(first, last)
  previous = @cut_before(anchor)
  @relink(previous, first)
  @relink(last, anchor)
}

pub fn Chains.next(self, key: K) -> K? {
  claim never panics
  claim result == @successor(key)

  @jump(key, 1)
}

pub fn Chains.previous(self, key: K) -> K? {
  claim never panics
  claim result == @predecessor(key)

  @jump(key, -1)
}

// The key that many links ahead, or behind if `steps` is negative. It's none if the chain ends
// first. On a loop it goes round as often as it has to.
pub fn Chains.jump(self, key: K, steps: Int) -> K? {
  claim never panics
  claim result == @follow(key, steps)

  id = @ids.get(key) else return if steps == 0 { key } else { none }
  @key_of(try @links.jump(id, steps))
}

// How many steps a jump takes to get from one key to the other, or none if they're in different
// chains. It's negative if `to` comes before `from`. On a loop it's the shortest way forward.
pub fn Chains.distance(self, from: K, to: K) -> Int? {
  claim never panics
  claim (result is not none) == @are_connected(from, to)
  claim if result is some(steps) { @follow(from, steps) == to }
  claim if result is some(steps) and @is_on_loop(from) {
    steps >= 0 and every fewer in 0..steps { @follow(from, fewer) != to }
  }

  claim if not @is_on_loop(from) {
    every steps: Int {
      if @follow(from, steps) == to { result == steps }
    }
  }

  if from == to { return 0 }
  @links.distance(try @ids.get(from), try @ids.get(to))
}

pub fn Chains.in_same_chain(self, a: K, b: K) -> Bool {
  claim never panics
  claim result == @are_connected(a, b)

  @distance(a, b) is not none
}

// Whether `a` is earlier than `b` in one open chain. A loop has no order.
pub fn Chains.comes_before(self, a: K, b: K) -> Bool {
  claim never panics
  claim result == (not @is_on_loop(a) and any steps: Int { steps > 0 and @follow(a, steps) == b })

  @distance(a, b) is some(steps) and steps > 0 and not @is_loop(a)
}

// The key that starts this key's chain, or none on a loop.
pub fn Chains.first(self, key: K) -> K? {
  claim never panics
  claim (result is none) == @is_on_loop(key)
  claim if result is some(end) { @are_connected(key, end) and @predecessor(end) is none }

  id = @ids.get(key) else return key
  @key_of(try @links.first(id))
}

// The key that ends this key's chain, or none on a loop.
pub fn Chains.last(self, key: K) -> K? {
  claim never panics
  claim (result is none) == @is_on_loop(key)
  claim if result is some(end) { @are_connected(key, end) and @successor(end) is none }

  id = @ids.get(key) else return key
  @key_of(try @links.last(id))
}

// How many keys come before this one, or none on a loop.
pub fn Chains.position(self, key: K) -> Int? {
  claim never panics
  claim (result is none) == @is_on_loop(key)
  claim if result is some(count) {
    count >= 0 and @follow(key, -count) is not none and @follow(key, -count - 1) is none
  }

  id = @ids.get(key) else return 0
  @links.position(id)
}

// The number of keys in this key's chain.
pub fn Chains.length(self, key: K) -> Int {
  claim never panics
  claim result >= 1
  claim if @is_on_loop(key) {
    @follow(key, result) == key and every fewer in 1..result { @follow(key, fewer) != key }
  }

  claim every start: K {
    if @are_connected(key, start) and @predecessor(start) is none {
      @follow(start, result - 1) is not none and @follow(start, result) is none
    }
  }

  id = @ids.get(key) else return 1
  @links.length(id)
}

// Whether following the links from this key leads back to it.
pub fn Chains.is_loop(self, key: K) -> Bool {
  claim never panics
  claim result == @is_on_loop(key)

  @ids.get(key) is some(id) and @links.is_loop(id)
}

// Lists this key's chain, in time proportional to its length. A loop is listed from this key.
pub fn Chains.chain(self, key: K) -> Chain<K> {
  spec keys = result.keys
  claim keys.has(key) and result.is_loop == @is_on_loop(key)
  claim every at in 1..keys.size { @successor(keys[at - 1]) == keys[at] and keys[at] != keys[0] }
  claim if result.is_loop {
    keys[0] == key and @successor(keys[keys.size - 1]) == key
  } else {
    @predecessor(keys[0]) is none and @successor(keys[keys.size - 1]) is none
  }

  id = @ids.get(key) else return Chain { keys: [key], is_loop: false }
  Chain { keys: @links.chain(id).map(member => @key_of(member)), is_loop: @links.is_loop(id) }
}

// Lists every chain that has a link, in no particular order. A loop may start at any of its keys.
// It takes time in proportion to the number of links.
pub fn Chains.all(self) -> List<Chain<K>> {
  @ids.filter_map((key, id) => if @links.stands_for_chain(id) { @chain(key) } else { none })
}

// Lists every link, as a plain Map from each key to its successor. It takes as long as `all`.
pub fn Chains.successors(self) -> Map<K, K> {
  var successors = Map<K, K>()
  for chain in @all() {
    keys = chain.keys
    for at in 1..keys.size { successors[keys[at - 1]] = keys[at] }
    if chain.is_loop { successors[keys[keys.size - 1]] = keys[0] }
  }

  successors
}

// The number of links in a run.
fn Chains.run_span(self, first: K, last: K) -> Int fails RunError {
  claim if @is_run(first, last) {
    succeeds and @spans(first, last, result)
  } else {
    fails :not_a_run
  }

  if @distance(first, last) is some(span) and span >= 0 { span } else { fail :not_a_run }
}

fn Chains.check_move(self, anchor: K, first: K, last: K) fails RunError {
  claim fails == (not @is_run(first, last) or @is_in_run(first, last, anchor))
  claim if fails { (fails :anchor_in_run) == @is_run(first, last) }

  span = @run_span(first, last)
  if @distance(first, anchor) is some(steps) and 0 <= steps <= span { fail :anchor_in_run }
}

fn Chains.take_out(edit self, first: K, last: K) {
  claim every key: K {
    @successor(key) == (old self).successor_without(first, last, key)
  }

  // If the run is a whole loop, the second cut finds no link, so nothing is linked again.
  next = @cut_after(last)
  previous = @cut_before(first)
  @relink(previous, next)
}

// Links two ends that a splice has left loose, unless the chain ended there.
fn Chains.relink(edit self, from: K?, to: K?) {
  claim every key: K {
    @successor(key) == if from == key and to is not none { to } else { (old self).successor(key) }
  }

  if from is some(from_key) and to is some(to_key) {
    @link(from_key, to_key) catch _ {
      panic("a splice only links loose ends, and makes no new loop")
    }
  }
}

// Removes a link that exists.
fn Chains.unlink(edit self, from: K, to: K) {
  spec was = old self
  proved require @successor(from) == to
  claim every key: K {
    @successor(key) == if key == from { none } else { was.successor(key) }
  }

  @links.cut_after(@ids[from])
  @size -= 1
  @forget_if_unlinked(from)
  @forget_if_unlinked(to)
}

fn Chains.key_of(self, id: Id) -> read K { @keys[id - 1] }

fn Chains.id_or_add(edit self, key: K) -> Id {
  spec was = old self
  claim @ids.get(key) == result
  claim every other: K { other == key or @ids.get(other) == was.ids.get(other) }
  claim was.ids.get(key) == result or (not was.ids.has(key) and not @links.has_link(result))
  claim every other: K {
    @successor(other) == was.successor(other) and @predecessor(other) == was.predecessor(other)
  }

  if @ids.get(key) is some(id) { return id }
  id = @vacant.pop() else @links.add()
  if id > @keys.size { @keys.push(key) } else { @keys[id - 1] = key }
  @ids[key] = id
  id
}

fn Chains.forget_if_unlinked(edit self, key: K) {
  spec was = old self
  claim every other: K { @successor(other) == was.successor(other) }

  if @ids.get(key) is some(id) and @links.is_unlinked(id) {
    @vacant.push(id)
    @ids.swap_remove(key)
  }
}

// The claims above are written in terms of these definitions. Only the first two look inside the
// container. The others follow links one by one.

pub spec fn Chains.successor(self, key: K) -> K? { @key_at(@links.successor(try @ids.get(key))) }

pub spec fn Chains.predecessor(self, key: K) -> K? {
  @key_at(@links.predecessor(try @ids.get(key)))
}

spec fn Chains.key_at(self, node: Id?) -> K? { @keys.get(Int(try node) - 1) }

pub spec fn Chains.follow(self, key: K, steps: Int) -> K? {
  decreases if steps < 0 { -steps } else { steps }

  if steps > 0 { return @successor(try @follow(key, steps - 1)) }
  if steps < 0 { return @predecessor(try @follow(key, steps + 1)) }
  key
}

pub spec fn Chains.are_connected(self, a: K, b: K) -> Bool {
  any steps: Int { @follow(a, steps) == b }
}

pub spec fn Chains.is_on_loop(self, key: K) -> Bool {
  any steps: Int { steps > 0 and @follow(key, steps) == key }
}

pub spec fn Chains.is_run(self, first: K, last: K) -> Bool {
  any steps: Int { steps >= 0 and @follow(first, steps) == last }
}

// Whether a walk from `first` comes to this key before it has passed `last`.
pub spec fn Chains.is_in_run(self, first: K, last: K, key: K) -> Bool {
  any steps: Int {
    steps >= 0
      and @follow(first, steps) == key
      and every fewer in 0..steps { @follow(first, fewer) != last }
  }
}

// Whether a walk from `first` takes exactly this many steps to come to `last`.
spec fn Chains.spans(self, first: K, last: K, steps: Int) -> Bool {
  steps >= 0
    and @follow(first, steps) == last
    and every fewer in 0..steps { @follow(first, fewer) != last }
}

// What follows a key once a run has been taken out, and its gap closed.
pub spec fn Chains.successor_without(self, first: K, last: K, key: K) -> K? {
  if key == last {
    none
  } else if @successor(key) == first {
    @successor(last)
  } else {
    @successor(key)
  }
}
