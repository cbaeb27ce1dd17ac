// A one-to-one map from each key to its successor, which assembles the links into chains and loops.
//
// It holds links and nothing else, so keys are never declared: one that has no links is a chain of
// one. Unless it says otherwise, a call takes time in proportion to the logarithm of the length of
// the chains that it's about.
//
// This file has the public calls, with the questions ahead of the changes. Each call's claims are
// its promises, and chains_terms.stet defines the terms that they use.

pub module

part chains_terms, chains_helpers, chains_add_all
part proofs/chains_lemmas, proofs/chains_weight_lemmas, proofs/chains_union_lemmas

import ./limits { max_keys, max_total_weight, out_of_room, too_many_keys }
import ./trees/links { Links, Run, Spot }
import ./trees/nodes { Nodes }
import ./trees/places { Id }
import ./trees/rows { Rows }
import ./trees/proofs/seating as model { Seating }

// What to do with a link that would close a loop.
pub type Loops = refuse | track

pub type Chains<K: Key + Copy + Owned> {
  pub readonly loops: Loops,
  links: Links,
  // The keys that have a link. A key's position here is its id in `links`.
  keys: Map<K, ()>,
  // The number of links.
  pub readonly size: Size,
}
  claim @keys.size == @links.key_count() and @links.is_valid()
  claim @size == @links.size and @links.weighs_only_links()
  // If loops are refused, there never is one.
  claim @loops is :track or @links.seating.has_no_loops()
  claim every method { @loops == old @loops }

// The statement that `to` directly follows `from`.
pub data Link<K: Key + Copy + Owned> { from: K, to: K }

// A chain's keys in order. On a loop, the first key follows the last.
pub data Chain<K: Key + Copy + Owned> { keys: List<K>, is_loop: Bool }

// Where a budget ran out, and what's left of it.
pub data Reach<K: Key + Copy + Owned> { key: K, left: Int }

// A number of steps, for claims. It has no limit, since a budget may go round a loop for longer
// than an Int can count.
pub type Steps = links.Steps

// Why a link was refused. A clash holds the existing link that's in the way.
pub type LinkError<K: Key + Copy + Owned> =
  | has_successor(Link<K>)
  | has_predecessor(Link<K>)
  | closes_loop(Link<K>)

LinkError<K: Key + Copy + Owned + Shown> is Shown {
  fn text(self) -> LogLine {
    match self {
      :has_successor(link) => "key {link.from} is already followed by {link.to}"
      :has_predecessor(link) => "key {link.to} already follows {link.from}"
      :closes_loop(link) => "a link from {link.from} to {link.to} would close a loop"
    }
  }
}

// Why a weight was refused. This is apart from LinkError, since `link` never fails in these ways.
pub type WeightError<K: Key + Copy + Owned> =
  // The link is there already, and this is its weight.
  | has_weight(Link<K>, Int)
  | no_link(K)
  // These hold the weight that was given. For `add_all`, it's the sum of the new links' weights.
  | negative(Int)
  | past_limit(Int)

WeightError<K: Key + Copy + Owned + Shown> is Shown {
  fn text(self) -> LogLine {
    match self {
      :has_weight(link, weight) => "the link from {link.from} to {link.to} already weighs {weight}"
      :no_link(key) => "there's no link from key {key}"
      :negative(weight) => "a weight of {weight} is negative"
      :past_limit(weight) => "a weight of {weight} would take all the weights together past 10^18"
    }
  }
}

// A run is the keys from `first` forward to `last`, including both. This is why a call that takes
// one was refused.
pub type RunError = not_a_run | anchor_in_run

RunError is Shown {
  fn text(self) -> LogLine {
    match self {
      :not_a_run => "the links from the run's first key don't lead to its last"
      :anchor_in_run => "a run can't be moved next to one of its own keys"
    }
  }
}

pub fn Chains.new(loops: Loops = :refuse) -> Chains<K> {
  claim result.loops == loops and every key: K { result.successor(key) is none }
  claim result.sum_of_weights() == 0

  Chains { loops, links: Links.new(), keys: Map(), size: 0 }
}

// ---- Questions about links ----

// The key that directly follows this one, or none at the end of an open chain.
pub inline fn Chains.next(self, key: K) -> K? {
  claim never panics
  claim terminates
  claim result == @successor(key)

  prove @follow(key, 1) == @successor(key)
  @key_of(try @links.jump(try @id_of(key), 1))
}

// The key that this one directly follows, or none at the start of an open chain.
pub inline fn Chains.previous(self, key: K) -> K? {
  claim never panics
  claim terminates
  claim result == @predecessor(key)

  prove @follow(key, -1) == @predecessor(key)
  @key_of(try @links.jump(try @id_of(key), -1))
}

// The key that many links ahead, or behind if `steps` is negative. It's none if the chain ends
// first. On a loop it goes round as often as it has to.
pub inline fn Chains.jump(self, key: K, steps: Int) -> K? {
  claim never panics
  claim terminates
  claim result == @follow(key, steps)

  id = @id_of(key) else return if steps == 0 { key } else { none }
  @key_of(try @links.jump(id, steps))
}

// How many steps a jump takes to get from one key to the other, or none if they're in different
// chains. It's negative if `to` comes before `from`. On a loop it's the shortest way forward.
pub fn Chains.distance(self, from: K, to: K) -> Int? {
  claim never panics
  claim terminates
  claim (result is not none) == @are_connected(from, to)
  claim if result is some(steps) { @follow(from, steps) == to }
  claim if result is some(steps) and @is_on_loop(from) {
    steps >= 0 and every fewer in 0..steps { @follow(from, fewer) != to }
  }

  claim if not @is_on_loop(from) {
    every steps: Int {
      if @follow(from, steps) == to { result == steps }
    }
  }

  proof distance_is_a_walk(self, from, to)
  (start, end) = @spots(from, to) else return if from == to { 0 } else { none }
  start.distance(end)
}

pub fn Chains.in_same_chain(self, a: K, b: K) -> Bool {
  claim never panics
  claim terminates
  claim result == @are_connected(a, b)

  @distance(a, b) is not none
}

// Whether `a` is earlier than `b` in one open chain. A loop has no order.
pub fn Chains.comes_before(self, a: K, b: K) -> Bool {
  claim never panics
  claim terminates
  claim result == (not @is_on_loop(a) and any steps: Int { steps > 0 and @follow(a, steps) == b })

  proof distance_is_a_walk(self, a, b)
  (start, end) = @spots(a, b) else return false
  start.distance(end) is some(steps) and (steps > 0) & (not start.is_loop)
}

// The key that starts this key's chain, or none on a loop.
pub inline fn Chains.first(self, key: K) -> K? {
  claim never panics
  claim terminates
  claim (result is none) == @is_on_loop(key)
  claim if result is some(end) { @are_connected(key, end) and @predecessor(end) is none }

  proof ends_are_known(self, key)
  id = @id_of(key) else return key
  @key_of(try @links.end(id, is_last: false))
}

// The key that ends this key's chain, or none on a loop.
pub inline fn Chains.last(self, key: K) -> K? {
  claim never panics
  claim terminates
  claim (result is none) == @is_on_loop(key)
  claim if result is some(end) { @are_connected(key, end) and @successor(end) is none }

  proof ends_are_known(self, key)
  id = @id_of(key) else return key
  @key_of(try @links.end(id, is_last: true))
}

// How many keys come before this one, or none on a loop.
pub fn Chains.position(self, key: K) -> Int? {
  claim never panics
  claim terminates
  claim (result is none) == @is_on_loop(key)
  claim if result is some(count) {
    count >= 0 and @follow(key, -count) is not none and @follow(key, -count - 1) is none
  }

  spot = @links.spot(@id_of(key) else return 0)
  proof ends_are_known(self, key)
  if spot.is_loop { none } else { spot.position }
}

// The number of keys in this key's chain.
pub fn Chains.length(self, key: K) -> Int {
  claim never panics
  claim terminates
  claim result >= 1
  claim if @is_on_loop(key) {
    @follow(key, result) == key and every fewer in 1..result { @follow(key, fewer) != key }
  }

  claim every start: K {
    if @are_connected(key, start) and @predecessor(start) is none {
      @follow(start, result - 1) is not none and @follow(start, result) is none
    }
  }

  proof ends_are_known(self, key)
  id = @id_of(key) else return 1
  @links.spot(id).length
}

// Whether following the links from this key leads back to it.
pub fn Chains.is_loop(self, key: K) -> Bool {
  claim never panics
  claim terminates
  claim result == @is_on_loop(key)

  @id_of(key) is some(id) and @links.spot(id).is_loop
}

// ---- Questions about weights ----

// The weight of the link from this key, or none if there's no such link.
pub fn Chains.weight(self, key: K) -> Int? {
  claim never panics
  claim terminates
  claim result == if @successor(key) is none { none } else { some(@weight_from(key)) }

  id = try @id_of(key)
  spot = @links.spot(id)
  proof model.knows_its_seat(@links.seating, id)
  if spot.is_loop or spot.position < spot.length - 1 { @links.weight(id) } else { none }
}

// The sum of the weights in this key's chain, or once round its loop.
pub fn Chains.total(self, key: K) -> Int {
  claim never panics
  claim terminates
  claim if @is_on_loop(key) { result == @weight_along(key, @length(key)) }
  claim every start: K {
    if @are_connected(key, start) and @predecessor(start) is none {
      result == @weight_along(start, @length(key) - 1)
    }
  }

  proof total_is_a_walk(self, key)

  id = @id_of(key) else return 0
  proof links.distance_is_known(@links, id, id)
  @links.total(@links.spot(id))
}

// The sum of the weights of the links that `distance` counts, or none if the keys are in different
// chains. It's negated if `to` comes before `from`, and on a loop it's counted forward.
pub fn Chains.between(self, from: K, to: K) -> Int? {
  claim never panics
  claim terminates
  claim result
    == if @distance(from, to) is some(steps) { some(@weight_along(from, steps)) } else { none }

  (start, end) = @spots(from, to) else return if from == to { 0 } else { none }
  proof links.distance_is_known(@links, start.id, end.id)
  @links.between(start, end)
}

// Follows links for as long as what's left of the budget pays for the next, including those that
// weigh 0. A negative budget goes backward, and leaves 0 or less. It stops at an open chain's end,
// and goes round a loop as often as it can, so on a loop whose total is 0 it's none. It takes time
// in proportion to the square of the logarithm of the chain's length, whatever the budget.
pub fn Chains.reach(self, key: K, budget: Int) -> Reach<K>? {
  claim never panics
  claim terminates
  claim (result is none) == (@is_on_loop(key) and @weight_along(key, @length(key)) == 0)
  claim if result is some(reach) {
    any steps: Steps { @spends(key, budget, steps.count, reach) }
  }

  proof total_is_a_walk(self, key)
  prove @keys.has(key)
    or @spends(key, budget, Steps { count: 0 }.count, Reach { key, left: budget })

  id = @id_of(key) else return Reach { key, left: budget }
  proof links.distance_is_known(@links, id, id)
  (reached, left) = try @links.reach(@links.spot(id), budget)
  reach = Reach { key: copy @key_of(reached), left }
  proof reach_is_a_walk(self, key, budget, reach)
  reach
}

// ---- Listings ----

// Lists this key's chain, in time proportional to its length. A loop is listed from this key.
pub fn Chains.chain(self, key: K) -> Chain<K> {
  spec keys = result.keys
  claim never panics except ["deep recursion"]
  claim terminates
  claim keys.has(key) and result.is_loop == @is_on_loop(key)
  claim every at in 1..keys.size { @successor(keys[at - 1]) == keys[at] and keys[at] != keys[0] }

  claim if result.is_loop {
    keys[0] == key and @successor(keys[keys.size - 1]) == key
  } else {
    @predecessor(keys[0]) is none and @successor(keys[keys.size - 1]) is none
  }

  id = @id_of(key) else return Chain { keys: [key], is_loop: false }
  chain = @chain_from(id)
  proof listing_is_a_chain(self, chain, id)
  chain
}

// Lists every chain that has a link, in no particular order. A loop may start at any of its keys.
// It takes time in proportion to the number of links.
pub fn Chains.all(self) -> List<Chain<K>> {
  claim never panics except ["deep recursion"]
  claim terminates
  claim every chain in result { @is_chain(chain) and @has_link(chain.keys[0]) }
  claim every key: K {
    if @has_link(key) {
      any chain in result { chain.keys.has(key) }
    }
  }

  // No chain is listed twice.
  claim every later in 0..result.size {
    every earlier in 0..later {
      not @are_connected(result[earlier].keys[0], result[later].keys[0])
    }
  }

  starts = @links.starts()
  chains = @chains_from(starts)
  proof starts_list_everything(self, starts, chains)
  chains
}

// Lists every link, as a plain Map from each key to its successor. It takes as long as `all`.
pub fn Chains.successors(self) -> Map<K, K> {
  claim never panics except ["deep recursion"]
  claim terminates
  claim every key: K { result.get(key) == @successor(key) }
  claim result.size == @size

  successors = @links_in(@all())
  proof size_counts_the_links(self, successors)
  successors
}

// ---- Adding links and weights ----

// Records that `to` directly follows `from`, by a link that weighs 0. Repeating a link does
// nothing, whatever it weighs. If both keys are already taken, the failure names the link from
// `from`.
pub fn Chains.link(edit self, from: K, to: K) fails LinkError<K> {
  spec was = old self
  spec is_new = was.successor(from) != to
  spec is_free = was.successor(from) is none and was.predecessor(to) is none
  spec is_refused =
    is_new and (not is_free or (was.loops is :refuse and was.are_connected(from, to)))
  claim never panics except [too_many_keys, out_of_room, "deep recursion"]
  claim never uses out_of_room except [Nodes.add, Rows.take_block]
  claim terminates
  claim fails == is_refused
  claim if fails :has_successor(link) { link.from == from and was.successor(from) == link.to }
  claim if fails :has_predecessor(link) { link.to == to and was.successor(link.from) == to }
  claim if fails :has_predecessor(_) { was.successor(from) is none }
  claim if fails :closes_loop(link) { is_free and link.from == from and link.to == to }

  // A refusal changes nothing. Other calls say so by `identical`, but this one may have grown the
  // hash table of keys. `is_unchanged` covers everything else, in terms of private fields, so the
  // second claim gives callers the same fact about links without their having to look inside.
  claim if fails { @is_unchanged(was) }
  claim if fails {
    @size == was.size and every key: K { @successor(key) == was.successor(key) }
  }

  claim if succeeds {
    every key: K {
      @successor(key) == if key == from { some(to) } else { was.successor(key) }
    }
  }

  // A new link never displaces an old one.
  claim every key: K {
    was.successor(key) is none or @successor(key) == was.successor(key)
  }

  // No weight changes, so a new link weighs 0.
  claim @has_weights_of(was)

  // Even at the limit on keys, a link that has to be refused is refused.
  claim before too_many_keys() { not is_refused and was.needs_too_many_keys(from, to) }

  // It's quickest to add any new keys first, and take them out again if the link is refused. But
  // when there's no room for them, a refusal still mustn't turn into a panic.
  if @keys.size > max_keys - 2 { @check_link(from, to) }
  if @try_link(from, to) { return }
  proof same_entries_link_alike(was, self, from, to)
  @check_link(from, to)
}

// Makes a link as `link` does, and gives it a weight. Repeating a link is refused if it has another
// weight. A clash or a refused loop is reported ahead of a weight that's negative or past the
// limit.
pub fn Chains.link_weighted(edit self, from: K, to: K, weight: Int)
    fails LinkError<K> | WeightError<K> {
  spec was = old self
  spec is_new = was.successor(from) != to
  spec is_free = was.successor(from) is none and was.predecessor(to) is none
  spec may_link = is_free and (was.loops is :track or not was.are_connected(from, to))
  spec is_accepted = if is_new {
    may_link and weight >= 0 and not was.is_past_limit(from, weight)
  } else {
    weight == was.weight_from(from)
  }

  claim never panics except [too_many_keys, out_of_room, "deep recursion"]
  claim never uses out_of_room except [Nodes.add, Rows.take_block]
  claim terminates
  claim before too_many_keys() { is_accepted and was.needs_too_many_keys(from, to) }
  claim succeeds == is_accepted
  claim if fails or not is_new { @is_unchanged(was) }
  claim if fails :has_successor(link) {
    is_new and link.from == from and was.successor(from) == link.to
  }

  claim if fails :has_predecessor(link) {
    was.successor(from) is none and link.to == to and was.successor(link.from) == to
  }

  claim if fails :closes_loop(link) {
    is_free and not may_link and link.from == from and link.to == to
  }

  claim if fails :has_weight(link, existing) {
    not is_new and link.from == from and link.to == to and existing == was.weight_from(from)
  }

  claim if fails :negative(given) { may_link and given == weight < 0 }
  claim if fails :past_limit(given) { may_link and given == weight >= 0 }
  claim never fails :no_link(_)
  claim if succeeds { @has_set_weight(was, from, weight) }
  claim if succeeds {
    every key: K {
      @successor(key) == if key == from { some(to) } else { was.successor(key) }
    }
  }

  if @weight(from) is some(existing) and @next(from) == to {
    if weight == existing { return }
    fail WeightError<K>.has_weight(Link { from, to }, existing)
  }

  if @weight_refusal(weight, replaced: 0) is some(refusal) {
    @check_link(from, to)
    fail refusal
  }

  @link(from, to)
  @weigh_link(from, weight)
}

// Changes the weight of the link from this key.
pub fn Chains.set_weight(edit self, key: K, weight: Int) fails WeightError<K> {
  spec was = old self
  claim never panics except [out_of_room, "deep recursion"]
  claim never uses out_of_room except [Nodes.add, Rows.take_block]
  claim terminates
  claim if was.successor(key) is none {
    fails :no_link(given) and given == key
  } else if weight < 0 {
    fails :negative(given) and given == weight
  } else if was.is_past_limit(key, weight) {
    fails :past_limit(given) and given == weight
  } else {
    succeeds and @has_set_weight(was, key, weight)
  }

  claim if fails { identical(self, was) }
  claim every other: K { @successor(other) == was.successor(other) }

  existing = @weight(key) else fail :no_link(key)
  if @weight_refusal(weight, replaced: existing) is some(refusal) { fail refusal }
  @weigh_link(key, weight)
}

// Adds another container's links, each with its weight, and returns how many were new. If
// `link_weighted` would refuse any of them, none is added. A clash is reported ahead of a refused
// loop, and that ahead of the limit on weights. It takes as long as a few calls for each of the
// other container's links, however many this one has.
pub fn Chains.add_all(edit self, other: Chains<K>) -> ignorable Int
    fails LinkError<K> | WeightError<K> {
  spec was = old self
  spec gained = was.sources_to_add(other).sum(from => other.weight_from(from))
  spec closes_loop = was.loops is :refuse and any key: K { was.is_on_loop_with(other, key) }
  spec may_link = not was.clashes_anywhere(other) and not closes_loop
  spec is_accepted = may_link and was.sum_of_weights() + gained <= 1_000_000_000_000_000_000
  claim never panics except [too_many_keys, out_of_room, "deep recursion"]
  claim never uses out_of_room except [Nodes.add, Rows.take_block]
  claim terminates
  claim before too_many_keys() { is_accepted and was.key_count_with(other) >= 1 << 32 }
  claim succeeds == is_accepted
  claim if fails or result == 0 { identical(self, was) }
  claim if fails :has_successor(link) { was.names_successor(other, link) }
  claim if fails :has_predecessor(link) { was.names_predecessor(other, link) }
  claim if fails :has_weight(link, existing) { was.names_weight(other, link, existing) }
  claim if fails :closes_loop(link) {
    closes_loop
      and not was.clashes_anywhere(other)
      and was.successor(link.from) is none
      and other.successor(link.from) == link.to
      and was.is_on_loop_with(other, link.from)
  }

  claim if fails :past_limit(weight) { may_link and weight == gained }
  claim not (fails :no_link(_) or fails :negative(_))
  claim if succeeds {
    result == was.sources_to_add(other).size and @sum_of_weights() == was.sum_of_weights() + gained
  }

  claim if succeeds {
    every key: K { @successor(key) == was.successor_with(other, key) }
  }

  // No link of either container is lost, and none has another weight.
  claim if succeeds { @has_links_of(was) and @has_links_of(other) }

  new = @new_links(other)
  if @loops is :refuse { @check_loops(new, proof_only(other)) }
  proof new_links_add_up(was, other, new)
  weight = other.weight_of_links(new)
  if @weight_refusal(weight, replaced: 0) is some(refusal) { fail refusal }
  @link_each(new, other)
  new.size
}

// ---- Cutting, reversing and splicing ----

// Removes the link from this key, along with its weight, and returns the key that it led to, if
// there was one.
pub fn Chains.cut_after(edit self, key: K) -> ignorable K? {
  spec was = old self
  claim never panics except [out_of_room, "deep recursion"]
  claim never uses out_of_room except [Nodes.add, Rows.take_block]
  claim terminates
  claim result == was.successor(key)
  claim every other: K {
    @successor(other) == if other == key { none } else { was.successor(other) }
  }

  claim @sum_of_weights() <= was.sum_of_weights()
  claim every other: K {
    @weight_from(other) == if other == key { 0 } else { was.weight_from(other) }
  }

  @cut(key, is_after: true)
}

// Removes the link to this key, and returns the key that it came from, if there was one.
pub fn Chains.cut_before(edit self, key: K) -> ignorable K? {
  spec was = old self
  claim never panics except [out_of_room, "deep recursion"]
  claim never uses out_of_room except [Nodes.add, Rows.take_block]
  claim terminates
  claim result == was.predecessor(key)
  claim every other: K {
    @successor(other) == if was.successor(other) == key { none } else { was.successor(other) }
  }

  claim @sum_of_weights() <= was.sum_of_weights()
  claim every other: K {
    @weight_from(other) == if was.successor(other) == key { 0 } else { was.weight_from(other) }
  }

  @cut(key, is_after: false)
}

// Turns every link of this key's chain or loop around. Each keeps its weight.
pub fn Chains.reverse(edit self, key: K) {
  spec was = old self
  claim never panics except [out_of_room]
  claim never uses out_of_room except [Nodes.add, Rows.take_block]
  claim terminates
  claim every other: K {
    @successor(other)
      == if was.are_connected(key, other) { was.predecessor(other) } else { was.successor(other) }
  }

  // Neighbors stay neighbors.
  claim every other: K {
    if was.successor(other) is some(next) { @successor(other) == next or @successor(next) == other }
  } by {
    if was.successor(other) is some(next) { neighbors_are_connected(was, key, other, next) }
  }

  // Each link keeps its weight.
  claim @sum_of_weights() == was.sum_of_weights()
  claim every other: K {
    @weight_from(other)
      == if was.are_connected(key, other) { was.weight_into(other) } else { was.weight_from(other) }
  }

  if @id_of(key) is some(id) { @links.reverse(id) }
}

// Turns a run around where it lies, so that `last` takes the place of `first`. Its links keep
// their weights, and the weights into and out of it stay where they lie.
pub fn Chains.reverse_run(edit self, first: K, last: K) fails RunError {
  spec was = old self
  claim never panics except [out_of_room, "deep recursion"]
  claim never uses out_of_room except [Nodes.add, Rows.take_block]
  claim terminates
  claim if was.is_run(first, last) { succeeds } else { fails :not_a_run and identical(self, was) }

  claim if succeeds {
    every key: K {
      @successor(key)
        == if key == first and was.successor(last) != first {
          was.successor(last)
        } else if was.is_in_run(first, last, key) {
          was.predecessor(key)
        } else if was.successor(key) == first {
          some(last)
        } else {
          was.successor(key)
        }
    }
  }

  claim @sum_of_weights() == was.sum_of_weights()
  claim if succeeds {
    every key: K {
      @weight_from(key) == was.weight_after_reversal(first, last, key)
    }
  }

  if @run_of(first, last) is some(run) {
    @links.reverse_run(run)
    proof reversed_run_has_its_links(was, self, first, last, run)
    proof reversed_run_has_its_weights(was, self, first, last, run)
  }
}

// Takes a key out of its chain, and links its neighbors to each other. That link weighs as much as
// the two that it replaces.
pub fn Chains.remove(edit self, key: K) {
  spec was = old self
  claim never panics except [out_of_room, "deep recursion"]
  claim never uses out_of_room except [Nodes.add, Rows.take_block]
  claim terminates
  claim every other: K { @successor(other) == was.successor_without(key, key, other) }
  claim every other: K { @weight_from(other) == was.weight_without(key, key, other) }
  claim @sum_of_weights() <= was.sum_of_weights()

  spot = @links.spot(@id_of(key) else return)
  proof links.distance_is_known(@links, spot.id, spot.id)
  @take_out(Run { start: spot, length: 1 })
}

// Takes a run out of its chain, and links the keys on either side of it to each other. The run is
// left as an open chain, even if it was a whole loop, and keeps its inner weights. The link that
// closes the gap weighs as much as the two that it replaces.
pub fn Chains.splice_out(edit self, first: K, last: K) fails RunError {
  spec was = old self
  claim never panics except [out_of_room, "deep recursion"]
  claim never uses out_of_room except [Nodes.add, Rows.take_block]
  claim terminates
  claim if was.is_run(first, last) { succeeds } else { fails :not_a_run and identical(self, was) }

  claim if succeeds {
    every key: K { @successor(key) == was.successor_without(first, last, key) }
  }

  claim @sum_of_weights() <= was.sum_of_weights()
  claim if succeeds {
    every key: K { @weight_from(key) == was.weight_without(first, last, key) }
  }

  if @run_of(first, last) is some(run) { @take_out(run) }
}

// Takes a run out, as `splice_out` does, and puts it between `anchor` and its successor. To insert
// a single key, pass it as both `first` and `last`. The run's link with `anchor` weighs 0, and the
// link on its other side takes the weight of the one that it displaced. If the run is there
// already, no weight changes.
pub fn Chains.splice_after(edit self, anchor: K, first: K, last: K) fails RunError {
  spec was = old self
  spec is_refused = not was.is_run(first, last) or was.is_in_run(first, last, anchor)
  claim never panics except [too_many_keys, out_of_room, "deep recursion"]
  claim never uses out_of_room except [Nodes.add, Rows.take_block]
  claim terminates
  claim before too_many_keys() { not is_refused and was.needs_too_many_keys(anchor, first) }
  claim fails == is_refused
  claim if fails {
    identical(self, was) and (fails :anchor_in_run) == was.is_run(first, last)
  }

  claim if succeeds {
    every key: K {
      @successor(key)
        == if key == anchor {
          some(first)
        } else {
          was.successor_without(first, last, if key == last { anchor } else { key })
        }
    }
  }

  claim @sum_of_weights() <= was.sum_of_weights()
  claim if succeeds {
    every key: K {
      @weight_from(key) == was.weight_after_splice(anchor, first, last, true, key)
    }
  }

  @splice(anchor, first, last, is_after: true)
}

// The same, but puts the run between `anchor` and its predecessor.
pub fn Chains.splice_before(edit self, anchor: K, first: K, last: K) fails RunError {
  spec was = old self
  spec is_refused = not was.is_run(first, last) or was.is_in_run(first, last, anchor)
  claim never panics except [too_many_keys, out_of_room, "deep recursion"]
  claim never uses out_of_room except [Nodes.add, Rows.take_block]
  claim terminates
  claim before too_many_keys() { not is_refused and was.needs_too_many_keys(anchor, first) }
  claim fails == is_refused
  claim if fails {
    identical(self, was) and (fails :anchor_in_run) == was.is_run(first, last)
  }

  claim if succeeds {
    every key: K {
      next = was.successor_without(first, last, key)
      @successor(key)
        == if key == last { some(anchor) } else if next == anchor { some(first) } else { next }
    }
  }

  claim @sum_of_weights() <= was.sum_of_weights()
  claim if succeeds {
    every key: K {
      @weight_from(key) == was.weight_after_splice(anchor, first, last, false, key)
    }
  }

  @splice(anchor, first, last, is_after: false)
}
