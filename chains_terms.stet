// The terms that the claims in chains.stet are written in. A caller's claims can use them too.

part of chains

// ---- Terms that look inside the container ----

pub spec fn Chains.successor(self, key: K) -> K? { next_key(@keys, @links.seating, key) }

pub spec fn Chains.predecessor(self, key: K) -> K? {
  key_in(@keys, @links.seating.previous(try id_in(@keys, key)))
}

// The weight of the link from a key, or 0 if there's no such link.
pub spec fn Chains.weight_from(self, key: K) -> Int { key_weight(@keys, @links, key) }

// The lemma `sums_every_weight` shows that this is what it says.
pub spec fn Chains.sum_of_weights(self) -> Int { @links.total_weight }

// How many levels of branches a call about this key has to pass.
pub spec fn Chains.height(self, key: K) -> Int {
  if id_in(@keys, key) is some(id) { @links.height(id) } else { 0 }
}

// Whether giving these two keys links would pass the limit on keys. The number is written out, so
// that a slip in `max_keys` can't change the claims along with the code.
pub spec fn Chains.needs_too_many_keys(self, a: K, b: K) -> Bool {
  @keys.size + Int(not @keys.has(a)) + Int(b != a and not @keys.has(b)) >= 1 << 32
}

// How many keys have a link in either container.
pub spec fn Chains.key_count_with(self, other: Chains<K>) -> Int {
  @keys.size + other.keys.keys().count(key => not @keys.has(key))
}

// The keys that the other container has a link from, and this one hasn't.
pub spec fn Chains.sources_to_add(self, other: Chains<K>) -> [K] {
  opaque

  claim result.all_distinct(key => key)
  claim every key: K { result.has(key) == @lacks_link(other, key) }

  other.keys.keys().filter(key => @lacks_link(other, key))
}

// Whether two containers are identical, except that the hash table of keys may have grown.
pub spec fn Chains.is_unchanged(self, was: Chains<K>) -> Bool {
  @keys.entry_list() == was.keys.entry_list() and identical(self, Chains { ..was, keys: @keys })
}

// ---- Links ----
// From here on, nothing looks inside. Each term follows links one by one, using those above.

pub spec fn Chains.follow(self, key: K, steps: Int) -> K? {
  decreases if steps < 0 { -steps } else { steps }

  if steps > 0 { return @successor(try @follow(key, steps - 1)) }
  if steps < 0 { return @predecessor(try @follow(key, steps + 1)) }
  key
}

pub spec fn Chains.are_connected(self, a: K, b: K) -> Bool {
  any steps: Int { @follow(a, steps) == b }
}

pub spec fn Chains.is_on_loop(self, key: K) -> Bool {
  any steps: Int { steps > 0 and @follow(key, steps) == key }
}

pub spec fn Chains.is_run(self, first: K, last: K) -> Bool {
  any steps: Int { steps >= 0 and @follow(first, steps) == last }
}

// Whether a walk from `first` comes to this key before it has passed `last`.
pub spec fn Chains.is_in_run(self, first: K, last: K, key: K) -> Bool {
  any steps: Int {
    steps >= 0
      and @follow(first, steps) == key
      and every fewer in 0..steps { @follow(first, fewer) != last }
  }
}

// What follows a key once a run has been taken out, and its gap closed.
pub spec fn Chains.successor_without(self, first: K, last: K, key: K) -> K? {
  if key == last {
    none
  } else if @successor(key) == first {
    @successor(last)
  } else {
    @successor(key)
  }
}

pub spec fn Chains.has_link(self, key: K) -> Bool {
  @successor(key) is not none or @predecessor(key) is not none
}

// Whether this lists a whole chain, with each key followed by its successor, and none twice.
pub spec fn Chains.is_chain(self, chain: Chain<K>) -> Bool {
  keys = chain.keys
  keys.size > 0
    and (every at in 1..keys.size { @successor(keys[at - 1]) == keys[at] and keys[at] != keys[0] })
    and if chain.is_loop {
      @successor(keys[keys.size - 1]) == keys[0]
    } else {
      @predecessor(keys[0]) is none and @successor(keys[keys.size - 1]) is none
    }
}

// ---- Weights ----

pub spec fn Chains.weight_into(self, key: K) -> Int {
  if @predecessor(key) is some(previous) { @weight_from(previous) } else { 0 }
}

pub spec fn Chains.has_weights_of(self, was: Chains<K>) -> Bool {
  @sum_of_weights() == was.sum_of_weights()
    and every key: K { @weight_from(key) == was.weight_from(key) }
}

// Whether only the link from this key has a new weight.
pub spec fn Chains.has_set_weight(self, was: Chains<K>, key: K, weight: Int) -> Bool {
  @sum_of_weights() == was.sum_of_weights() - was.weight_from(key) + weight and every other: K {
    @weight_from(other) == if other == key { weight } else { was.weight_from(other) }
  }
}

// Whether giving the link from this key a weight would pass the limit, which is written out here.
pub spec fn Chains.is_past_limit(self, key: K, weight: Int) -> Bool {
  @sum_of_weights() - @weight_from(key) + weight > 1_000_000_000_000_000_000
}

// The sum of the weights of the links that `follow` takes, which is negated if it goes backward.
pub spec fn Chains.weight_along(self, key: K, steps: Int) -> Int {
  decreases if steps < 0 { -steps } else { steps }

  if steps == 0 { return 0 }
  from = @follow(key, if steps > 0 { steps - 1 } else { steps })
  weight = if from is some(source) { @weight_from(source) } else { 0 }
  if steps > 0 {
    @weight_along(key, steps - 1) + weight
  } else {
    @weight_along(key, steps + 1) - weight
  }
}

// Whether a budget pays for this many steps, and what's left doesn't pay for another.
pub spec fn Chains.spends(self, key: K, budget: Int, steps: Int, reach: Reach<K>) -> Bool {
  (end, left) = (reach.key, reach.left)
  @follow(key, steps) == end
    and left == budget - @weight_along(key, steps)
    and if budget >= 0 {
      steps >= 0 and left >= 0 and (@successor(end) is none or @weight_from(end) > left)
    } else {
      steps <= 0 and left <= 0 and (@predecessor(end) is none or @weight_into(end) > -left)
    }
}

// The weight from a key once a run has been taken out, and its gap closed.
pub spec fn Chains.weight_without(self, first: K, last: K, key: K) -> Int {
  if key == last { return 0 }
  if @successor(key) != first { return @weight_from(key) }
  if @successor(last) is none { 0 } else { @weight_from(key) + @weight_from(last) }
}

// The weight from a key once a run has been moved after `anchor`, or before it. Then the link from
// `last` weighs 0, and the one that led to `anchor` leads to `first`, with the weight that it had.
pub spec fn Chains.weight_after_splice(
  self,
  anchor: K,
  first: K,
  last: K,
  is_after: Bool,
  key: K,
) -> Int {
  is_there = if is_after { @successor(anchor) == first } else { @successor(last) == anchor }
  if is_there { return @weight_from(key) }
  if is_after and key == anchor { return 0 }
  @weight_without(first, last, if is_after and key == last { anchor } else { key })
}

// The weight from a key once a run has been reversed. The link out of the run is then from `first`.
pub spec fn Chains.weight_after_reversal(self, first: K, last: K, key: K) -> Int {
  if key == first { return @weight_from(last) }
  if @is_in_run(first, last, key) { @weight_into(key) } else { @weight_from(key) }
}

// ---- Two containers together ----

// What follows a key by the links of either container.
pub spec fn Chains.successor_with(self, other: Chains<K>, key: K) -> K? {
  @successor(key) else other.successor(key)
}

pub spec fn Chains.follow_with(self, other: Chains<K>, key: K, steps: Int) -> K? {
  decreases max(steps, 0)

  if steps > 0 {
    @successor_with(other, try @follow_with(other, key, steps - 1))
  } else {
    key
  }
}

// Whether the links of the two containers together lead from a key back to it.
pub spec fn Chains.is_on_loop_with(self, other: Chains<K>, key: K) -> Bool {
  opaque

  any steps: Steps {
    steps.count > 0 and @follow_with(other, key, steps.count) == key
  }
}

// Whether the other container has a link from this key, and this one has none.
pub spec fn Chains.lacks_link(self, other: Chains<K>, from: K) -> Bool {
  @successor(from) is none and other.successor(from) is not none
}

// Whether the other container has a link from this key which one of these is in the way of.
pub spec fn Chains.clashes_with(self, other: Chains<K>, from: K) -> Bool {
  to = other.successor(from) else return false
  if @successor(from) == to { return @weight_from(from) != other.weight_from(from) }
  @successor(from) is not none or @predecessor(to) is not none
}

pub spec fn Chains.clashes_anywhere(self, other: Chains<K>) -> Bool {
  any from: K { @clashes_with(other, from) }
}

// Each `names_` term says that a refusal holds a link of this container, which is in the way of one
// of the other's.
pub spec fn Chains.names_successor(self, other: Chains<K>, link: Link<K>) -> Bool {
  @successor(link.from) == link.to and other.successor(link.from) is some(to) and to != link.to
}

pub spec fn Chains.names_predecessor(self, other: Chains<K>, link: Link<K>) -> Bool {
  @successor(link.from) == link.to
    and other.predecessor(link.to) is some(from)
    and @successor(from) is none
}

pub spec fn Chains.names_weight(self, other: Chains<K>, link: Link<K>, weight: Int) -> Bool {
  @successor(link.from) == link.to
    and other.successor(link.from) == link.to
    and weight == @weight_from(link.from)
    and weight != other.weight_from(link.from)
}

// Whether this has each of the other container's links, with the same weight. It may have more.
pub spec fn Chains.has_links_of(self, other: Chains<K>) -> Bool {
  every key: K {
    other.successor(key) is none
      or (@successor(key) == other.successor(key) and @weight_from(key) == other.weight_from(key))
  }
}
