// Facts about weights. The public ones are for callers' proofs, and the rest carry what's proved of
// ids over to their keys.

part of chains

spec fn key_weight<K: Key + Copy + Owned>(keys: Map<K, ()>, links: Links, key: K) -> Int {
  opaque

  links.weight_if(id_in(keys, key))
}

proof fn key_weighs_as_its_id<K: Key + Copy + Owned>(keys: Map<K, ()>, links: Links, key: K) {
  about key_weight(keys, links, key)
  claim key_weight(keys, links, key) == links.weight_if(id_in(keys, key))
}

spec fn weighs_alike<K: Key + Copy + Owned>(
  had: Map<K, ()>,
  was: Links,
  keys: Map<K, ()>,
  links: Links,
) -> Bool {
  links.total_weight == was.total_weight
    and every key: K { key_weight(keys, links, key) == key_weight(had, was, key) }
}

// A key that has no link from it has no weight either.
pub proof fn only_links_have_weights<K: Key + Copy + Owned>(chains: Chains<K>, key: K) {
  about chains.weight_from(key), chains.successor(key)
  claim chains.successor(key) is not none or chains.weight_from(key) == 0
}

// No weight is negative, and together they're within the limit.
pub proof fn weights_are_bounded<K: Key + Copy + Owned>(chains: Chains<K>, key: K) {
  claim 0 <= chains.weight_from(key) <= chains.sum_of_weights() <= 1_000_000_000_000_000_000

  links.weight_is_bounded(chains.links, id_in(chains.keys, key) else 0)
}

// `sum_of_weights` is the sum over any list that has each key with a successor, and no key twice.
pub proof fn sums_every_weight<K: Key + Copy + Owned>(chains: Chains<K>, keys: [K]) {
  require every later in 0..keys.size {
    every earlier in 0..later { keys[earlier] != keys[later] }
  }

  require every key: K { keys.has(key) == (chains.successor(key) is not none) }
  claim chains.sum_of_weights() == keys.sum(key => chains.weight_from(key))

  ids = keys.map(key => id_in(chains.keys, key) else 0)
  prove every at, key in keys { id_in(chains.keys, key) == ids[at] } by { prove keys.has(key) }
  prove every id: Id { ids.has(id) or chains.links.seating.next(id) is none } by {
    if key_in(chains.keys, id) is some(key) and keys.find(key) is some(at) { prove ids[at] == id }
  }

  links.total_is_the_sum(chains.links, ids)
  sum_same(
    keys,
    key => chains.weight_from(key),
    key => chains.links.weight_of(id_in(chains.keys, key) else 0),
  )
}

proof fn weighs_as_its_id<K: Key + Copy + Owned>(chains: Chains<K>, key: K, steps: Int) {
  about chains.weight_along(key, steps)
  claim chains.weight_along(key, steps)
    == if id_in(chains.keys, key) is some(id) { chains.links.weight_along(id, steps) } else { 0 }

  decreases if steps < 0 { -steps } else { steps }

  if steps > 0 { weighs_as_its_id(chains, key, steps - 1) }
  if steps < 0 { weighs_as_its_id(chains, key, steps + 1) }
}

// The total that the links give is the weight of a walk along the whole chain.
proof fn total_is_a_walk<K: Key + Copy + Owned>(chains: Chains<K>, key: K) {
  spec length = max(chains.seat(key).keys.size, 1)
  spec total = if id_in(chains.keys, key) is some(id) { chains.links.prefix(id, length) } else { 0 }
  claim if chains.is_on_loop(key) { total == chains.weight_along(key, length) }
  claim every start: K {
    if chains.are_connected(key, start) and chains.predecessor(start) is none {
      total == chains.weight_along(start, length - 1)
    }
  } by {
    if id_in(chains.keys, key) is some(id) and id_in(chains.keys, start) is some(other) {
      links.total_is_a_walk(chains.links, id, other)
    }
  }

  if id_in(chains.keys, key) is some(id) { links.total_is_a_walk(chains.links, id, id) }
}

proof fn reach_is_a_walk<K: Key + Copy + Owned>(
  chains: Chains<K>,
  key: K,
  budget: Int,
  reach: Reach<K>,
) {
  spec id = id_in(chains.keys, key) else 0
  spec end = id_in(chains.keys, reach.key) else 0

  require chains.keys.has(key)
    and chains.keys.has(reach.key)
    and chains.links.reaches(id, budget, end, reach.left)

  claim any steps: Steps { chains.spends(key, budget, steps.count, reach) }
}

proof fn reversed_run_has_its_weights<K: Key + Copy + Owned>(
  was: Chains<K>,
  now: Chains<K>,
  first: K,
  last: K,
  run: Run,
) {
  require was.names_run(first, last, run) and identical(now.keys, was.keys)
  require now.links.has_weighed_run(was.links, run.start.id, was.links.last_of(run), run.length)
  claim every key: K {
    now.weight_from(key) == was.weight_after_reversal(first, last, key)
  }
}

proof fn gap_has_its_weight<K: Key + Copy + Owned>(was: Chains<K>, now: Links, run: Run) {
  require was.links.has_run(run)
    and now.has_weighed_gap(was.links, run.start.id, was.links.last_of(run))
  claim key_in(was.keys, run.start.id) is some(first)
    and key_in(was.keys, was.links.last_of(run)) is some(last)
    and every key: K {
      key_weight(was.keys, now, key) == was.weight_without(first, last, key)
    }
}

proof fn splice_has_its_weights<K: Key + Copy + Owned>(
  was: Chains<K>,
  keys: Map<K, ()>,
  added: Links,
  now: Links,
  anchor: K,
  first: K,
  last: K,
  is_after: Bool,
) {
  require added.seating.is_sound()
    and added.seating.seats.size == keys.size
    and has_same_links(was, keys, added.seating)
  require weighs_alike(was.keys, was.links, keys, added)
  require id_in(keys, first) is some(a)
    and id_in(keys, last) is some(b)
    and id_in(keys, anchor) is some(c)
    and now.has_weighed_splice(added, a, b, c, is_after)
  claim every key: K {
    key_weight(keys, now, key) == was.weight_after_splice(anchor, first, last, is_after, key)
  } by {
    prove next_key(keys, added.seating, key) == was.successor(key)
    prove next_key(keys, added.seating, last) == was.successor(last)
    prove next_key(keys, added.seating, anchor) == was.successor(anchor)
    prove key_weight(keys, added, key) == was.weight_from(key)
    prove key_weight(keys, added, last) == was.weight_from(last)
    prove key_weight(keys, added, anchor) == was.weight_from(anchor)
  }
}

// The Map fills the gap as the weights do.
proof fn weights_are_renumbered<K: Key + Copy + Owned>(
  had: Map<K, ()>,
  was: Links,
  keys: Map<K, ()>,
  now: Links,
  id: Id,
) {
  require was.weighs_only_links()
    and was.seating.is_unlinked(id)
    and was.seating.is_full()
    and was.seating.seats.size == had.size
  require now.has_renumbered_weights(was, id, Id(had.size - 1))
  require keys.entry_list()
    == had.entry_list().with_item_at(id, had.entry_list()[had.size - 1])[..had.size - 1]
  claim weighs_alike(had, was, keys, now)

  last = Id(had.size - 1)
  prove every other: Id {
    other >= last or key_in(keys, other) == key_in(had, if other == id { last } else { other })
  }
}
