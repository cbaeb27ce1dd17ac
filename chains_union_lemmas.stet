// Facts about the links of two containers together, for `add_all`.

part of chains

// Whether this has just the other container's links that are new, and none of them clashes.
spec fn Chains.lists_new_links(self, other: Chains<K>, new: Map<K, K>) -> Bool {
  (every key: K { new.has(key) == @lacks_link(other, key) })
    and every from, to in new { other.successor(from) == to and @predecessor(to) is none }
}

spec fn Chains.leads_with(self, other: Chains<K>, from: K, to: K) -> Bool {
  opaque

  any steps: Steps {
    steps.count >= 0 and @follow_with(other, from, steps.count) == to
  }
}

// The last key of a key's chain.
spec fn Chains.end_of(self, key: K) -> K {
  opaque

  key_in(@keys, @seat(key).keys.last()) else key
}

// Whether each link of this container is in one of the other two.
spec fn Chains.is_within(self, was: Chains<K>, other: Chains<K>) -> Bool {
  every key: K {
    @successor(key) is none or @successor(key) == was.successor_with(other, key)
  }
}

proof fn chain_has_one_end<K: Key + Copy + Owned>(chains: Chains<K>, key: K, end: K) {
  require chains.loops is :refuse
  claim (chains.are_connected(key, end) and chains.successor(end) is none)
    == (end == chains.end_of(key))
  claim if end == chains.end_of(key) { chains.is_run(key, end) and chains.are_connected(end, key) }

  ends_are_known(chains, key)
  if id_in(chains.keys, key) is some(a) {
    model.knows_its_seat(chains.links.seating, a)
    if id_in(chains.keys, end) is some(b) { model.chains_are_apart(chains.links.seating, a, b) }
  }
}

proof fn chain_has_one_start<K: Key + Copy + Owned>(chains: Chains<K>, a: K, b: K) {
  require chains.loops is :refuse and chains.end_of(a) == chains.end_of(b)
  require chains.predecessor(a) is none and chains.predecessor(b) is none
  claim a == b

  if id_in(chains.keys, a) is some(id) { model.knows_its_seat(chains.links.seating, id) }
  if id_in(chains.keys, b) is some(id) { model.knows_its_seat(chains.links.seating, id) }
}

proof fn walks_add_up<K: Key + Copy + Owned>(
  was: Chains<K>,
  other: Chains<K>,
  key: K,
  steps: Int,
  more: Int,
) {
  require steps >= 0 and more >= 0
  claim was.follow_with(other, key, steps + more)
    == if was.follow_with(other, key, steps) is some(stop) {
      was.follow_with(other, stop, more)
    } else {
      none
    }

  decreases more

  if more > 0 { walks_add_up(was, other, key, steps, more - 1) }
}

proof fn walk_is_kept<K: Key + Copy + Owned>(
  now: Chains<K>,
  was: Chains<K>,
  other: Chains<K>,
  key: K,
  steps: Int,
) {
  require now.is_within(was, other) and steps >= 0
  claim now.follow(key, steps) is none
    or now.follow(key, steps) == was.follow_with(other, key, steps)
  decreases steps

  if steps > 0 { walk_is_kept(now, was, other, key, steps - 1) }
}

proof fn walk_leads<K: Key + Copy + Owned>(
  was: Chains<K>,
  other: Chains<K>,
  from: K,
  to: K,
  steps: Steps,
) {
  require steps.count >= 0 and was.follow_with(other, from, steps.count) == to
  claim was.leads_with(other, from, to)
  claim if steps.count > 0 and from == to { was.is_on_loop_with(other, from) }
}

proof fn stands_still<K: Key + Copy + Owned>(was: Chains<K>, other: Chains<K>, key: K) {
  claim was.leads_with(other, key, key)

  walk_leads(was, other, key, key, Steps { count: 0 })
}

proof fn leads_to_its_end<K: Key + Copy + Owned>(
  now: Chains<K>,
  was: Chains<K>,
  other: Chains<K>,
  key: K,
) {
  require now.loops is :refuse and now.is_within(was, other)
  claim was.leads_with(other, key, now.end_of(key))

  end = now.end_of(key)
  chain_has_one_end(now, key, end)
  distance_is_a_walk(now, key, end)
  steps = now.seat_distance(key, end) else 0
  walk_is_kept(now, was, other, key, steps)
  walk_leads(was, other, key, end, Steps { count: steps })
}

proof fn walk_goes_on<K: Key + Copy + Owned>(
  was: Chains<K>,
  other: Chains<K>,
  start: K,
  steps: Int,
  stop: K,
  end: K,
) {
  require steps > 0
    and was.follow_with(other, start, steps) == stop
    and was.leads_with(other, stop, end)
  claim was.leads_with(other, start, end) and (start != end or was.is_on_loop_with(other, start))

  prove every more: Steps {
    if more.count >= 0 and was.follow_with(other, stop, more.count) == end {
      was.leads_with(other, start, end) and (start != end or was.is_on_loop_with(other, start))
    }
  } by {
    walks_add_up(was, other, start, steps, more.count)
    walk_leads(was, other, start, end, Steps { count: steps + more.count })
  }
}

// A walk to one end of a link, and another from its other end, make one walk.
proof fn link_joins_walks<K: Key + Copy + Owned>(
  was: Chains<K>,
  other: Chains<K>,
  start: K,
  from: K,
  to: K,
  end: K,
) {
  require was.leads_with(other, start, from) and was.leads_with(other, to, end)
  require was.successor_with(other, from) == to
  claim was.leads_with(other, start, end)
  claim if start == end { was.is_on_loop_with(other, start) }

  prove every earlier: Steps {
    if earlier.count >= 0 and was.follow_with(other, start, earlier.count) == from {
      was.leads_with(other, start, end) and (start != end or was.is_on_loop_with(other, start))
    }
  } by {
    walk_goes_on(was, other, start, earlier.count + 1, to, end)
  }
}

proof fn walk_stays_on_loop<K: Key + Copy + Owned>(
  was: Chains<K>,
  other: Chains<K>,
  from: K,
  to: K,
) {
  require was.is_on_loop_with(other, from) and was.leads_with(other, from, to)
  claim was.is_on_loop_with(other, to)

  prove every lap: Steps {
    if lap.count > 0 and was.follow_with(other, from, lap.count) == from {
      was.follow_with(other, to, lap.count) == to
    }
  } by {
    prove every steps: Steps {
      if steps.count >= 0 and was.follow_with(other, from, steps.count) == to {
        was.follow_with(other, to, lap.count) == to
      }
    } by {
      walks_add_up(was, other, from, lap.count, steps.count)
      walks_add_up(was, other, from, steps.count, lap.count)
    }
  }
}

proof fn loop_needs_new_link<K: Key + Copy + Owned>(was: Chains<K>, other: Chains<K>, key: K) {
  claim if was.is_on_loop_with(other, key) { was.successor_with(other, key) is not none }

  prove every lap: Steps {
    if lap.count > 0 and was.follow_with(other, key, lap.count) == key {
      was.successor_with(other, key) is not none
    }
  } by {
    walks_add_up(was, other, key, 1, lap.count - 1)
  }
}

// What's known once a walk has taken the new link from `key`, and skipped to the end of its chain.
proof fn skip_is_a_walk<K: Key + Copy + Owned>(
  was: Chains<K>,
  other: Chains<K>,
  new: Map<K, K>,
  start: K,
  key: K,
  end: K,
) {
  require was.loops is :refuse and was.lists_new_links(other, new)
  require was.leads_with(other, start, key) and was.successor(end) is none
  require new.get(key) is some(next) and was.are_connected(next, end)
  claim was.leads_with(other, start, end)
  claim if start == end { was.is_on_loop_with(other, start) }
  claim if was.is_on_loop_with(other, key) { was.is_on_loop_with(other, end) }
  claim every from, to in new { (was.end_of(to) == end) == (from == key) } by {
    chain_has_one_end(was, new[key], end)
    if was.end_of(to) == end { chain_has_one_start(was, to, new[key]) }
  }

  next = new[key]
  chain_has_one_end(was, next, end)
  leads_to_its_end(was, was, other, next)
  link_joins_walks(was, other, start, key, next, end)
  stands_still(was, other, key)
  link_joins_walks(was, other, key, key, next, end)
  if was.is_on_loop_with(other, key) { walk_stays_on_loop(was, other, key, end) }
}

proof fn every_loop_has_new_link<K: Key + Copy + Owned>(was: Chains<K>, other: Chains<K>) {
  require was.loops is :refuse
  require every key: K {
    not was.lacks_link(other, key) or not was.is_on_loop_with(other, key)
  }

  claim every key: K { not was.is_on_loop_with(other, key) } by {
    end = was.end_of(key)
    chain_has_one_end(was, key, end)
    leads_to_its_end(was, was, other, key)
    walk_stays_on_loop(was, other, key, end)
    loop_needs_new_link(was, other, end)
  }
}
