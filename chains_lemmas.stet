// Lemmas that carry what's proved of nodes over to their keys.

part of chains

// No key has two predecessors or two successors, and the two directions agree.
pub proof fn is_one_to_one<K: Key + Copy + Owned>(chains: Chains<K>, a: K, b: K) {
  about chains.successor(a), chains.predecessor(b)
  claim (chains.successor(a) == b) == (chains.predecessor(b) == a)

  if chains.ids.get(a) is some(a_id) and chains.ids.get(b) is some(b_id) {
    links.is_one_to_one(chains.links, a_id, b_id)
  }
}

proof fn follows_its_node<K: Key + Copy + Owned>(chains: Chains<K>, key: K, steps: Int) {
  about chains.follow(key, steps)
  claim if chains.ids.get(key) is some(id) {
    chains.follow(key, steps) == chains.key_at(chains.links.follow(id, steps))
      and if chains.links.follow(id, steps) is some(found) {
        chains.links.has(found) and chains.ids.get(chains.keys[found - 1]) == found
      }
  } else {
    chains.follow(key, steps) == if steps == 0 { some(key) } else { none }
  }

  decreases if steps < 0 { -steps } else { steps }

  if steps > 0 { follows_its_node(chains, key, steps - 1) }
  if steps < 0 { follows_its_node(chains, key, steps + 1) }
}

proof fn connected_as_its_node<K: Key + Copy + Owned>(chains: Chains<K>, a: K, b: K) {
  about chains.are_connected(a, b)
  claim chains.are_connected(a, b)
    == (a == b
      or (chains.ids.get(a) is some(a_id)
        and chains.ids.get(b) is some(b_id)
        and chains.links.are_connected(a_id, b_id)))

  prove chains.follow(a, 0) == a
  if chains.ids.get(a) is some(a_id) and chains.ids.get(b) is some(b_id) {
    links.connected_by_links(chains.links, a_id, b_id)
  }
}

proof fn loops_as_its_node<K: Key + Copy + Owned>(chains: Chains<K>, key: K) {
  about chains.is_on_loop(key)
  claim chains.is_on_loop(key) == (chains.ids.get(key) is some(id) and chains.links.is_on_loop(id))

  if chains.ids.get(key) is some(id) { links.closed_by_links(chains.links, id) }
}

// Where loops are refused, following links never leads back to the start.
pub proof fn refused_loops_never_form<K: Key + Copy + Owned>(chains: Chains<K>, key: K) {
  require chains.loops is :refuse
  claim not chains.is_on_loop(key)
}

proof fn same_links_connect_alike<K: Key + Copy + Owned>(
  was: Chains<K>,
  now: Chains<K>,
  a: K,
  b: K,
) {
  require every key: K {
    now.successor(key) == was.successor(key) and now.predecessor(key) == was.predecessor(key)
  }

  claim now.are_connected(a, b) == was.are_connected(a, b)

  prove every steps: Int { now.follow(a, steps) == was.follow(a, steps) } by {
    same_links_lead_alike(was, now, a, steps)
  }
}

proof fn same_links_lead_alike<K: Key + Copy + Owned>(
  was: Chains<K>,
  now: Chains<K>,
  start: K,
  steps: Int,
) {
  require every key: K {
    now.successor(key) == was.successor(key) and now.predecessor(key) == was.predecessor(key)
  }

  claim now.follow(start, steps) == was.follow(start, steps)
  decreases if steps < 0 { -steps } else { steps }

  if steps > 0 { same_links_lead_alike(was, now, start, steps - 1) }
  if steps < 0 { same_links_lead_alike(was, now, start, steps + 1) }
}
