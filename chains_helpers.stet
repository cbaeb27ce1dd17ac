// The private helpers of the calls in chains.stet. They turn keys into the ids that
// trees/links.stet works with, and back.

part of chains

// ---- Keys and their ids ----

fn Chains.key_of(self, id: Id) -> read K { @keys.key_at(id) }

inline fn Chains.id_of(self, key: K) -> Id? {
  claim result == id_in(@keys, key)

  Id(try @keys.position(key))
}

inline fn id_or_add<K: Key + Copy + Owned>(edit keys: Map<K, ()>, edit links: Links, key: K) -> Id {
  spec was = old links
  spec had = old keys
  proved require links.is_whole() and keys.size == links.key_count()
  claim never panics except [too_many_keys]
  claim links.is_whole()
    and keys.size == links.key_count()
    and links.loose_keys() == was.loose_keys()
  claim id_in(keys, key) == result
    and every other: K { other == key or id_in(keys, other) == id_in(had, other) }
  claim every other: K {
    next_key(keys, links.seating, other) == next_key(had, was.seating, other)
  }

  claim weighs_alike(had, was, keys, links)
    and (links.weighs_only_links() or not was.weighs_only_links())
  claim if had.has(key) {
    identical(keys, had) and identical(links, was)
  } else {
    result == had.size
      and keys.size == had.size + 1
      and keys.entry_list()[..had.size] == had.entry_list()
      and links.is_one_key_past(was)
      and links.seating == was.seating.with_new_key()
      and every id: Id { id >= had.size or links.spot_of(id) == was.spot_of(id) }
  }

  if keys.size == max_keys and not keys.has(key) { too_many_keys() }
  id = Id(keys.position_or_insert(key, ()))
  if id == links.key_count() { links.add() }
  id
}

// Forgets the keys that have lost their last link. The Map and the links renumber in the same way.
fn forget_unlinked<K: Key + Copy + Owned>(edit keys: Map<K, ()>, edit links: Links) {
  spec was = old links
  spec had = old keys
  proved require links.is_settled() and keys.size == links.key_count() and links.weighs_only_links()
  claim never panics
  claim links.is_valid() and keys.size == links.key_count()
  claim has_forgotten(had, was, keys, links)
  claim links.weighs_only_links() and weighs_alike(had, was, keys, links)

  loop {
    invariant links.is_settled() and keys.size == links.key_count()
    invariant has_forgotten(had, was, keys, links)

    // Each key keeps its weight, though it may get another id.
    invariant links.weighs_only_links() and weighs_alike(had, was, keys, links)
    decreases keys.size

    spec (old_keys, old_links) = (keys, links)
    id = links.remove_unlinked() else return
    keys.swap_remove(copy keys.key_at(id))
    proof key_is_forgotten(old_keys, old_links.seating, keys, id)
    proof weights_are_renumbered(old_keys, old_links, keys, links, id)
  }
}

// Where two keys are, if both have links. Looking both up first lets the waits for memory overlap.
inline fn Chains.spots(self, a: K, b: K) -> (Spot, Spot)? {
  claim (result is not none) == (@keys.has(a) and @keys.has(b))
  claim if result is some((start, end)) {
    id_in(@keys, a) == start.id
      and id_in(@keys, b) == end.id
      and start == @links.spot_of(start.id)
      and end == @links.spot_of(end.id)
      and start.steps_to(end) == @links.seating.distance(start.id, end.id)
  }

  (a_id, b_id) = (try @id_of(a), try @id_of(b))
  proof links.distance_is_known(@links, a_id, b_id)
  (@links.spot(a_id), @links.spot(b_id))
}

// Returns none for a run of one key that has no links.
inline fn Chains.run_of(self, first: K, last: K) -> Run? fails RunError {
  claim never panics
  claim if @is_run(first, last) { succeeds } else { fails :not_a_run }
  claim if succeeds {
    if result is some(run) {
      @names_run(first, last, run)
    } else {
      first == last and not @keys.has(first)
    }
  }

  (start, end) = @spots(first, last) else {
    if first == last { return none }
    fail :not_a_run
  }

  @links.prefetch(start.id)
  @links.prefetch(end.id)
  proof links.distance_is_known(@links, start.id, end.id)
  steps = start.distance(end) else fail :not_a_run
  if steps < 0 { fail :not_a_run }
  Run { start, length: steps + 1 }
}

// ---- Listing ----

inline fn Chains.chain_from(self, id: Id) -> Chain<K> {
  proved require id < @keys.size
  claim never panics except ["deep recursion"]
  claim @lists(result, id)

  spot = @links.spot(id)
  proof links.distance_is_known(@links, id, id)
  proof model.knows_its_seat(@links.seating, id)
  Chain { keys: @links.map_chain(spot, member => copy @key_of(member)), is_loop: spot.is_loop }
}

inline fn Chains.chains_from(self, starts: [Id]) -> List<Chain<K>> {
  proved require every id in starts { id < @keys.size }
  claim never panics except ["deep recursion"]
  claim result.size == starts.size and every index, chain in result { @lists(chain, starts[index]) }

  var chains = List<Chain<K>>()
  chains.reserve_exact(starts.size)
  for at, id in starts {
    invariant chains.size == at and every index, chain in chains { @lists(chain, starts[index]) }

    if starts.get(at + 8) is some(later) { @links.prefetch(later) }
    chains.push(@chain_from(id))
  }

  chains
}

// The links along these chains.
inline fn Chains.links_in(self, chains: [Chain<K>]) -> Map<K, K> {
  proved require every chain in chains { @is_chain(chain) }
  claim never panics
  claim every key, next in result { @successor(key) == next }
  claim every chain in chains {
    every key in chain.keys { result.has(key) or @successor(key) is none }
  }

  var successors = Map<K, K>()
  for _done, chain in chains {
    invariant every key, next in successors { @successor(key) == next }
    invariant every listed in chains[.._done] {
      every key in listed.keys { successors.has(key) or @successor(key) is none }
    }

    spec before = successors
    keys = chain.keys
    prove @is_chain(chain)
    for at in 1..keys.size {
      invariant every key: K { successors.has(key) or not before.has(key) }
      invariant every earlier in 0..at - 1 { successors.has(keys[earlier]) }

      successors[keys[at - 1]] = keys[at]
    }

    if chain.is_loop { successors[keys[keys.size - 1]] = keys[0] }
  }

  successors
}

// ---- Linking and weighing ----

// Returns false, and changes nothing, if the link is there already or has to be refused.
inline fn Chains.try_link(edit self, from: K, to: K) -> Bool {
  spec was = old self
  spec is_free = was.successor(from) is none and was.predecessor(to) is none
  claim never panics except [too_many_keys, out_of_room, "deep recursion"]
  claim result == (is_free and (was.loops is :track or not was.are_connected(from, to)))
  claim result or @is_unchanged(was)
  claim if result { @has_weights_of(was) }
  claim if result {
    every key: K {
      @successor(key) == if key == from { some(to) } else { was.successor(key) }
    }
  }

  from_id = id_or_add(edit @keys, edit @links, from)
  to_id = id_or_add(edit @keys, edit @links, to)
  prove only_adds_keys(was, @keys, @links.seating) and @links.is_ready(from_id, to_id)
  spec added = @links
  proof link_is_judged(was, @keys, added, from, to)
  if @links.link(from_id, to_id, may_close: @loops is :track) {
    @size = @links.size
    prove @links.is_valid()
    proof links.links_keep_their_weights(added, @links)
    return true
  }

  // Two new keys could have been linked, so there's at most one to forget.
  prove was.keys.has(from) or was.keys.has(to) or from == to by {
    model.knows_its_seat(added.seating, from_id)
    model.knows_its_seat(added.seating, to_id)
  }

  prove identical(self, was)
    or (@links.is_one_key_past(was.links) and @keys.size == was.keys.size + 1)
  prove was.keys.entry_list().is_prefix_of(@keys.entry_list())
  prove added.seating.is_unlinked(from_id) == (from_id == was.keys.size)
  prove added.seating.is_unlinked(to_id) == (to_id == was.keys.size)
  @links.release(from_id)
  @links.release(to_id)
  prove if @keys.size == was.keys.size {
    identical(self, was)
  } else {
    @links.is_one_key_past(was.links) and @links.loose_keys() == [Id(was.keys.size)]
  }

  spec released = @links
  prove released.weighs_only_links()
  forget_unlinked(edit @keys, edit @links)
  proof if released.key_count() > was.keys.size { links.comes_back(was.links, released, @links) }
  prove @keys.entry_list() == was.keys.entry_list() and identical(@links, was.links)
  false
}

// Fails if this link has to be refused.
fn Chains.check_link(self, from: K, to: K) fails LinkError<K> {
  spec is_free = @successor(from) is none and @predecessor(to) is none
  claim never panics
  claim fails
    == (@successor(from) != to
      and (not is_free or (@loops is :refuse and @are_connected(from, to))))
  claim if fails :has_successor(link) { link.from == from and @successor(from) == link.to }
  claim if fails :has_predecessor(link) { link.to == to and @successor(link.from) == to }
  claim if fails :has_predecessor(_) { @successor(from) is none }
  claim if fails :closes_loop(link) { is_free and link.from == from and link.to == to }

  if @is_new_link(from, to) and @loops is :refuse and @in_same_chain(from, to) {
    fail :closes_loop(Link { from, to })
  }
}

// Returns false if this link is there already, and fails if another is in its way.
inline fn Chains.is_new_link(self, from: K, to: K) -> Bool fails LinkError<K> {
  if @next(from) is some(existing) {
    if existing == to { return false }
    fail :has_successor(Link { from, to: existing })
  }

  if @previous(to) is some(existing) { fail :has_predecessor(Link { from: existing, to }) }
  true
}

fn Chains.weigh_link(edit self, from: K, weight: Int) {
  spec was = old self
  proved require @successor(from) is not none and weight >= 0 and not @is_past_limit(from, weight)
  claim never panics except [out_of_room, "deep recursion"]
  claim @has_set_weight(was, from, weight)
    and every key: K { @successor(key) == was.successor(key) }

  @links.set_weight(@id_of(from) else panic("a key that has a link has an id"), weight)
}

// Why a link can't be given this weight, if it can't.
fn Chains.weight_refusal(self, weight: Int, replaced: Int) -> WeightError<K>? {
  proved require 0 <= replaced <= @links.total_weight <= max_total_weight

  if weight < 0 { return :negative(weight) }
  if weight - replaced > max_total_weight - @links.total_weight { return :past_limit(weight) }
  none
}

// ---- Cutting and splicing ----

fn Chains.cut(edit self, key: K, is_after: Bool) -> K? {
  spec was = old self
  claim never panics except [out_of_room, "deep recursion"]
  claim result == if is_after { was.successor(key) } else { was.predecessor(key) }
  claim every other: K {
    is_cut = if is_after { other == key } else { was.successor(other) == key }
    @successor(other) == if is_cut { none } else { was.successor(other) }
  }

  claim @sum_of_weights() <= was.sum_of_weights()
  claim every other: K {
    is_cut = if is_after { other == key } else { was.successor(other) == key }
    @weight_from(other) == if is_cut { 0 } else { was.weight_from(other) }
  }

  id = try @id_of(key)
  @links.prefetch(id)
  proof model.steps_once(@links.seating, id)
  neighbor_id = try @links.jump(id, if is_after { 1 } else { -1 })
  neighbor: K = copy @key_of(neighbor_id)
  @links.cut(id, is_after)
  spec from = if is_after { id } else { neighbor_id }
  prove @links.seating.has_cut(was.links.seating, from)
  proof links.weight_is_bounded(was.links, from)
  forget_unlinked(edit @keys, edit @links)
  @size = @links.size
  neighbor
}

fn Chains.take_out(edit self, run: Run) {
  spec was = old self
  spec first = was.key_of(run.start.id)
  spec last = was.key_of(was.links.last_of(run))
  proved require @links.has_run(run)
  claim never panics except [out_of_room, "deep recursion"]
  claim every key: K { @successor(key) == was.successor_without(first, last, key) }
  claim every key: K { @weight_from(key) == was.weight_without(first, last, key) }
  claim @sum_of_weights() <= was.sum_of_weights()

  @links.take_out(run)
  proof run_has_left(was, @links.seating, run)
  proof gap_has_its_weight(was, @links, run)
  forget_unlinked(edit @keys, edit @links)
  @size = @links.size
}

fn Chains.splice(edit self, anchor: K, first: K, last: K, is_after: Bool) fails RunError {
  spec was = old self
  claim never panics except [too_many_keys, out_of_room, "deep recursion"]
  claim fails == (not was.is_run(first, last) or was.is_in_run(first, last, anchor))
  claim if fails {
    identical(self, was) and (fails :anchor_in_run) == was.is_run(first, last)
  }

  claim if succeeds {
    every key: K {
      @successor(key) == was.successor_after_splice(anchor, first, last, is_after, key)
    }
  }

  claim @sum_of_weights() <= was.sum_of_weights()
  claim if succeeds {
    every key: K {
      @weight_from(key) == was.weight_after_splice(anchor, first, last, is_after, key)
    }
  }

  anchor_id = @id_of(anchor)
  run = @run_of(first, last) else {
    if anchor == first { fail :anchor_in_run }
    first_id = id_or_add(edit @keys, edit @links, first)
    proof links.distance_is_known(@links, first_id, first_id)
    Run { start: @links.spot(first_id), length: 1 }
  }

  // A key that's added here has no links, so the splice can't be refused after that.
  spot = @links.spot(anchor_id else id_or_add(edit @keys, edit @links, anchor))
  prove @links.has_run(run) and @links.is_ready(run.start.id, spot.id)
  prove id_in(@keys, first) == run.start.id and id_in(@keys, last) == @links.last_of(run)
  prove id_in(@keys, anchor) == spot.id and has_same_links(was, @keys, @links.seating)
  proof links.distance_is_known(@links, run.start.id, spot.id)
  proof anchor_is_judged(was, @keys, @links, anchor, first, last, run)
  prove @links.describes(spot)
  if run.has(spot) { fail :anchor_in_run }
  spec added = @links
  @links.splice(run, spot, is_after)
  proof run_has_moved(was, @keys, added.seating, @links.seating, anchor, first, last, is_after)
  proof splice_has_its_weights(was, @keys, added, @links, anchor, first, last, is_after)
  forget_unlinked(edit @keys, edit @links)
  @size = @links.size
}
