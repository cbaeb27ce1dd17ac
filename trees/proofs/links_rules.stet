// How the rows and trees stand for the seating, and why each step of a change keeps them in step.

part of links

// The row or the tree that has a chain, as a Spot names it.
data Home { row: Place, root: Tree }

spec fn Links.home(self, id: Id) -> Home { @homes.get(id) else Home { row: unlinked, root: empty } }

spec fn Links.with_home(self, keys: [Id], home: Home) -> [Home] {
  range_list(0, @homes.size).map(id => if keys.any(key => key == id) { home } else { @homes[id] })
}

pub spec fn Links.spot_of(self, id: Id) -> Spot {
  Spot {
    id,
    row: @home(id).row,
    root: @home(id).root,
    position: @seating.position(id).clamp(0, max_keys),
    length: min(@seating.length(id), max_keys),
    is_loop: @seating.is_loop(id),
  }
}

pub spec fn Spot.is_in_range(self) -> Bool {
  0 <= @position <= max_keys and 0 <= @length <= max_keys
}

pub spec fn Spot.steps_to(self, to: Spot) -> Int? {
  if not @shares_chain(to) { return none }
  steps = to.position - @position
  if steps < 0 and @is_loop { steps + @length } else { steps }
}

// Whether a spot is still true of its key.
pub spec fn Links.describes(self, spot: Spot) -> Bool {
  @seating.is_seated(spot.id)
    and spot == @spot_of(spot.id)
    and spot.position == @seating.position(spot.id)
    and spot.length == @seating.length(spot.id)
}

pub spec fn Links.last_of(self, run: Run) -> Id {
  (keys, end) = (@seating.chain(run.start.id), run.start.position + run.length - 1)
  keys.get(if end < keys.size { end } else { end - keys.size }) else run.start.id
}

pub spec fn Links.has_run(self, run: Run) -> Bool {
  @describes(run.start) and @seating.is_run(run.start.id, @last_of(run), run.length)
}

// Whether a home has this chain, and its keys' places lead there.
spec fn Links.houses(self, home: Home, keys: [Id], is_loop: Bool) -> Bool {
  if home.root != empty {
    return home.row == unlinked
      and keys.size > rows.max_length
      and @nodes.is_chain(home.root, is_loop)
      and @nodes.keys(home.root) == keys
  }

  if home.row == unlinked {
    return keys.size == 1 and not is_loop and @places.get(keys[0]) == unlinked
  }

  @rows.lists(home.row, keys, @places) and home.row.is_loop() == is_loop
}

spec fn Links.stores(self, id: Id) -> Bool {
  opaque

  (home, keys) = (@home(id), @seating.chain(id))
  not @seating.is_seated(id) or (@houses(home, keys, @seating.is_loop(id)) and @weighs(home, keys))
}

// This holds between the steps of a change, when some keys may be in trees that aren't chains.
pub spec fn Links.is_consistent(self) -> Bool {
  opaque

  @rows.is_sound()
    and @nodes.is_valid_for(@places)
    and @seating.is_sound()
    and @seating.seats.size == @places.size
    and @homes.size == @places.size
    and (every id: Id { @stores(id) })
    and @adds_up()
    and @is_tabled()
    and places.are_distinct(@loose)
    and every id in @loose { @seating.is_unlinked(id) }
}

// Every key is in a chain, and the links are counted.
pub spec fn Links.is_whole(self) -> Bool {
  @is_consistent()
    and @seating.is_full()
    and @seating.seats.size == @key_count()
    and @size == @seating.link_count()
}

// Whether a key has no links, and `remove_unlinked` doesn't know of it.
pub spec fn Links.is_stranded(self, id: Id) -> Bool {
  @seating.is_unlinked(id) and not @loose.has(id)
}

pub spec fn Links.loose_keys(self) -> [Id] { @loose }

// This holds after a change.
pub spec fn Links.is_settled(self) -> Bool {
  @is_whole() and every id: Id { not @is_stranded(id) }
}

// This holds between changes, when every key has a link.
pub spec fn Links.is_valid(self) -> Bool { @is_settled() and @loose.is_empty() }

// The same, but these two keys may have just been added.
pub spec fn Links.is_ready(self, a: Id, b: Id) -> Bool {
  @is_whole()
    and @loose.is_empty()
    and a < @key_count()
    and b < @key_count()
    and every id: Id { id == a or id == b or not @seating.is_unlinked(id) }
}

// What every change leaves: settled links among the same keys, and unless it may close one, no loop
// where there were none.
pub spec fn Links.is_settled_after(self, was: Links, may_close: Bool) -> Bool {
  @is_settled()
    and @key_count() == was.key_count()
    and (may_close or not was.seating.has_no_loops() or @seating.has_no_loops())
}

spec fn Links.strands_none(self, was: Links) -> Bool {
  every id: Id {
    if @is_stranded(id) {
      was.is_stranded(id) and @seating.seat(id) == was.seating.seat(id)
    }
  }
}

// Whether one more key is all the difference, apart from which keys are loose.
pub spec fn Links.is_one_key_past(self, was: Links) -> Bool {
  count = was.places.size
  @places.size == count + 1
    and @homes.size == count + 1
    and @seating.seats.size == count + 1
    and @places[..count] == was.places
    and @homes[..count] == was.homes
    and @seating.seats[..count] == was.seating.seats
    and identical(@rows, was.rows)
    and identical(@nodes, was.nodes)
    and @size == was.size
    and identical(@weights, was.weights)
    and @has_weights_of(was)
}

pub proof fn comes_back(was: Links, added: Links, now: Links) {
  require added.is_one_key_past(was) and added.is_one_key_past(now)
  require was.loose.is_empty() and now.loose.is_empty()
  claim identical(now, was)
}

// Whether a tree is being changed, so that none of its keys is in a chain.
spec fn Links.holds(self, tree: Tree) -> Bool {
  opaque

  @nodes.is_piece(tree)
    and @measures(@nodes.keys(tree))
    and every id in @nodes.keys(tree) { not @seating.is_seated(id) }
}

// Whether the other trees that are being changed are as they were, and apart from the new ones.
spec fn Links.keeps_trees(self, was: Links, used: (Tree, Tree), made: (Tree, Tree)) -> Bool {
  every tree: Tree {
    if was.holds(tree) and are_apart(tree, used.0) and are_apart(tree, used.1) {
      @holds(tree)
        and @nodes.keys(tree) == was.nodes.keys(tree)
        and are_apart(tree, made.0)
        and are_apart(tree, made.1)
    }
  }
}

proof fn is_held_both_ways(links: Links, tree: Tree) {
  require links.is_consistent() and links.holds(tree)
  claim links.nodes.is_piece(tree.reversed())
    and links.nodes.keys(tree.reversed()) == links.nodes.keys(tree).reversed()
  claim tree.is_empty() == links.nodes.keys(tree).is_empty()

  if not tree.is_empty() { nodes.is_balanced_both_ways(links.nodes, tree) }
}

proof fn tree_is_held(links: Links, tree: Tree) {
  require links.is_consistent() and links.holds(tree)
  claim links.nodes.size_of(tree) == links.nodes.keys(tree).size and links.nodes.is_piece(tree)
  claim links.nodes.keys(tree).size > rows.max_length
    or tree.is_empty()
    or links.nodes.height_of(tree) == 0
  claim every id in links.nodes.keys(tree) {
    id < links.places.size and not links.places[id].is_in_row() and not links.seating.is_seated(id)
  }

  if not tree.is_empty() {
    nodes.keys_are_placed(links.nodes, links.places, tree)
    nodes.is_low(links.nodes, tree)
  }
}

// What a key's place says is what its seat does.
proof fn place_is_known(links: Links, id: Id) {
  spec seat = links.seating.seat(id)
  spec home = links.home(id)

  require links.is_consistent() and links.seating.is_seated(id)

  claim id < links.places.size and 0 <= seat.position < seat.keys.size <= max_keys
  claim links.rows.is_sound() and links.nodes.is_valid_for(links.places)
  claim links.houses(home, seat.keys, seat.is_loop) and seat.keys[seat.position] == id
  claim links.places[id].is_in_row() == (home.root == empty)
  claim (links.places[id] == unlinked) == links.seating.is_unlinked(id)
  claim links.rows.knows(links.places, id)
  claim if links.places[id].is_in_row() {
    place = links.places[id]
    place.at(0) == home.row
      and place.position() == seat.position
      and place.length() == seat.keys.size
      and place.is_loop() == seat.is_loop
      and links.rows.members(links.places, id) == seat.keys
  } else {
    links.nodes.has_key(links.places, id)
      and links.nodes.is_at(links.places[id], home.root, seat.position, seat.is_loop)
      and links.nodes.size_of(home.root) == seat.keys.size
      and not links.seating.is_unlinked(id)
  }

  prove links.stores(id)
  model.knows_its_seat(links.seating, id)
  if home.root != empty {
    nodes.key_is_found(links.nodes, links.places, home.root, seat.position, seat.is_loop)
  } else if home.row != unlinked {
    is_its_parts(links.places[id].at(0), home.row)
  }
}

// How many levels of branches there are above a key.
pub spec fn Links.height(self, id: Id) -> Int {
  if @home(id).root == empty { 0 } else { @nodes.height_of(@home(id).root) }
}

pub proof fn chain_is_low(links: Links, id: Id) {
  require links.is_consistent() and links.seating.is_seated(id)
  claim 0 <= links.height(id) <= 6 and 1 << (5 * links.height(id)) <= links.seating.length(id)

  place_is_known(links, id)
  if links.home(id).root != empty { nodes.is_low(links.nodes, links.home(id).root) }
}

// Two keys have the same home exactly when they're in one chain, unless they have no links.
proof fn spots_agree(links: Links, a: Id, b: Id) {
  spec seating = links.seating

  require links.is_consistent() and seating.is_seated(a) and seating.is_seated(b)

  claim links.describes(links.spot_of(a)) and links.describes(links.spot_of(b))
  claim links.spot_of(a).shares_chain(links.spot_of(b)) == seating.are_together(a, b)
  claim if seating.are_together(a, b) { links.home(a) == links.home(b) }
  claim if not seating.are_together(a, b) {
    are_apart(links.home(a).root, links.home(b).root)
      and (links.home(a).row == unlinked or links.home(a).row.start() != links.home(b).row.start())
  }

  place_is_known(links, a)
  place_is_known(links, b)
  model.chains_are_apart(seating, a, b)
  model.knows_its_seat(seating, a)
  model.knows_its_seat(seating, b)
  root = links.home(a).root
  nodes.root_is_paired(links.nodes, root)
  if seating.are_together(a, b) {
    if root != empty {
      nodes.key_is_found(links.nodes, links.places, root, seating.position(b), seating.is_loop(a))
    } else if links.home(a).row != unlinked {
      prove links.places[b] == links.home(a).row.at(u8(seating.position(b)))
      is_its_parts(links.places[b].at(0), links.home(a).row)
    }
  }
}

// The code's sums on spots and runs are the model's.
pub proof fn distance_is_known(links: Links, a: Id, b: Id) {
  require links.is_consistent() and links.seating.is_seated(a) and links.seating.is_seated(b)
  claim links.describes(links.spot_of(a)) and links.describes(links.spot_of(b))
  claim links.spot_of(a).steps_to(links.spot_of(b)) == links.seating.distance(a, b)
  claim if links.seating.distance(a, b) is some(steps) and steps >= 0 {
    run = Run { start: links.spot_of(a), length: steps + 1 }
    steps < max_keys and links.last_of(run) == b and links.has_run(run)
  }

  spots_agree(links, a, b)
}

proof fn run_is_known(links: Links, run: Run) {
  spec first = run.start.id

  require links.is_consistent() and links.has_run(run)

  claim 0 <= run.start.position < run.start.length <= max_keys
    and 0 < run.length <= run.start.length
  claim run.wraps() == links.seating.wraps(first, run.length) and run.length <= run.start.length
  claim run.bounds().0 == links.seating.bounds(first, run.length).0
  claim run.bounds().1 == links.seating.bounds(first, run.length).1
  claim 0 <= run.bounds().0 <= run.bounds().1 <= run.start.length
  claim places.are_distinct(links.seating.chain(first))

  model.knows_its_seat(links.seating, first)
}

// A chain stays stored if its seats, its home and its places in a row are left alone.
proof fn stays_stored(was: Links, now: Links, id: Id) {
  spec home = was.home(id)

  require was.is_consistent() and was.seating.is_seated(id)
  require now.seating.seat(id) == was.seating.seat(id) and now.home(id) == home
  require now.keeps_listed_weights(was, was.seating.chain(id))
  require if home.root != empty {
    now.nodes.keeps_root(was.nodes, home.root)
  } else {
    (home.row == unlinked or now.rows.keeps_row(was.rows, home.row))
      and every member in was.seating.chain(id) { now.places.get(member) == was.places.get(member) }
  }

  claim now.stores(id)

  stays_weighed(was, now, home, was.seating.chain(id))
}

// A chain's tree isn't one that's being changed.
proof fn is_not_held(links: Links, id: Id, tree: Tree) {
  require links.is_consistent() and links.seating.is_seated(id) and links.holds(tree)
  claim are_apart(links.home(id).root, tree)
}

proof fn only_trees_change(was: Links, now: Links, used: (Tree, Tree), made: (Tree, Tree)) {
  require was.is_consistent() and was.holds(used.0) and was.holds(used.1)
  require identical(now, Links {
    ..was,
    nodes: now.nodes,
    places: now.places,
    weights: now.weights,
  })

  require now.keeps_every_weight(was)
  require now.nodes.is_valid_for(now.places) and nodes.keeps_rows(was.places, now.places)
  require now.nodes.keeps_roots(was.nodes, used.0, used.1)
  require was.nodes.is_made_of(made.0, used.0, used.1)
    and was.nodes.is_made_of(made.1, used.0, used.1)
  claim now.is_consistent() and now.keeps_trees(was, used, made)

  weights_are_kept(was, now, [])
  trees_stay_measured(was, now, [])
  prove every id: Id { now.stores(id) } by {
    if was.seating.is_seated(id) {
      place_is_known(was, id)
      is_not_held(was, id, used.0)
      is_not_held(was, id, used.1)
      stays_stored(was, now, id)
    }
  }
}

// Another chain is left alone by a change to the row or the tree of this one.
proof fn neighbor_stays_stored(was: Links, now: Links, a: Id, b: Id, id: Id) {
  spec seating = was.seating

  require was.is_consistent()
    and seating.is_seated(a)
    and seating.is_seated(b)
    and seating.is_seated(id)
  require not seating.are_together(a, id) and not seating.are_together(b, id)
  require now.seating.seat(id) == seating.seat(id) and now.home(id) == was.home(id)
  require now.nodes.keeps_roots(was.nodes, empty, empty)
  require now.rows.keeps_rows(was.rows, was.home(a).row, was.home(b).row)
  require only_moved(was.places, now.places, seating.chain(a) + seating.chain(b))
  require now.keeps_all_but_marks_of(was, seating.chain(a))

  claim now.stores(id)

  spots_agree(was, id, a)
  spots_agree(was, id, b)
  model.knows_its_seat(seating, id)
  model.knows_its_seat(seating, a)
  model.knows_its_seat(seating, b)
  stays_stored(was, now, id)
}

proof fn chain_is_opened(was: Links, now: Links, id: Id, tree: Tree) {
  spec home = was.home(id)

  require was.is_consistent() and was.seating.is_seated(id) and not was.loose.has(id)
  require now.seating == was.seating.without(id)
    and now.homes == was.homes
    and now.loose == was.loose
  require now.rows.is_sound() and now.rows.keeps_rows(was.rows, home.row, home.row)
  require now.nodes.is_valid_for(now.places) and now.nodes.keeps_roots(was.nodes, empty, empty)
  require only_moved(was.places, now.places, was.seating.chain(id))
  require now.nodes.is_root(tree)
    and now.nodes.is_balanced(tree)
    and now.nodes.keys(tree) == was.seating.chain(id)
  require tree == home.root or not was.nodes.is_root(tree)
  require now.keeps_all_but_marks_of(was, was.seating.chain(id))
    and now.measures(was.seating.chain(id))

  claim now.is_consistent()
    and now.holds(tree)
    and now.keeps_trees(was, (empty, empty), (tree, tree))

  model.chain_is_unseated(was.seating, id)
  model.knows_its_seat(was.seating, id)
  weights_are_kept(was, now, was.seating.chain(id))
  trees_stay_measured(was, now, was.seating.chain(id))
  prove every other: Id { now.stores(other) } by {
    if now.seating.is_seated(other) { neighbor_stays_stored(was, now, id, id, other) }
  }

  prove every other in now.loose { now.seating.is_unlinked(other) } by {
    model.knows_its_seat(was.seating, other)
  }

  prove every other: Tree {
    if was.holds(other) { are_apart(other, tree) }
  }
}

// Whether a tree's keys have been given this home, and nothing else has changed.
spec fn Links.has_housed(self, was: Links, tree: Tree, is_loop: Bool, home: Home) -> Bool {
  keys = was.nodes.keys(tree)
  @rows.is_sound()
    and @rows.keeps_rows(was.rows, unlinked, unlinked)
    and @nodes.is_valid_for(@places)
    and @nodes.keeps_roots(was.nodes, tree, tree)
    and only_moved(was.places, @places, keys)
    and (keys.is_empty() or @houses(home, keys, is_loop))
    and @keeps_every_weight(was)
    and (home.root != empty or every id in keys { @is_in_table(id) })
    and @loose == if keys.size == 1 and not is_loop { was.loose + keys } else { was.loose }
}

proof fn chain_is_stored(was: Links, now: Links, tree: Tree, is_loop: Bool, home: Home) {
  spec keys = was.nodes.keys(tree)

  require was.is_consistent() and was.holds(tree) and places.are_distinct(keys)
  require now.has_housed(was, tree, is_loop, home)
  require now.seating == was.seating.with_chain(keys, is_loop)
    and now.homes == was.with_home(keys, home)

  claim now.is_consistent() and now.strands_none(was) and now.keeps_measures(was)
  claim every id: Id {
    keys.has(id) or (now.seating.seat(id) == was.seating.seat(id) and now.home(id) == was.home(id))
  }

  tree_is_held(was, tree)
  weights_are_kept(was, now, [])
  trees_stay_measured(was, now, [])
  prove now.weighs(home, keys)
  model.chain_is_seated(was.seating, keys, is_loop)
  prove every id: Id {
    now.home(id) == if keys.has(id) { home } else { was.home(id) }
  }

  prove every id: Id { now.stores(id) } by {
    if not keys.has(id) and was.seating.is_seated(id) {
      is_not_held(was, id, tree)
      model.knows_its_seat(was.seating, id)
      stays_stored(was, now, id)
    }
  }
}

proof fn row_is_rearranged(was: Links, now: Links, id: Id, change: Change) {
  spec row = was.home(id).row
  spec keys = change.applied(was.seating.chain(id))

  require was.is_valid() and was.seating.is_seated(id) and was.home(id).root == empty
  require change.fits(was.seating.length(id)) and now.seating == was.seating.rearranged(id, change)
  require now.nodes.is_valid_for(was.places) and now.nodes.keeps_roots(was.nodes, empty, empty)
  require now.homes == was.homes and now.loose == was.loose and now.size == was.size
  require now.rows.is_sound() and now.rows.keeps_rows(was.rows, row, row)
  require now.rows.lists(row, keys, now.places) and only_moved(was.places, now.places, keys)
  require now.keeps_every_weight(was)

  claim now.is_valid()

  chain_is_weighed(was, id)
  weights_are_kept(was, now, [])
  place_is_known(was, id)
  rows.is_a_rearrangement(was.seating.chain(id), change)
  model.chain_is_unseated(was.seating, id)
  model.chain_is_seated(was.seating.without(id), keys, was.seating.is_loop(id))
  model.chain_is_rearranged(was.seating, id, change)
  prove only_moved(was.places, now.places, was.seating.chain(id))
  nodes.rows_may_move(now.nodes, was.places, now.places)
  prove now.weighs(was.home(id), keys)
  prove every other: Id { now.stores(other) } by {
    model.chains_are_apart(was.seating, id, other)
    if was.seating.are_together(id, other) {
      spots_agree(was, id, other)
    } else if was.seating.is_seated(other) {
      neighbor_stays_stored(was, now, id, id, other)
    }
  }
}

proof fn rows_have_joined(was: Links, now: Links, from: Id, to: Id) {
  spec front = was.places[from]
  spec back = was.places[to]
  spec keys = was.seating.chain(from) + was.seating.chain(to)
  spec row = now.places[from].at(0)

  require was.is_ready(from, to) and from != to and from < now.places.size
  require front.ends_open_row()
    and back.starts_open_row()
    and (front.at(0) != back or back == unlinked)
  require now.rows.is_sound() and now.rows.keeps_rows(was.rows, front, back)
  require now.rows.lists(row, keys, now.places) and not row.is_loop()
  require only_moved(was.places, now.places, keys)
  require now.nodes.is_valid_for(was.places) and now.nodes.keeps_roots(was.nodes, empty, empty)
  require now.seating == was.seating.linked(from, to)
    and now.loose == was.loose
    and now.size == was.size + 1
  require now.homes == was.with_home(keys, Home { row, root: empty })
    and now.keeps_every_weight(was)

  claim was.seating.are_free(from, to) and not was.seating.are_together(from, to)
  claim now.is_settled_after(was, may_close: false)
    and now.seating.has_linked(was.seating, from, to)

  place_is_known(was, from)
  place_is_known(was, to)
  spots_agree(was, from, to)
  is_its_parts(back.at(0), back)
  chain_is_weighed(was, from)
  chain_is_weighed(was, to)
  weights_are_kept(was, now, [])
  prove now.keeps_all_but_marks_of(was, was.seating.chain(from))
  prove now.weighs(Home { row, root: empty }, keys)
  prove was.seating.are_free(from, to) and not was.seating.are_together(from, to)
  model.link_is_added(was.seating, from, to)
  model.knows_its_seat(was.seating, to)
  model.chain_is_unseated(was.seating, from)
  model.chain_is_unseated(was.seating.without(from), to)
  model.chain_is_seated(was.seating.without(from).without(to), keys, false)
  prove every id in keys { id < was.places.size and was.places[id].is_in_row() }
  nodes.rows_may_move(now.nodes, was.places, now.places)
  prove every id: Id {
    now.home(id) == if keys.has(id) { Home { row, root: empty } } else { was.home(id) }
  }

  prove every id: Id { now.stores(id) } by {
    model.chains_are_apart(was.seating, from, id)
    model.chains_are_apart(was.seating, to, id)
    if not keys.has(id) and was.seating.is_seated(id) {
      neighbor_stays_stored(was, now, from, to, id)
    }
  }

  prove now.is_consistent()
}

// Whether the last key's row or leaf has been told its new id.
spec fn Links.has_renamed(self, was: Links, id: Id, last: Id) -> Bool {
  place = was.places.get(last) else return false
  if not place.is_in_row() {
    return identical(@rows, was.rows)
      and @nodes.has_renamed(was.nodes, last, id)
      and @nodes.keeps_all_balanced(was.nodes)
  }

  row = place.at(0)
  identical(@nodes, was.nodes)
    and if id == last {
      identical(@rows, was.rows)
    } else {
      @rows.keeps_rows(was.rows, row, row)
        and @rows.has(row)
        and place.position() < was.rows.keys(row).size
        and @rows.keys(row) == was.rows.keys(row).with_item_at(place.position(), id)
    }
}

proof fn stays_stored_when_renumbered(was: Links, now: Links, id: Id, last: Id, other: Id) {
  require was.is_whole() and was.seating.is_unlinked(id) and last == was.key_count() - 1
  require id <= last and other < last and now.has_renamed(was, id, last)
  require id == last or not was.seating.is_unlinked(last)
  require now.seating == was.seating.without_key(id)
  require now.places == was.places.with_item_at(id, was.places[last])[..last]
  require now.homes == was.homes.with_item_at(id, was.homes[last])[..last]
  require now.has_renumbered_marks(was, id, last)
  claim now.stores(other)

  source = if other == id { last } else { other }
  (keys, home) = (was.seating.chain(source), was.home(source))
  model.key_is_dropped(was.seating, id, last)
  model.knows_its_seat(was.seating, source)
  model.chains_are_apart(was.seating, source, last)
  place_is_known(was, source)
  place_is_known(was, last)
  spots_agree(was, source, last)
  prove now.home(other) == home and now.seating.chain(other) == renamed(keys, last, id)
  prove not keys.has(id)
  stays_weighed_when_renumbered(was, now, id, last, source)
  prove every at, member in keys {
    now.places.get(renamed(keys, last, id)[at]) == was.places.get(member)
  }

  if not was.seating.are_together(source, last) {
    prove renamed(keys, last, id) == keys
  } else if home.root == empty {
    prove renamed(keys, last, id) == keys.with_item_at(was.seating.position(last), id)
  }

  prove now.houses(home, renamed(keys, last, id), was.seating.is_loop(source))
}

proof fn stays_whole_when_renumbered(was: Links, now: Links, id: Id, last: Id) {
  require was.is_settled() and was.loose.has(id) and last == was.key_count() - 1 and id <= last
  require now.has_renamed(was, id, last)
    and now.rows.is_sound()
    and now.nodes.is_valid_for(now.places)
  require now.seating == was.seating.without_key(id) and now.size == was.size
  require now.places == was.places.with_item_at(id, was.places[last])[..last]
  require now.homes == was.homes.with_item_at(id, was.homes[last])[..last]
  require places.are_distinct(now.loose)
    and every other in now.loose { other < id and was.loose.has(other) }
  require every other in was.loose { other == id or now.loose.has(other) }
  require now.has_renumbered_marks(was, id, last) and was.weighs_only_links()
  require id < last or (identical(now.weights, was.weights) and now.has_weights_of(was))
  claim now.is_settled() and (id < last or was.is_one_key_past(now)) and now.weighs_only_links()

  prove now.is_tabled() and now.adds_up()

  model.key_is_dropped(was.seating, id, last)
  prove id == last or not was.seating.is_unlinked(last)
  prove every other: Id { now.stores(other) } by {
    if other < last { stays_stored_when_renumbered(was, now, id, last, other) }
  }

  prove now.is_consistent()
  place_is_known(was, id)
  prove every other: Id {
    now.seating.next(other) is not none or now.weight_of(other) == 0
  }
}
