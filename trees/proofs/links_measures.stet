// How the table and the marks stand for the weights, and why each step of a change keeps them so.

part of links

pub spec fn Links.weight_of(self, id: Id) -> Int { number_in(@carried, id) }

spec fn number_in(table: [Int], id: Id) -> Int { table.get(id) else 0 }

spec fn Links.mark_after(self, id: Id) -> Int { @nodes.mark(id) +% Int.wrap(@weight_of(id)) }

// Whether the marks and the table have the weights of a tree's keys.
spec fn Links.measures(self, keys: [Id]) -> Bool {
  opaque

  not @is_weighted()
    or keys.is_empty()
    or (@is_in_table(keys[keys.size - 1])
      and every at in 1..keys.size { @nodes.mark(keys[at]) == @mark_after(keys[at - 1]) })
}

spec fn Links.is_in_table(self, id: Id) -> Bool { @weights.of(id) == @weight_of(id) }

// The same, for a chain in either kind of home.
spec fn Links.weighs(self, home: Home, keys: [Id]) -> Bool {
  opaque

  if home.root != empty { return @measures(keys) }
  every id in keys { @is_in_table(id) }
}

// Whether the weights add up to a sum that's within the limit.
spec fn Links.adds_up(self) -> Bool {
  opaque

  @carried.size == 1 << 32
    and (every weight in @carried { weight >= 0 })
    and @carried.sum() == @total_weight <= max_total_weight
}

// Whether the marks can be read, and only the keys of a weighted container have weights.
spec fn Links.is_tabled(self) -> Bool {
  opaque

  (not @is_weighted() or @nodes.is_marked()) and every id: Id {
    (@is_weighted() and id < @key_count()) or (@weight_of(id) == 0 and @is_in_table(id))
  }
}

// Whether every key that has no link from it carries 0. This holds between the caller's changes.
pub spec fn Links.weighs_only_links(self) -> Bool {
  opaque

  every id: Id { @seating.next(id) is not none or @weight_of(id) == 0 }
}

spec fn Links.can_read(self, tree: Tree) -> Bool {
  @nodes.is_wired() and @nodes.is_root(tree) and @is_weighted() and @nodes.is_marked()
}

pub spec fn Links.has_weights_of(self, was: Links) -> Bool {
  @carried == was.carried and @total_weight == was.total_weight
}

// Whether a key has the weight and the mark that it had. The table may have caught up with it.
spec fn Links.keeps_one_weight(self, was: Links, id: Id) -> Bool {
  @weight_of(id) == was.weight_of(id)
    and @nodes.mark(id) == was.nodes.mark(id)
    and (@weights.of(id) == was.weights.of(id) or @is_in_table(id))
}

// Whether that's so of every key, apart from the marks of these.
spec fn Links.keeps_all_but_marks_of(self, was: Links, keys: [Id]) -> Bool {
  opaque

  @has_weights_of(was)
    and @nodes.stays_marked(was.nodes)
    and (every id: Id { @weights.of(id) == was.weights.of(id) or @is_in_table(id) })
    and every id: Id { keys.has(id) or @nodes.mark(id) == was.nodes.mark(id) }
}

// Whether that's so of every key, marks and all.
spec fn Links.keeps_every_weight(self, was: Links) -> Bool {
  @has_weights_of(was)
    and @nodes.keeps_marks(was.nodes)
    and every id: Id { @weights.of(id) == was.weights.of(id) or @is_in_table(id) }
}

// Whether that's so of these keys, whatever has happened to the others.
spec fn Links.keeps_listed_weights(self, was: Links, keys: [Id]) -> Bool {
  @is_weighted() == was.is_weighted() and every id in keys { @keeps_one_weight(was, id) }
}

spec fn Links.keeps_all_trees(self, was: Links) -> Bool {
  every tree: Tree {
    if was.holds(tree) { @holds(tree) and @nodes.keys(tree) == was.nodes.keys(tree) }
  }
}

// Whether only weights have changed, and where chains are kept.
pub spec fn Links.has_same_links(self, was: Links) -> Bool {
  @is_settled()
    and @seating == was.seating
    and @size == was.size
    and @key_count() == was.key_count()
    and @loose == was.loose
}

pub spec fn Links.has_set(self, was: Links, id: Id, weight: Int) -> Bool {
  @total_weight == was.total_weight - was.weight_of(id) + weight and every other: Id {
    @weight_of(other) == if other == id { weight } else { was.weight_of(other) }
  }
}

spec fn Links.has_put(self, was: Links, id: Id, weight: Int) -> Bool {
  identical(self, Links {
    ..was,
    weights: @weights,
    carried: @carried,
    total_weight: @total_weight,
  })
    and @adds_up()
    and @has_set(was, id, weight)
    and every other: Id {
      @weights.of(other) == if other == id { weight } else { was.weights.of(other) }
    }
}

spec fn Links.has_swapped(self, was: Links, a: Id, b: Id) -> Bool {
  every id: Id {
    @weight_of(id) == was.weight_of(if id == a { b } else if id == b { a } else { id })
  }
}

// Whether only the marks of these keys have changed.
spec fn Links.has_remarked(self, was: Links, keys: [Id]) -> Bool {
  identical(self, Links { ..was, nodes: @nodes })
    and @nodes.changes_only_marks(was.nodes)
    and @is_weighted()
    and @nodes.is_marked()
    and every id: Id { keys.has(id) or @nodes.mark(id) == was.nodes.mark(id) }
}

// Whether each of these keys carries what the one before it did, and the first what the last did.
spec fn Links.has_turned(self, was: Links, keys: [Id]) -> Bool {
  opaque

  @total_weight == was.total_weight and is_turned(was.carried, @carried, keys)
}

spec fn is_turned(before: [Int], after: [Int], keys: [Id]) -> Bool {
  (every id: Id {
    keys.has(id) or number_in(after, id) == number_in(before, id)
  })
    and every at, id in keys {
      number_in(after, id) == number_in(before, keys[if at == 0 { keys.size - 1 } else { at - 1 }])
    }
}

spec fn turned(table: [Int], keys: [Id]) -> [Int] {
  claim result.size == table.size and result.sum() == table.sum()
  decreases keys.size

  if keys.size <= 1 or table.size != 1 << 32 { return table }
  (earlier, first, last) = (turned(table, keys[..keys.size - 1]), keys[0], keys[keys.size - 1])
  earlier.with_item_at(first, earlier[last]).with_item_at(last, earlier[first])
}

proof fn turning_moves_weights(table: [Int], keys: [Id]) {
  require table.size == 1 << 32 and places.are_distinct(keys)
  claim is_turned(table, turned(table, keys), keys)
  claim if (every weight in table { weight >= 0 }) {
    every weight in turned(table, keys) { weight >= 0 }
  }

  decreases keys.size

  if keys.size > 1 { turning_moves_weights(table, keys[..keys.size - 1]) }
}

spec fn sum_in(table: [Int], ids: [Id]) -> Int { ids.sum(id => number_in(table, id)) }

// Some keys weigh no more than all do, and as much if the others have no weight.
proof fn part_is_within_whole(table: [Int], ids: [Id]) {
  require table.size == 1 << 32
    and places.are_distinct(ids)
    and every weight in table { weight >= 0 }
  claim 0 <= sum_in(table, ids) <= table.sum()
  claim if (every id: Id { ids.has(id) or number_in(table, id) == 0 }) {
    sum_in(table, ids) == table.sum()
  }

  decreases ids.size

  if ids.last() is some(last) {
    (earlier, rest) = (ids[..ids.size - 1], table.with_item_at(last, 0))
    part_is_within_whole(rest, earlier)
  }
}

pub proof fn weight_is_bounded(links: Links, id: Id) {
  require links.is_consistent()
  claim 0 <= links.weight_of(id) <= links.total_weight <= max_total_weight
  claim links.adds_up() and links.is_tabled() and links.carried.size == 1 << 32
  claim links.is_weighted() or links.weight_of(id) == 0
  claim id < links.key_count() or links.weight_of(id) == 0
}

// The sum of all weights is that of any list of keys that has each link's once.
pub proof fn total_is_the_sum(links: Links, ids: [Id]) {
  require links.is_consistent() and links.weighs_only_links() and places.are_distinct(ids)
  require every id: Id { ids.has(id) or links.seating.next(id) is none }
  claim links.total_weight == ids.sum(id => links.weight_of(id))

  part_is_within_whole(links.carried, ids)
}

proof fn marks_differ_by_weight(links: Links, keys: [Id], at: Int) {
  require links.is_consistent()
    and links.is_weighted()
    and links.measures(keys)
    and 0 <= at < keys.size - 1
  claim links.nodes.mark(keys[at + 1]) -% links.nodes.mark(keys[at]) == links.weight_of(keys[at])
  claim links.nodes.mark(keys[at + 1]) == links.mark_after(keys[at])
}

// Where to read the weights of a key's chain.
proof fn chain_is_weighed(links: Links, id: Id) {
  spec keys = links.seating.chain(id)
  spec root = links.home(id).root
  spec at = links.seating.position(id)

  require links.is_consistent() and links.seating.is_seated(id)

  claim links.describes(links.spot_of(id)) and keys.get(at) == id
  claim 0 <= links.weight_of(id) <= links.total_weight <= max_total_weight
  claim links.is_weighted() or links.weight_of(id) == 0
  claim links.rows.is_sound() and links.houses(links.home(id), keys, links.seating.is_loop(id))
  claim if root == empty {
    every member in keys { links.is_in_table(member) }
  }

  claim if root != empty and links.is_weighted() {
    links.can_read(root)
      and not root.is_empty()
      and links.measures(keys)
      and links.is_in_table(keys[keys.size - 1])
      and (at == keys.size - 1
        or links.nodes.mark(keys[at + 1]) -% links.nodes.mark(id) == links.weight_of(id))
  }

  prove links.stores(id) and links.weighs(links.home(id), keys)
}

proof fn tree_is_weighed(links: Links, tree: Tree) {
  spec keys = links.nodes.keys(tree)

  require links.is_consistent() and links.holds(tree)

  claim links.nodes.is_valid_for(links.places)
    and links.nodes.is_piece(tree)
    and links.measures(keys)
  claim tree.is_empty() == keys.is_empty() and links.nodes.size_of(tree) == keys.size
  claim if links.is_weighted() and keys.last() is some(last) {
    links.can_read(tree)
      and links.is_in_table(last)
      and 0 <= links.weight_of(last) <= links.total_weight <= max_total_weight
  }

  if keys.last() is some(last) { weight_is_bounded(links, last) }
}

proof fn stays_measured(was: Links, now: Links, keys: [Id]) {
  require now.keeps_listed_weights(was, keys)
  claim not was.measures(keys) or now.measures(keys)
}

proof fn stays_weighed(was: Links, now: Links, home: Home, keys: [Id]) {
  require now.keeps_listed_weights(was, keys)
  claim not was.weighs(home, keys) or now.weighs(home, keys)
}

// What's true of the weights stays true, if none has changed and the marks of trees haven't.
proof fn weights_are_kept(was: Links, now: Links, keys: [Id]) {
  require was.is_consistent()
    and now.keeps_all_but_marks_of(was, keys)
    and now.key_count() >= was.key_count()
  claim now.adds_up() and now.is_tabled() and now.is_weighted() == was.is_weighted()
  claim every id: Id { keys.has(id) or now.keeps_one_weight(was, id) }
  claim every id: Id { not was.is_in_table(id) or now.is_in_table(id) }
}

spec fn Links.keeps_measures(self, was: Links) -> Bool {
  every tree: Tree {
    if was.holds(tree) { @measures(was.nodes.keys(tree)) }
  }
}

// The trees that are being changed don't depend on the marks of keys that are in chains.
proof fn trees_stay_measured(was: Links, now: Links, keys: [Id]) {
  require was.is_consistent() and now.keeps_all_but_marks_of(was, keys)
  require every id in keys { was.seating.is_seated(id) }
  claim now.keeps_measures(was)

  prove every tree: Tree {
    if was.holds(tree) { now.measures(was.nodes.keys(tree)) }
  }
}

proof fn parts_are_measured(links: Links, keys: [Id], count: Int) {
  require links.measures(keys) and 0 <= count <= keys.size
  require not links.is_weighted() or not 0 < count < keys.size or links.is_in_table(keys[count - 1])
  claim links.measures(keys[..count]) and links.measures(keys[count..])
}

// Whether the links and the trees are as they were.
spec fn Links.changes_only_weights(self, was: Links) -> Bool {
  @nodes.changes_only_marks(was.nodes) and @adds_up() and @is_tabled() and identical(self, Links {
    ..was,
    nodes: @nodes,
    weights: @weights,
    carried: @carried,
    total_weight: @total_weight,
  })
}

// The weights may change in any way that leaves each chain's right.
proof fn stays_consistent(was: Links, now: Links) {
  require was.is_consistent() and now.changes_only_weights(was)
  require every id: Id {
    not was.seating.is_seated(id) or now.weighs(was.home(id), was.seating.chain(id))
  }

  claim now.is_consistent()

  prove every id: Id { now.stores(id) }
}

proof fn stays_held(was: Links, now: Links, tree: Tree) {
  require was.is_consistent() and was.holds(tree) and now.seating == was.seating
  require now.nodes.changes_only_marks(was.nodes)
  claim now.nodes.keys(tree) == was.nodes.keys(tree)
    and now.nodes.keys(tree.reversed()) == was.nodes.keys(tree).reversed()
  claim not now.measures(now.nodes.keys(tree)) or now.holds(tree)
  claim not now.measures(now.nodes.keys(tree.reversed())) or now.holds(tree.reversed())

  is_held_both_ways(was, tree)
}

// Anything may be done to the weights of one tree that's being changed.
proof fn one_tree_is_reweighed(was: Links, now: Links, tree: Tree) {
  spec keys = was.nodes.keys(tree)

  require was.is_consistent() and was.holds(tree) and now.changes_only_weights(was)
  require now.is_weighted() == was.is_weighted()
    and every id: Id { keys.has(id) or now.keeps_one_weight(was, id) }

  claim now.is_consistent() and now.keeps_trees(was, (tree, tree), (tree, tree))

  tree_is_held(was, tree)
  prove every id: Id {
    not was.seating.is_seated(id) or now.weighs(was.home(id), was.seating.chain(id))
  } by {
    if was.seating.is_seated(id) {
      model.knows_its_seat(was.seating, id)
      stays_weighed(was, now, was.home(id), was.seating.chain(id))
    }
  }

  stays_consistent(was, now)
  prove every other: Tree {
    if was.holds(other) and are_apart(other, tree) {
      now.holds(other) and now.nodes.keys(other) == was.nodes.keys(other)
    }
  } by {
    nodes.trees_share_no_key(was.nodes, was.places, other, tree)
    stays_measured(was, now, was.nodes.keys(other))
  }
}

proof fn weighing_starts(was: Links, now: Links) {
  require was.is_consistent()
    and not was.is_weighted()
    and identical(now, Links { ..was, nodes: now.nodes })
  require now.nodes.changes_only_marks(was.nodes) and now.is_weighted() and now.nodes.is_marked()
  require every id: Id { now.nodes.mark(id) == 0 }
  claim now.is_consistent()

  prove was.is_tabled() and was.adds_up()

  stays_consistent(was, now)
}

proof fn seated_weight_is_put(was: Links, now: Links, id: Id, weight: Int) {
  spec keys = was.seating.chain(id)

  require was.is_consistent()
    and was.is_weighted()
    and was.seating.is_seated(id)
    and now.has_put(was, id, weight)
  require was.home(id).root == empty or was.seating.position(id) == keys.size - 1

  claim now.is_consistent()

  model.knows_its_seat(was.seating, id)
  prove every other: Id {
    not was.seating.is_seated(other) or now.weighs(was.home(other), was.seating.chain(other))
  } by {
    if was.seating.is_seated(other) {
      model.chains_are_apart(was.seating, other, id)
      spots_agree(was, other, id)
      if not was.seating.are_together(other, id) {
        stays_weighed(was, now, was.home(other), was.seating.chain(other))
      } else if was.home(id).root != empty {
        prove was.measures(keys)
        prove now.measures(keys)
      }
    }
  }
}

proof fn last_weight_is_put(was: Links, now: Links, tree: Tree, weight: Int) {
  spec keys = was.nodes.keys(tree)

  require was.is_consistent()
    and was.is_weighted()
    and was.holds(tree)
    and places.are_distinct(keys)
  require keys.size > 0 and now.has_put(was, keys[keys.size - 1], weight)

  claim now.is_consistent() and now.holds(tree) and now.keeps_trees(was, (tree, tree), (tree, tree))

  tree_is_held(was, tree)
  tree_is_weighed(was, tree)
  one_tree_is_reweighed(was, now, tree)
}

// Converting a sequence's marks by a shift leaves their differences.
proof fn shift_is_measured(was: Links, now: Links, keys: [Id], shift: Frame) {
  require was.measures(keys)
    and identical(now, Links { ..was, nodes: now.nodes })
    and was.is_weighted()
  require not shift.is_negated
    and every id in keys { now.nodes.mark(id) == shift.convert(was.nodes.mark(id)) }
  claim now.measures(keys)
}

proof fn tree_is_shifted(was: Links, now: Links, tree: Tree, shift: Frame) {
  spec keys = was.nodes.keys(tree)

  require was.is_consistent() and was.holds(tree) and was.is_weighted() and not shift.is_negated
  require now.has_remarked(was, keys) and now.nodes.has_converted(was.nodes, keys, shift)

  claim now.is_consistent() and now.keeps_all_trees(was)

  weights_are_kept(was, now, keys)
  one_tree_is_reweighed(was, now, tree)
  prove every other: Tree {
    if was.holds(other) {
      now.holds(other) and now.nodes.keys(other) == was.nodes.keys(other)
    }
  } by {
    if not are_apart(other, tree) {
      tree_is_weighed(was, other)
      shift_is_measured(was, now, was.nodes.keys(other), shift)
    }
  }
}

proof fn tree_is_turned(was: Links, now: Links, tree: Tree) {
  spec keys = was.nodes.keys(tree)

  require was.is_consistent()
    and was.is_weighted()
    and was.holds(tree)
    and keys.size > 0
    and places.are_distinct(keys)
  require identical(now, Links {
    ..was,
    nodes: now.nodes,
    weights: now.weights,
    carried: now.carried,
  })

  require now.nodes.changes_only_marks(was.nodes) and now.is_weighted() and now.nodes.is_marked()
  require now.nodes.has_converted(was.nodes, keys, Frame { is_negated: true })
    and now.carried == turned(was.carried, keys)
  require every id: Id {
    now.weights.of(id) == was.weights.of(if id == keys[0] { keys[keys.size - 1] } else { id })
  }

  claim now.is_consistent() and now.keeps_trees(was, (tree, tree), (tree, tree))
  claim now.holds(tree.reversed()) and now.nodes.keys(tree.reversed()) == keys.reversed()
  claim now.has_turned(was, keys)

  tree_is_held(was, tree)
  tree_is_weighed(was, tree)
  turning_moves_weights(was.carried, keys)
  prove now.is_tabled()
  one_tree_is_reweighed(was, now, tree)
  back = keys.reversed()
  prove every at in 1..back.size { now.nodes.mark(back[at]) == now.mark_after(back[at - 1]) } by {
    from = keys.size - 1 - at
    marks_differ_by_weight(was, keys, from)
  }

  stays_held(was, now, tree)
}

// Whether the last key's weight has gone with it to its new id.
pub spec fn Links.has_renumbered_weights(self, was: Links, id: Id, last: Id) -> Bool {
  @total_weight == was.total_weight and every other: Id {
    @weight_of(other)
      == if other == last {
        0
      } else {
        was.weight_of(if other == id { last } else { other })
      }
  }
}

// The same, with all that stands for it.
spec fn Links.has_renumbered_marks(self, was: Links, id: Id, last: Id) -> Bool {
  opaque

  @has_renumbered_weights(was, id, last)
    and @adds_up()
    and @nodes.stays_marked(was.nodes)
    and (every other: Id {
      @weights.of(other)
        == if other == last {
          0
        } else {
          was.weights.of(if other == id { last } else { other })
        }
    })
    and every other: Id {
      @nodes.mark(other)
        == was.nodes.mark(if other == id and was.home(last).root != empty { last } else { other })
    }
}

proof fn stays_weighed_when_renumbered(was: Links, now: Links, id: Id, last: Id, source: Id) {
  spec keys = was.seating.chain(source)

  require was.is_consistent() and was.seating.is_seated(source) and was.seating.is_seated(last)
  require now.has_renumbered_marks(was, id, last) and not keys.has(id)

  claim now.weighs(was.home(source), renamed(keys, last, id))

  model.chains_are_apart(was.seating, source, last)
  spots_agree(was, source, last)
  prove was.stores(source) and was.weighs(was.home(source), keys)

  if was.home(source).root != empty { prove was.measures(keys) }
}
