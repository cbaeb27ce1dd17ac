// Lemmas that tie following links to positions in a sequence.

part of links

pub proof fn is_one_to_one(links: Links, a: Id, b: Id) {
  claim (links.successor(a) == b) == (links.predecessor(b) == a)
}

proof fn wraps_by_one(position: Int, size: Int) {
  require size > 0
  claim (position + 1).floor_mod(size)
    == if position.floor_mod(size) + 1 < size { position.floor_mod(size) + 1 } else { 0 }
}

// Following links is counting positions.
proof fn follows_by_position(links: Links, id: Id, steps: Int) {
  about links.follow(id, steps)

  require links.has(id)

  spec items = links.forest.items(links.forest.root_of(id))
  spec target = links.forest.position_of(id) + steps
  claim links.follow(id, steps)
    == if links.is_on_loop(id) {
      some(items[target.floor_mod(items.size)])
    } else if 0 <= target < items.size {
      some(items[target])
    } else {
      none
    }

  decreases if steps < 0 { -steps } else { steps }

  if steps > 0 {
    follows_by_position(links, id, steps - 1)
    wraps_by_one(target - 1, items.size)
  }

  if steps < 0 { follows_by_position(links, id, steps + 1) }
}

// Nodes are in one sequence exactly when links lead from one to the other.
pub proof fn connected_by_links(links: Links, a: Id, b: Id) {
  require links.has(a)
  claim links.are_connected(a, b) == any steps: Int { links.follow(a, steps) == b }

  if links.are_connected(a, b) {
    prove links.follow(a, links.forest.position_of(b) - links.forest.position_of(a)) == b
  }
}

// A sequence is marked as closed exactly when its links close.
pub proof fn closed_by_links(links: Links, id: Id) {
  require links.has(id)
  claim links.is_on_loop(id) == any steps: Int { steps > 0 and links.follow(id, steps) == id }

  if links.is_on_loop(id) {
    prove links.follow(id, links.forest.items(links.forest.root_of(id)).size) == id
  }
}
