// Why the walk up from a key's place ends at its tree's root, with the key's position there.

part of nodes

// Where a walk has got to: the last node that it was at, that node's parent, and a coordinate
// there.
data Step { node: Tree, parent: Tree, coordinate: u32 }

// The rest of a walk. It's none if some parent isn't higher than its child.
spec fn Nodes.climb(self, node: Tree, parent: Tree, coordinate: u32) -> Step? {
  decreases if @views.get(parent.code) is some(view) { 256 - Int(view.height) } else { 0 }

  view = @views.get(parent.code) else return Step { node, parent, coordinate }
  if @views.get(view.parent.code) is some(above) and above.height <= view.height { return none }
  @climb(parent, view.parent, coordinate +% view.shift)
}

internal spec fn Nodes.walk_from(self, place: Place) -> Location? {
  leaf = Tree { code: place.leaf() }
  Step { node, parent, coordinate } = try @climb(leaf, leaf, place.coordinate())
  Location {
    root: node.within(parent),
    leaf: leaf.within(parent),
    position: parent.forward(coordinate),
    is_loop: parent.code >= loop_parent.code,
  }
}

spec fn Nodes.leaf_position(self, place: Place) -> Int {
  place.coordinate() -% @start_of(Tree { code: place.leaf() })
}

// The key that many steps from a place in its leaf's forward view, if the leaf goes that far.
internal spec fn Nodes.leaf_key(self, place: Place, steps: Int) -> Id? {
  @keys(Tree { code: place.leaf() }).get(@leaf_position(place) + steps)
}

internal spec fn Nodes.has_place(self, place: Place) -> Bool {
  leaf = Tree { code: place.leaf() }
  not place.is_in_row()
    and @is_live(leaf)
    and not leaf.is_backward()
    and @height_of(leaf) == 0
    and @leaf_position(place) < @keys(leaf).size
}

internal spec fn Nodes.has_key(self, places: [Place], id: Id) -> Bool {
  id < places.size and @has_place(places[id]) and @leaf_key(places[id], 0) == id
}

// Whether the walk from a place passes this position in this view, which has all of its leaf's
// keys.
spec fn Nodes.leads_to(self, place: Place, tree: Tree, position: Int) -> Bool {
  leaf = Tree { code: place.leaf() }
  start = position - @leaf_position(place)
  @climb(leaf, leaf, place.coordinate()) == @climb(tree, tree, @coordinate(tree, position))
    and 0 <= start
    and start + @keys(leaf).size <= @keys(tree).size
    and @keys(tree)[start..start + @keys(leaf).size] == @keys(leaf)
}

proof fn walk_goes_up<width>(
  nodes: Nodes<width>,
  place: Place,
  tree: Tree,
  index: Int,
  inside: Int,
) {
  spec child = nodes.kid(tree, index)

  require nodes.is_wired() and nodes.is_live(tree) and nodes.has_place(place)
  require nodes.holds_child(tree, index) and nodes.leads_to(place, child, inside)

  claim nodes.leads_to(place, tree, nodes.offset(tree, index) + inside)

  coordinate = nodes.coordinate(tree, nodes.offset(tree, index) + inside)
  prove nodes.climb(child, child, nodes.coordinate(child, inside))
    == nodes.climb(child, tree, coordinate)
}

proof fn some_child_covers<width>(nodes: Nodes<width>, tree: Tree, position: Int, last: Int) {
  require nodes.is_wired() and nodes.is_live(tree) and nodes.height_of(tree) > 0
  require 0 <= last < nodes.kid_count(tree) and 0 <= position < nodes.end_offset(tree, last)
  claim any index in 0..nodes.kid_count(tree) { nodes.covers(tree, index, position) }
  decreases last

  prove nodes.is_sound(tree) and nodes.holds_child(tree, last)

  if nodes.offset(tree, last) > position { some_child_covers(nodes, tree, position, last - 1) }
}

// Whether the walk from the key at this position passes it in one view or the other.
spec fn Nodes.is_passed(self, places: [Place], tree: Tree, position: Int) -> Bool {
  keys = @keys(tree)
  keys.get(position) is some(id)
    and @has_key(places, id)
    and (@leads_to(places[id], tree, position)
      or @leads_to(places[id], tree.reversed(), keys.size - 1 - position))
}

proof fn walk_passes<width>(nodes: Nodes<width>, places: [Place], tree: Tree, position: Int) {
  spec keys = nodes.keys(tree)

  require nodes.is_valid_for(places) and nodes.is_live(tree) and 0 <= position < keys.size

  claim nodes.is_passed(places, tree, position)

  decreases nodes.height_of(tree)

  if nodes.height_of(tree) == 0 {
    leaf_is_placed(nodes, tree, places)
    place = places[keys[position]]
    if tree.is_backward() { prove Tree { code: place.leaf() } == tree.reversed() }
  } else {
    last = nodes.kid_count(tree) - 1
    some_child_covers(nodes, tree, position, last)
    prove every index in 0..last + 1 {
      if nodes.covers(tree, index, position) { nodes.is_passed(places, tree, position) }
    } by {
      (child, inside) = (nodes.kid(tree, index), position - nodes.offset(tree, index))
      prove nodes.holds_child(tree, index)
      prove nodes.keys(child)[inside] == keys[position]
      walk_passes(nodes, places, child, inside)
      place = places[keys[position]]
      if nodes.leads_to(place, child, inside) {
        // The walk goes on to the parent's view that runs the same way.
        walk_goes_up(nodes, place, tree, index, inside)
      } else {
        child_mirrors(nodes, tree, last - index)
        walk_goes_up(
          nodes,
          place,
          tree.reversed(),
          last - index,
          nodes.keys(child).size - 1 - inside,
        )
      }
    }
  }
}

// A tree has no key that's in a row.
internal proof fn keys_are_placed<width>(nodes: Nodes<width>, places: [Place], tree: Tree) {
  require nodes.is_valid_for(places) and nodes.is_root(tree)
  claim every id in nodes.keys(tree) { id < places.size and not places[id].is_in_row() }

  prove every at, id in nodes.keys(tree) { nodes.has_key(places, id) } by {
    walk_passes(nodes, places, tree, at)
  }
}

// Whether the walk from a place finds this position in this chain, and knows which way its leaf
// runs.
internal spec fn Nodes.is_at(self, place: Place, root: Tree, position: Int, is_loop: Bool) -> Bool {
  @walk_from(place) is some(found)
    and found.root == root
    and found.position == position
    and found.is_loop == is_loop
    and every steps: Int {
      if @leaf_key(place, steps) is some(id) {
        @keys(root).get(if found.leaf.is_backward() { position - steps } else { position + steps })
          == id
      }
    }
}

internal proof fn key_is_found<width>(
  nodes: Nodes<width>,
  places: [Place],
  root: Tree,
  position: Int,
  is_loop: Bool,
) {
  spec keys = nodes.keys(root)

  require nodes.is_valid_for(places) and nodes.is_chain(root, is_loop) and 0 <= position < keys.size

  claim nodes.has_key(places, keys[position])
  claim nodes.is_at(places[keys[position]], root, position, is_loop)

  walk_passes(nodes, places, root, position)
  place = places[keys[position]]
  parent = if is_loop { loop_parent } else { open_parent }
  if nodes.leads_to(place, root, position) {
    prove nodes.climb(root, root, nodes.coordinate(root, position))
      == Step { node: root, parent, coordinate: u32(position) }
  } else {
    other = root.reversed()
    prove nodes.climb(other, other, nodes.coordinate(other, keys.size - 1 - position)) == Step {
      node: other,
      parent: parent.reversed(),
      coordinate: u32.max_value() - u32(position),
    }
  }
}
