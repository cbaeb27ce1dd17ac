// Lemmas that tie the walk up a tree to the order of its nodes.

part of forest

proof fn item_is_at_root(forest: Forest, id: Id, position: Int) {
  require forest.has(id) and 0 <= position < forest.items(id).size

  spec found = forest.position_at_root(id, position)
  spec sequence = forest.items(forest.root_of(id))
  claim 0 <= found < sequence.size and sequence[found] == forest.items(id)[position]

  decreases 256 - forest.nodes[id].height

  if forest.nodes[id].parent != empty {
    parent = forest.nodes[forest.nodes[id].parent]
    offset = if parent.right == id { forest.nodes[parent.left].size + 1 } else { 0 }
    item_is_at_root(forest, forest.nodes[id].parent, turned(parent, offset + position))
  }
}

proof fn item_knows_its_place(forest: Forest, id: Id, position: Int) {
  require forest.has(id) and 0 <= position < forest.items(id).size

  spec item = forest.items(id)[position]
  claim forest.has(item) and forest.root_of(item) == forest.root_of(id)
  claim forest.position_of(item) == forest.position_at_root(id, position)

  decreases forest.nodes[id].height

  node = forest.nodes[id]
  stored = turned(node, position)
  left_size = forest.nodes[node.left].size
  if stored < left_size { item_knows_its_place(forest, node.left, stored) }
  if stored > left_size {
    item_knows_its_place(forest, node.right, stored - left_size - 1)
  }
}

// Every node is in a sequence.
pub proof fn node_is_listed(forest: Forest, id: Id) {
  about forest.root_of(id)

  require forest.has(id)

  spec sequence = forest.items(forest.root_of(id))
  claim 0 <= forest.position_of(id) < sequence.size and sequence[forest.position_of(id)] == id

  item_is_at_root(forest, id, turned(forest.nodes[id], forest.nodes[forest.nodes[id].left].size))
}

// No node is in two sequences, or twice in one.
pub proof fn node_is_listed_once(forest: Forest, root: Id, position: Int) {
  about forest.items(root)[position]

  require forest.is_tree(root) and 0 <= position < forest.items(root).size

  spec item = forest.items(root)[position]
  claim forest.has(item) and forest.root_of(item) == root and forest.position_of(item) == position

  item_knows_its_place(forest, root, position)
}

// A tree is shallow: one of a million nodes is at most 39 levels high.
pub proof fn height_is_logarithmic(forest: Forest, id: Id) {
  require id < forest.id_limit()
  claim 1 << (forest.nodes[id].height / 2) <= forest.nodes[id].size + 1
  decreases forest.nodes[id].height

  if id != empty {
    height_is_logarithmic(forest, forest.nodes[id].left)
    height_is_logarithmic(forest, forest.nodes[id].right)
  }
}
