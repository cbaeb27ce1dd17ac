type Sample { nodes: Nodes<16>, places: List<Place> }

fn Sample.new() -> Sample {
  Sample { nodes: Nodes.new(), places: List.filled(100, Place.in_leaf(0, 0)) }
}

fn Sample.leaf(edit self, ids: [Id], is_backward: Bool) -> Tree {
  stored = if is_backward { ids.reversed() } else { ids.list() }
  @nodes.add_leaf(stored, edit @places).reversed_if(is_backward)
}

// A branch over leaves of two keys each.
fn Sample.branch(edit self, ids: [Id], is_backward: Bool) -> Tree {
  branch = @nodes.add(height: 1).reversed_if(is_backward)
  for pair in ids.chunks(2) {
    leaf = @leaf(pair, is_backward: pair[0] % 4 == 0)
    @nodes.push(branch, leaf)
  }

  branch
}

fn Sample.expect_chain(edit self, tree: Tree, ids: [Id]) {
  @nodes.make_root(tree, is_loop: ids.size % 4 == 0)
  var listed = List<Id>()
  @nodes.list(tree, edit listed)
  expect listed == ids
  for position, id in ids {
    found = @nodes.locate(@places[id])
    expect found.root == tree and found.position == position and found.size == ids.size
    expect found.is_loop == (ids.size % 4 == 0)
    expect @nodes.id_at(tree, position) == id
  }
}

test "keys pour between leaves that face either way" {
  var sample = Sample.new()
  from = sample.leaf([0, 1, 2, 3, 4], each(false, true))
  to = sample.leaf([5, 6], each(false, true))
  sample.nodes.pour(from, to, height: 0, count: 3, edit sample.places)
  sample.expect_chain(from, [0, 1])
  sample.expect_chain(to, [5, 6, 4, 3, 2])
}

test "children pour between branches that face either way" {
  var sample = Sample.new()
  from = sample.branch([0, 1, 2, 3, 4, 5], each(false, true))
  to = sample.branch([6, 7, 8, 9], each(false, true))
  expect [0, 1, 2, 3, 4, 5].map(keys => sample.nodes.children_within(from, keys))
    == [0, 0, 1, 1, 2, 2]
  sample.nodes.pour(from, to, height: 1, count: 2, edit sample.places)
  sample.expect_chain(from, [0, 1])
  sample.expect_chain(to, [6, 7, 8, 9, 5, 4, 3, 2])
}

test "a branch's ring goes round and round as children move from its back to its front" {
  var sample = Sample.new(), ids = List.filled_by(14, i => Id(i))
  branch = sample.branch(ids, each(false, true))
  for _ in 0..300 {
    child = sample.nodes.pop(branch)
    sample.nodes.push(branch.reversed(), child.reversed())
    ids.rotate_right(2)
    sample.expect_chain(branch, ids)
  }
}
