import random

type Sample { nodes: Nodes<8>, places: List<Place> }

fn Sample.new(keys: Int = 20) -> Sample {
  Sample { nodes: Nodes.new(), places: List.filled(keys, Place.in_leaf(0, 0)) }
}

fn Sample.leaf(edit self, ids: [Id], is_backward: Bool) -> Tree {
  stored = if is_backward { ids.reversed() } else { ids.list() }
  @nodes.add_leaf(stored, edit @places).reversed_if(is_backward)
}

// A branch over leaves of two keys each.
fn Sample.branch(edit self, ids: [Id], is_backward: Bool) -> Tree {
  branch = @nodes.add(height: 1).reversed_if(is_backward)
  for pair in ids.chunks(2) {
    leaf = @leaf(pair, is_backward: pair[0] % 4 == 0)
    @nodes.push(branch, leaf)
  }

  branch
}

fn Sample.expect_chain(edit self, tree: Tree, ids: [Id]) {
  @nodes.make_root(tree, is_loop: ids.size % 4 == 0)
  var listed = List<Id>()
  @nodes.list(tree, edit listed)
  expect listed == ids
  for position, id in ids {
    found = @nodes.locate(@places[id])
    expect found.root == tree and found.position == position and @nodes.size(tree) == ids.size
    expect found.is_loop == (ids.size % 4 == 0)
    expect @nodes.id_at(tree, position) == id
  }
}

test "keys pour between leaves that face either way" {
  var sample = Sample.new()
  from = sample.leaf([0, 1, 2, 3, 4], each(false, true))
  to = sample.leaf([5, 6], each(false, true))
  sample.nodes.pour(from, to, height: 0, count: 3, edit sample.places)
  sample.expect_chain(from, [0, 1])
  sample.expect_chain(to, [5, 6, 4, 3, 2])
}

test "children pour between branches that face either way" {
  var sample = Sample.new()
  from = sample.branch([0, 1, 2, 3, 4, 5], each(false, true))
  to = sample.branch([6, 7, 8, 9], each(false, true))
  expect [0, 1, 2, 3, 4, 5].map(keys => sample.nodes.children_within(from, keys))
    == [0, 0, 1, 1, 2, 2]
  sample.nodes.pour(from, to, height: 1, count: 2, edit sample.places)
  sample.expect_chain(from, [0, 1])
  sample.expect_chain(to, [6, 7, 8, 9, 5, 4, 3, 2])
}

test "a branch's ring goes round and round as children move from its back to its front" {
  var sample = Sample.new(), ids = List.filled_by(14, i => Id(i))
  branch = sample.branch(ids, each(false, true))
  for _ in 0..300 {
    child = sample.nodes.pop(branch)
    sample.nodes.push(branch.reversed(), child.reversed())
    ids.rotate_right(2)
    sample.expect_chain(branch, ids)
  }
}

// Checks the rules of balance below a node, and returns how many nodes it has.
fn Sample.expect_balanced(self, tree: Tree, height: Int, is_first: Bool, is_last: Bool) -> Int {
  count = @nodes.count(tree, height)
  expect @nodes.height(tree) == height
  expect (if is_first or is_last { 1 } else { 2 }) <= count <= 8
  if height == 0 { return 1 }

  first = @nodes.slot_end(tree) -% u32(count)
  children = List.filled_by(count, at => @nodes.child(tree, first +% u32(at)))
  expect @nodes.size(tree) == children.sum(child => @nodes.size(child))
  if is_first and is_last {
    expect count >= 2
    expect count > 2 or children.sum(child => @nodes.count(child, height - 1)) > 8
  }

  var nodes = 1
  for at, child in children {
    nodes += @expect_balanced(child, height - 1, is_first and at == 0, is_last and at == count - 1)
  }

  nodes
}

// These are all of the trees that there are, so every other node has to be free for reuse.
fn Sample.expect_forest(edit self, trees: [(Tree, List<Id>)]) {
  // `empty` is a node too, once there are any others.
  var nodes = Int(not @nodes.rings.is_empty())
  for (tree, ids) in trees {
    expect tree.is_empty() == ids.is_empty()
    if tree.is_empty() { continue }
    nodes += @expect_balanced(tree, @nodes.height(tree), is_first: true, is_last: true)
    @expect_chain(tree, ids)
  }

  expect nodes + @nodes.unused.size == @nodes.rings.size
}

// Adds keys one at a time to the end of a new tree.
fn Sample.appended(edit self, ids: [Id]) -> Tree {
  var tree = empty
  for id in ids {
    leaf = @leaf([id], is_backward: id % 3 == 0)
    tree = @nodes.join(tree, leaf, edit @places)
  }

  tree
}

fn first_ids(count: Int) -> List<Id> { List.filled_by(count, i => Id(i)) }

test "trees of any two heights join into a balanced tree" {
  front_size = each(0, 1, 3, 8, 9, 16, 17, 40, 100, 113, 800)
  back_size = each(0, 1, 3, 8, 9, 16, 17, 40, 100, 113, 800)
  ids = first_ids(front_size + back_size)
  var sample = Sample.new(ids.size)
  front = sample.appended(ids[..front_size])
  back = sample.appended(ids[front_size..].reversed()).reversed()
  tree = sample.nodes.join(front, back, edit sample.places)
  sample.expect_forest([(tree, ids)])
}

test "a tree splits at any position into two balanced trees, which join again" {
  ids = first_ids(each(8, 16, 40, 200))
  var whole = Sample.new(ids.size)
  tree = whole.appended(ids)
  for count in 0..=ids.size {
    var sample = copy whole
    (front, back) = sample.nodes.split(tree, count, edit sample.places)
    sample.expect_forest([(front, ids[..count]), (back, ids[count..])])
    swapped = sample.nodes.join(back, front, edit sample.places)
    sample.expect_forest([(swapped, ids[count..] + ids[..count])])
  }
}

// Cuts of every order of magnitude leave slivers at every level.
test "a tree stays in order and in balance as runs are moved and reversed" (seed: u32) {
  var rng = random.new(seed), ids = first_ids(rng.between(300, 1500))
  var sample = Sample.new(ids.size), tree = sample.appended(ids)
  for round in 1..=300 {
    start = rng.below(ids.size)
    end = min(start + rng.below(1 << rng.below(11)), ids.size)
    (rest, back) = sample.nodes.split(tree, end, edit sample.places)
    (front, run) = sample.nodes.split(rest, start, edit sample.places)
    is_reversed = rng.chance(0.5)
    if is_reversed { ids[start..end].reverse() }
    if rng.chance(0.5) {
      tree = sample.nodes.join(front, back, edit sample.places)
      tree = sample.nodes.join(tree, run.reversed_if(is_reversed), edit sample.places)
      ids[start..].rotate_left(end - start)
    } else {
      tree = sample.nodes.join(run.reversed_if(is_reversed), back, edit sample.places)
      tree = sample.nodes.join(front, tree, edit sample.places)
    }

    _ = sample.expect_balanced(tree, sample.nodes.height(tree), is_first: true, is_last: true)
    if round % 50 == 0 { sample.expect_forest([(tree, ids)]) }
  }
}

fn Sample.expect_marks(self, tree: Tree, marks: [Int]) {
  for position in 0..@nodes.size(tree) {
    expect @nodes.mark_at(tree, position) == marks[@nodes.id_at(tree, position)]
  }
}

// Converts a tree's marks in both the nodes and a plain list.
fn Sample.convert_marks(edit self, tree: Tree, edit marks: [Int], change: Frame) {
  if tree.is_empty() { return }
  @nodes.convert_marks(tree, change, proof_only(@places))
  var ids = List<Id>()
  @nodes.list(tree, edit ids)
  for id in ids { marks[id] = change.convert(marks[id]) }
}

test "keys keep their marks as trees are split and joined" (seed: u32, origin: Int) {
  var rng = random.new(seed), marks = List.filled_by(rng.between(1, 600), id => origin +% id * id)
  var sample = Sample.new(marks.size), tree = empty
  sample.nodes.start_marks()
  for id in first_ids(marks.size) {
    leaf = sample.leaf([id], is_backward: id % 3 == 0)
    sample.nodes.set_mark(leaf, id, marks[id], proof_only(sample.places))
    tree = sample.nodes.join(tree, leaf, edit sample.places)
  }

  for round in 0..40 {
    (front, back) = sample.nodes.split(tree, rng.below(marks.size), edit sample.places)
    change = Frame { origin: origin *% round, is_negated: rng.chance(0.5) }
    sample.convert_marks(front, edit marks, change)
    tree = sample.nodes.join(back.reversed_if(rng.chance(0.5)), front, edit sample.places)
    sample.expect_marks(tree, marks)
  }
}
