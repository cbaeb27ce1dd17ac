// Adds nodes one at a time to the end of a new sequence, and returns its root.
fn Forest.add_sequence(edit self, size: Int) -> Id {
  var root = @add()
  for _ in 1..size {
    node = @add()
    root = @concatenate(root, node)
  }

  root
}

// Measures a tree without trusting the stored heights. Returns none if any node is out of balance.
fn Forest.balanced_height(self, root: Id) -> Int? {
  if root == empty { return 0 }
  left = try @balanced_height(@nodes[root].left)
  right = try @balanced_height(@nodes[root].right)
  if (left - right).abs() <= 1 { max(left, right) + 1 } else { none }
}

// Whether this is the root of a balanced tree that has just these nodes, in this order.
fn Forest.holds(self, root: Id, ids: [Id]) -> Bool {
  @size(root) == ids.size
    and @list(root) == ids
    and @balanced_height(root) is not none
    and every position, id in ids {
      @node_at(root, position) == id and @locate(id) == Place { root, position }
    }
}

fn first_ids(count: Int) -> List<Id> { List.filled_by(count, i => Id(i + 1)) }

test "sequences of any two sizes concatenate into a balanced tree" {
  for front_size in 1..=24 {
    for back_size in 1..=24 {
      var forest = Forest.new()
      front = forest.add_sequence(front_size)
      back = forest.add_sequence(back_size)
      root = forest.concatenate(front, back)
      expect forest.holds(root, first_ids(front_size + back_size))
    }
  }
}

test "a sequence splits at any position into two balanced trees" {
  for size in 1..=40 {
    for count in 0..=size {
      var forest = Forest.new()
      root = forest.add_sequence(size)
      (front, back) = forest.split(root, count)
      ids = first_ids(size)
      expect forest.holds(front, ids[..count]) and forest.holds(back, ids[count..])
    }
  }
}

type Move { cut: u8, is_reversed: Bool }

test "a sequence stays in order and in balance as its front moves to its back" (moves: List<Move>) {
  size = 100
  var forest = Forest.new(), ids = first_ids(size)
  var root = forest.add_sequence(size)
  for move in moves {
    count = 1 + Int(move.cut) % (size - 1)
    (front, back) = forest.split(root, count)
    if move.is_reversed {
      forest.reverse(front)
      ids[..count].reverse()
    }

    root = forest.concatenate(back, front)
    ids = ids[count..] + ids[..count]
    expect forest.holds(root, ids)
  }
}
