// Reading and changing the marks of a tree's keys. Splitting and joining trees changes no mark.

part of nodes

internal fn Nodes.has_marks(self) -> Bool { @marks.are_used }

// Starts keeping marks, which are all 0 at first.
internal fn Nodes.start_marks(edit self) { @marks.start() }

// The mark of the key at a position in a tree.
internal fn Nodes.mark_at(self, tree: Tree, position: Int) -> Int {
  var at = tree, coordinate = @start(tree) +% u32(position), frame = @marks.frame(tree.node())
  for _depth in 0..@height(tree) {
    at = @child(at, @slot_at(at, coordinate -% @start(at)))
    coordinate -%= @views[at.code].shift
    frame = frame.after(@marks.frame(at.node()))
  }

  frame.convert(@marks.in_leaf(@id(at, coordinate)))
}

// Sets the mark of a key, in a tree that's a single leaf.
internal fn Nodes.set_mark(edit self, leaf: Tree, id: Id, mark: Int) {
  @marks.store(id, @marks.frame(leaf.node()).inverse().convert(mark))
}

// Converts every mark in a tree.
internal fn Nodes.convert_marks(edit self, tree: Tree, change: Frame) {
  @marks.reframe(tree.node(), change)
}

// Keeps the marks of the last keys of `from`, which are moving to `to`.
fn Nodes.carry_keys(edit self, from: Tree, to: Tree, count: Int) {
  crossing = @marks.crossing(from.node(), to.node())
  for done in 0..count {
    id = @id(from.reversed(), @start(from.reversed()) +% u32(done))
    @marks.store(id, crossing.convert(@marks.in_leaf(id)))
  }
}

// The same, for its last children.
fn Nodes.carry_children(edit self, from: Tree, to: Tree, count: Int) {
  crossing = @marks.crossing(from.node(), to.node())
  for done in 0..count {
    @marks.reframe(@child(from.reversed(), u32(done) -% @slot_end(from)).node(), crossing)
  }
}
