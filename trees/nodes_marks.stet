// Reading and changing the marks of a tree's keys. Splitting and joining trees changes no mark.

part of nodes

internal fn Nodes.has_marks(self) -> Bool { @marks.are_used }

// Starts keeping marks, which are all 0 at first.
internal fn Nodes.start_marks(edit self) {
  spec was = old self
  proved require @is_wired()
  claim never panics
  claim @changes_only_marks(was)
    and @has_marks()
    and @is_marked()
    and every id: Id { @mark(id) == 0 }

  @marks.start()
  @true_marks = proof_only([])
  @true_frames = proof_only([])
  proof only_marks_change(was, self)
}

// The mark of the key at a position in a tree.
internal fn Nodes.mark_at(self, tree: Tree, position: Int) -> Int {
  proved require @is_wired() and @is_root(tree) and 0 <= position < @keys(tree).size
  proved require @has_marks() and @is_marked()
  claim never panics
  claim result == @mark(@keys(tree)[position])

  (id, frame) = @descend(tree, position, tracks_frame: true)
  frame.convert(@marks.in_leaf(id))
}

// Sets the mark of a key, in a tree that's a single leaf.
internal fn Nodes.set_mark(
  edit self,
  leaf: Tree,
  id: Id,
  mark: Int,
  places: ProofOnly<List<Place>>,
) {
  spec was = old self
  proved require @is_valid_for(places) and @has_marks() and @is_marked()
  proved require @is_root(leaf) and @height_of(leaf) == 0 and @keys(leaf).has(id)
  claim never panics
  claim @changes_only_marks(was) and @has_marks() and @is_marked()
  claim every other: Id {
    @mark(other) == if other == id { mark } else { was.mark(other) }
  }

  @marks.store(id, @marks.frame(leaf.node()).inverse().convert(mark))
  @true_marks = proof_only(@with_mark(id, mark))
  proof only_marks_change(was, self)
  proof marks.inverse_cancels(was.frame(leaf), Frame {}, mark)
  proof leaves_stay_marked(was, self, leaf, leaf, places)
}

// Converts every mark in a tree.
internal fn Nodes.convert_marks(
  edit self,
  tree: Tree,
  change: Frame,
  places: ProofOnly<List<Place>>,
) {
  spec was = old self
  proved require @is_valid_for(places) and @has_marks() and @is_marked() and @is_tree(tree)
  claim never panics
  claim @changes_only_marks(was) and @has_marks() and @is_marked()
  claim @has_converted(was, was.keys(tree), change)

  @marks.reframe(tree.node(), change)
  @true_marks = proof_only(was.converted_marks(was.keys(tree), change))
  @true_frames = proof_only(was.converted_frames(tree, change))
  proof only_marks_change(was, self)
  proof marks_are_converted(was, self, tree, change, places)
}

// Converts the stored marks of a leaf's first keys, which are moving to another leaf.
fn Nodes.reframe_keys(edit self, leaf: Tree, count: Int, change: Frame) {
  spec was = old self
  spec keys = was.keys(leaf)[..count]
  proved require @is_wired() and @is_live(leaf) and @height_of(leaf) == 0
  proved require 0 <= count <= @keys(leaf).size and are_distinct(@keys(leaf))
  claim never panics
  claim identical(self, Nodes { ..was, marks: @marks }) and @has_reframed_keys(was, keys, change)

  proof is_in_range(self, leaf)
  for done in 0..count {
    id = @id(leaf, @start(leaf) +% u32(done))
    prove id == was.key_at(leaf, done) and id == keys[done] and not keys[..done].has(id)
    @marks.store(id, change.convert(@marks.in_leaf(id)))
  }
}

// Converts the frames of some children, which have moved to this branch.
fn Nodes.reframe_children(edit self, tree: Tree, low: Int, high: Int, change: Frame) {
  spec was = old self
  proved require tree.reversed().code < @views.size and tree.node() < @rings.size
  proved require 0 <= low <= high <= width
  proved require every later in low..high {
    every earlier in low..later { not @kid(tree, earlier).shares_node(@kid(tree, later)) }
  }

  claim never panics
  claim identical(self, Nodes { ..was, marks: @marks })
  claim @has_reframed_kids(was, tree, low, high, change)

  for index in low..high {
    child = @child(tree, u32(index) -% @slot_end(tree.reversed()))
    prove child == was.kid(tree, index)
    @marks.reframe(child.node(), change)
  }
}
