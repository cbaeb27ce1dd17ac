import sim

// Adds keys to the back of a chain, and drops as many from its front.
fn Links.turn_over(edit self, keys: Int) {
  for _ in 0..keys {
    last = @end(0, is_last: true) else panic("the chain is open")
    @add()
    expect @link(last, Id(@key_count() - 1), may_close: false)
    @cut(@end(0, is_last: false) else panic("the chain is open"), is_after: true)
    expect @remove_unlinked() is not none and @remove_unlinked() is none
  }
}

test "a steady turnover reuses rows and nodes" {
  length = each(3, rows.max_length, 1000)
  var links = Links.new()
  for _ in 0..length { links.add() }
  for id in 1..length { expect links.link(Id(id - 1), Id(id), may_close: false) }
  links.turn_over(3000)
  expect sim.bytes_allocated(() => links.turn_over(10_000)) == 0
}
