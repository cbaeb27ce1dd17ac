import sim

// Adds keys to the back of a chain, and drops as many from its front.
fn Links.turn_over(edit self, keys: Int) {
  for _ in 0..keys {
    last = @end(0, is_last: true) else panic("the chain is open")
    @add()
    expect @link(last, Id(@key_count() - 1), may_close: false)
    @cut(@end(0, is_last: false) else panic("the chain is open"), is_after: true)
    expect @remove_unlinked() is not none and @remove_unlinked() is none
  }
}

test "a steady turnover reuses rows and nodes" {
  length = each(3, rows.max_length, 1000)
  var links = Links.new()
  for _ in 0..length { links.add() }
  for id in 1..length { expect links.link(Id(id - 1), Id(id), may_close: false) }
  links.set_weight(0, each(0, 5))
  links.set_weight(0, 0)
  links.turn_over(3000)
  expect sim.bytes_allocated(() => links.turn_over(10_000)) == 0
}

// A loop in which each key carries its own id as its weight.
fn weighted_loop(length: Int) -> Links {
  var links = Links.new()
  for _ in 0..length { links.add() }
  for id in 0..length {
    expect links.link(Id(id), Id((id + 1) % length), may_close: true)
  }

  for id in 0..length { links.set_weight(Id(id), id) }
  links
}

test "a reversal turns the weights of a run around, and leaves those into and out of it" {
  length = each(1, 2, 7, rows.max_length + 1, 300)
  first = length * each(0..4) / 4
  count = max(length * each(0..=4) / 4, 1)
  var links = weighted_loop(length)
  links.reverse_run(Run { start: links.spot(Id(first)), length: count })
  expect links.total_weight == length * (length - 1) / 2
  for steps in 0..length {
    source = if steps == 0 { count - 1 } else if steps < count { steps - 1 } else { steps }
    expect links.weight(Id((first + steps) % length)) == (first + source) % length
  }
}
