// Compares the package with its plain version, on chains of up to thousands of keys.

import chains { Chains, Loops }
import random { Rng }
import ./helpers { refusal_text }
import ./plain/chains as plain

// The same links in both versions. The keys are texts, so that a key can't be mistaken for its
// node's number.
type Versions { fast: Chains<Text>, slow: plain.Chains<Text>, count: Int, rng: Rng }

fn Versions.new(loops: Loops, count: Int, seed: u32) -> Versions {
  slow = plain.Chains<Text>.new(if loops is :track { :track } else { :refuse })
  Versions { fast: Chains.new(loops), slow, count, rng: random.new(seed) }
}

fn Versions.any_key(edit self) -> Text { "k{@rng.below(@count)}" }

// Steps of every order of magnitude are about as likely.
fn Versions.any_steps(edit self) -> Int {
  limit = 1 << @rng.below(@count.bit_width() + 1)
  @rng.between(-limit, limit)
}

// Mostly a key in the same chain, which is often one of its ends.
fn Versions.key_near(edit self, key: Text) -> Text {
  if @rng.below(8) == 0 { return @any_key() }
  steps = @any_steps()
  @slow.jump(key, steps) else (if steps < 0 { @slow.first(key) } else { @slow.last(key) }) else key
}

fn Versions.link(edit self, from: Text, to: Text) {
  expect refusal_text(() => @fast.link(from, to)) == refusal_text(() => @slow.link(from, to))
}

fn Versions.link_shuffled(edit self) {
  var order = List.filled_by(@count - 1, index => index)
  @rng.shuffle(edit order)
  for index in order { @link("k{index}", "k{index + 1}") }
}

// Makes one change to both, and compares their answers about the keys that it was given.
fn Versions.change(edit self) {
  a = @any_key()
  b = @key_near(a)
  c = @key_near(b)
  match @rng.below(13) {
    0 => @link(a, b)
    1..=4 => @link(@slow.last(a) else a, @slow.first(b) else b)
    5 => expect @fast.cut_after(b) == @slow.cut_after(b)
    6 => expect @fast.cut_before(b) == @slow.cut_before(b)
    7 => {
      @fast.reverse(a)
      @slow.reverse(a)
    }
    8 => expect refusal_text(() => @fast.reverse_run(a, b))
      == refusal_text(() => @slow.reverse_run(a, b))
    9 => {
      @fast.remove(b)
      @slow.remove(b)
    }
    10 => expect refusal_text(() => @fast.splice_out(a, b))
      == refusal_text(() => @slow.splice_out(a, b))
    11 => {
      expect refusal_text(() => @fast.splice_after(c, a, b))
        == refusal_text(() => @slow.splice_after(c, a, b))
    }
    else => {
      expect refusal_text(() => @fast.splice_before(c, a, b))
        == refusal_text(() => @slow.splice_before(c, a, b))
    }
  }

  for key in [a, b, c] { @ask_about(key) }
}

fn Versions.ask_about(edit self, key: Text) {
  other = @key_near(key)
  steps = @any_steps()
  expect @fast.size == @slow.size
  expect @fast.next(key) == @slow.next(key) and @fast.previous(key) == @slow.previous(key)
  expect @fast.first(key) == @slow.first(key) and @fast.last(key) == @slow.last(key)
  expect @fast.position(key) == @slow.position(key) and @fast.length(key) == @slow.length(key)
  expect @fast.is_loop(key) == @slow.is_loop(key)
  expect @fast.jump(key, steps) == @slow.jump(key, steps)
  expect @fast.distance(key, other) == @slow.distance(key, other)
  expect @fast.in_same_chain(key, other) == @slow.in_same_chain(key, other)
  expect @fast.comes_before(key, other) == @slow.comes_before(key, other)
}

fn Versions.compare_lists(edit self) {
  key = @any_key()
  expect @fast.chain(key).keys == @slow.chain(key).keys
  expect @fast.successors() == @slow.successors()
  expect @fast.all().size == @slow.all().size
}

fn compare(loops: Loops, count: Int, changes: Int, seed: u32) {
  var versions = Versions.new(loops, count, seed)
  versions.link_shuffled()
  for _ in 0..4 {
    versions.compare_lists()
    for _ in 0..changes / 4 { versions.change() }
  }

  versions.compare_lists()
}

test "chains of dozens of keys agree with the plain version" (loops: Loops, size: u8, seed: u32) {
  compare(loops, count: 10 + Int(size), changes: 300, seed)
}

test "chains of thousands of keys agree with the plain version" {
  set_time_limit(120s)
  compare(each(Loops.all), count: each(1000, 12_000), changes: 3000, seed: 1)
}
