// Helpers that the tests in this folder share.

import chains { Chains, Loops }

// The limit on all the weights together. It's written out, so that a slip in the package's own
// constant can't change the tests along with the code.
pub const limit = 1_000_000_000_000_000_000

// Builds chains from words such as "A 5 B C". There the link from A to B weighs 5, and the one from
// B to C is made without a weight. A comma starts another chain. Loops are tracked unless the test
// says otherwise, so that any of them can be spelled.
pub fn spelled(spelling: Str, loops: Loops = :track) -> Chains<Text> {
  var chains = Chains<Text>.new(loops)
  for chain in spelling.split(',') {
    words = chain.words().list()
    for at in 1..words.size {
      if words[at].to_int() is some(weight) {
        chains.link_weighted(words[at - 1], words[at + 1], weight)
      } else if words[at - 1].to_int() is none {
        chains.link(words[at - 1], words[at])
      }
    }
  }

  chains
}

// Spells a chain by following its links from this key. A loop ends with that key again.
pub fn spelling(chains: Chains<Text>, start: Text) -> Text {
  var text = copy start, at = copy start
  while chains.next(at) is some(next) {
    weight = chains.weight(at) else panic("every link has a weight")
    text.add(" {weight} {next}")
    if next == start { break }
    at = next
  }

  text
}

// The same, but leaves out the weights that are 0.
pub fn short_spelling(chains: Chains<Text>, start: Text) -> Text {
  spelling(chains, start).replace(" 0 ", " ")
}

// What a call fails with, or none if it succeeds.
pub fn refusal<E: Owned>(call: fn() fails E) -> E? {
  call() catch problem { return problem }
  none
}

pub fn refusal_text<E: Owned + Shown>(call: fn() fails E) -> Text? {
  refusal(call).map(problem => "{problem}")
}
