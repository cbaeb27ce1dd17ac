// Facts about links, for callers' proofs.

part of chains

// No key has two predecessors or two successors, and the two directions agree.
pub proof fn is_one_to_one<K: Key + Copy + Owned>(chains: Chains<K>, a: K, b: K) {
  about chains.successor(a), chains.predecessor(b)
  tested claim (chains.successor(a) == b) == (chains.predecessor(b) == a)
}

// Where loops are refused, following links never leads back to the start.
pub proof fn refused_loops_never_form<K: Key + Copy + Owned>(chains: Chains<K>, key: K) {
  require chains.loops is :refuse
  tested claim not chains.is_on_loop(key)
}
