// A set of a graph's nodes, at one bit each. Unlike a BitSet, it can be the key of a Set.

import ./graphs { NodeId }

pub type NodeSet { words: List<u64> }

pub fn NodeSet.new(node_count: Size) -> NodeSet {
  NodeSet { words: List.filled(node_count.ceil_div(64), 0) }
}

pub fn NodeSet.has(self, node: NodeId) -> Bool { @words[node / 64] & bit(node) != 0 }

pub fn NodeSet.add(edit self, node: NodeId) { @words[node / 64] |= bit(node) }

pub fn NodeSet.remove(edit self, node: NodeId) { @words[node / 64] &= ~bit(node) }

pub fn NodeSet.word_count(self) -> Size { @words.size }

fn bit(node: NodeId) -> u64 { u64(1) << (node % 64) }
