// A set of a graph's nodes, at one bit each. Unlike a BitSet, it can be the key of a Set.

import ./graphs { NodeId }

pub type NodeSet { words: List<u64> }

pub fn NodeSet.new(node_count: Size) -> NodeSet {
  claim result.has_room_for(node_count) and result.word_count() == node_count.ceil_div(64)
  claim every node in 0..node_count { not result.has(node) }

  NodeSet { words: List.filled(node_count.ceil_div(64), 0) }
}

pub fn NodeSet.has(self, node: NodeId) -> Bool {
  claim result == @holds(node)

  node >= 0 and @words.get(node / 64) is some(word) and word & bit(node) != 0
}

pub fn NodeSet.add(edit self, node: NodeId) {
  proved require node >= 0 and @has_room_for(node + 1)
  claim @word_count() == (old self).word_count()
  claim every other in 0..64 * @word_count() {
    @has(other) == (other == node or (old self).has(other))
  }

  @words[node / 64] |= bit(node)
}

pub fn NodeSet.remove(edit self, node: NodeId) {
  proved require node >= 0 and @has_room_for(node + 1)
  claim @word_count() == (old self).word_count()
  claim every other in 0..64 * @word_count() {
    @has(other) == (other != node and (old self).has(other))
  }

  @words[node / 64] &= ~bit(node)
}

pub fn NodeSet.word_count(self) -> Size { @words.size }

fn bit(node: NodeId) -> u64 {
  require node >= 0

  u64(1) << (node % 64)
}

spec fn NodeSet.holds(self, node: NodeId) -> Bool {
  0 <= node < 64 * @words.size and @words[node / 64] & (u64(1) << (node % 64)) != 0
}

pub spec fn NodeSet.has_room_for(self, node_count: Int) -> Bool { node_count <= 64 * @words.size }

// For each node, whether it's in the set.
pub spec fn NodeSet.flags(self, node_count: Int) -> [Bool] {
  require 0 <= node_count and @has_room_for(node_count)
  claim result.size == node_count
  claim every node in 0..node_count { result[node] == @holds(node) }

  range_list(0, node_count).map(node => @holds(node))
}
