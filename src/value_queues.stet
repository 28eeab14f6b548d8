// The values that could be put out of memory, lowest rank first. Ties go to the lowest id.

import ./graphs { Graph, NodeId }
import ./value_sets { ValueSet }

pub type ValueQueue {
  pub readonly values: ValueSet,
  ranks: List<Int>,
  // When a value is removed or ranked again, its old entry stays here, and is skipped later.
  entries: Heap<Entry>,
}

data Entry { rank: Int, value: NodeId }

fn is_before(a: Entry, b: Entry) -> Bool { (a.rank, a.value) < (b.rank, b.value) }

pub fn ValueQueue.new(graph: Graph) -> ValueQueue {
  ValueQueue {
    values: ValueSet.new(graph),
    ranks: List.filled(graph.nodes.size, 0),
    entries: Heap(),
  }
}

pub fn ValueQueue.add(edit self, value: NodeId, rank: Int) {
  @values.add(value)
  @ranks[value] = rank
  @entries.push(Entry { rank, value }, is_before)
}

pub fn ValueQueue.remove(edit self, value: NodeId) { @values.remove(value) }

pub fn ValueQueue.pop(edit self) -> NodeId? {
  while @entries.pop(is_before) is some(entry) {
    if @values.flags[entry.value] and @ranks[entry.value] == entry.rank {
      @values.remove(entry.value)
      return entry.value
    }
  }

  none
}
