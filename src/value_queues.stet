// The values that could be put out of memory, lowest rank first. Ties go to the lowest id.

import ./graphs { Graph, NodeId }
import ./memory { flags_of }
import ./value_sets { ValueSet }

pub type ValueQueue {
  pub readonly values: ValueSet,
  ranks: List<Rank>,
  // When a value is removed or ranked again, its old entry stays here, and is skipped later.
  entries: Heap<Entry>,
}
  claim @ranks.size == @values.flags.size
  claim every entry in @entries.items() { 0 <= entry.value < @ranks.size }
  claim every value, flag in @values.flags {
    if flag { has_entry(@entries.items(), value, @ranks[value]) }
  }

// A fraction, whose denominator is above 0. Ranks are compared exactly.
pub data Rank { numerator: Int, denominator: Int = 1 }

pub fn Rank.lowest_first(amount: Size, per: Int = 1) -> Rank {
  Rank { numerator: amount, denominator: per }
}

// The queue gives the lowest rank first, so the amount is negated.
pub fn Rank.highest_first(amount: Size) -> Rank { Rank { numerator: -amount } }

// No rank from `highest_first` is above 0, so this comes after them all.
pub fn Rank.behind_highest_first() -> Rank { Rank { numerator: 1 } }

data Entry { rank: Rank, value: NodeId }

spec fn has_entry(entries: [Entry], value: NodeId, rank: Rank) -> Bool {
  any entry in entries { entry.value == value and entry.rank == rank }
}

fn is_before(a: Entry, b: Entry) -> Bool {
  (i128(a.rank.numerator) * b.rank.denominator, a.value)
    < (i128(b.rank.numerator) * a.rank.denominator, b.value)
}

pub fn ValueQueue.new(graph: Graph) -> ValueQueue {
  claim result.values.graph == graph and result.values.flags == flags_of(graph, [])

  ValueQueue {
    values: ValueSet.new(graph),
    ranks: List.filled(graph.nodes.size, Rank { numerator: 0 }),
    entries: Heap(),
  }
}

pub fn ValueQueue.add(edit self, value: NodeId, rank: Rank) {
  proved require @values.graph.is_node(value)
  claim @values.graph == old @values.graph
  claim @values.flags == (old @values.flags).with_item_at(value, true)

  @values.add(value)
  @ranks[value] = rank
  @entries.push(Entry { rank, value }, is_before)
}

pub fn ValueQueue.remove(edit self, value: NodeId) {
  proved require @values.graph.is_node(value)
  claim @values.graph == old @values.graph
  claim @values.flags == (old @values.flags).with_item_at(value, false)

  @values.remove(value)
}

pub fn ValueQueue.pop(edit self) -> NodeId? {
  spec before = old @values.flags
  claim @values.graph == old @values.graph
  claim match result {
    some(value) => 0 <= value < before.size
      and before[value]
      and @values.flags == before.with_item_at(value, false)
    none => @values.flags == before and every flag in before { not flag }
  }

  while @entries.pop(is_before) is some(entry) {
    // Only stale entries are dropped, so an empty heap means an empty queue.
    invariant every value, flag in @values.flags {
      if flag { has_entry(@entries.items(), value, @ranks[value]) }
    }

    decreases @entries.size

    if @values.flags[entry.value] and @ranks[entry.value] == entry.rank {
      @values.remove(entry.value)
      return entry.value
    }
  }

  none
}
