// Turns a flag for each node into a list of ids.

import ./graphs { NodeId, are_ascending }

// The ids are those that are flagged, in ascending order.
pub spec fn lists(ids: [NodeId], flags: [Bool]) -> Bool {
  are_ascending(ids, 0, flags.size) and every id, flag in flags { ids.has(id) == flag }
}

pub fn flagged(flags: [Bool]) -> List<NodeId> {
  claim lists(result, flags)

  var values = List<NodeId>()
  for value in 0..flags.size {
    if flags[value] { values.push(value) }
  }

  values
}
