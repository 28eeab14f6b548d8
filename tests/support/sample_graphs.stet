// The graphs that several tests use, at any size. This isn't a .tests file, so that
// test/large_graphs.stet can import it too.

import ../../lowmem { Graph, NodeId }

// README.md's graph. Its peak is 104 as added, and 84 at best.
pub fn stamped_photo() -> Graph {
  var graph = Graph.new()
  photo = graph.add(48)
  logo = graph.add(20)
  small = graph.add(6, [photo], scratch_size: 30)
  graph.request(graph.add(6, [logo, small]))
  graph
}

// A full binary tree, added a level at a time. No bound settles it, so the search has to look.
pub fn tree(leaf_count: Size) -> Graph {
  var graph = Graph.new(), level = List.filled_by(leaf_count, _ => graph.add(1))
  while level.size > 1 { level = level.chunks(2).map(pair => graph.add(1, pair)) }
  graph
}

// The second half of the nodes read the first half's outputs, in reverse.
pub fn training_run(node_count: Size) -> Graph {
  var graph = Graph.new(), last = graph.add(10)
  for id in 1..node_count {
    last = graph.add(10, if id > node_count / 2 { [last, node_count - 1 - id] } else { [last] })
  }

  graph.request(last)
  graph
}

// A loop that's slightly over a limit of 1,021 units, while values of 11 and 1,000 sit idle.
pub fn loop_beside_idle_values(turn_count: Size, unit: Size = 1) -> Graph {
  var graph = Graph.new()
  (busy, small, large) = (graph.add(10 * unit), graph.add(11 * unit), graph.add(1000 * unit))
  for _ in 0..turn_count {
    _ = graph.add(0, scratch_size: 10 * unit)
    _ = graph.add(0, [busy])
  }

  for idle in [small, large] { _ = graph.add(0, [idle]) }
  graph
}

// Adds some files, and then the frames that they're decoded into. Returns the frames.
pub fn add_frames(edit graph: Graph, file_count: Size) -> List<NodeId> {
  files = List.filled_by(file_count, i => graph.add(10 + i % 3))
  files.map(file => graph.add(100, [file]))
}

// Adds frames, and compares each with the next. Returns the differences.
pub fn add_video(edit graph: Graph, file_count: Size) -> List<NodeId> {
  frames = add_frames(edit graph, file_count)
  List.filled_by(file_count - 1, i => graph.add(1, frames[i..i + 2]))
}

// Adds four nodes, and returns them. Within a limit of 15, the first has to make way for the
// second, and isn't read until after the third, which has this scratch space.
pub fn add_delayed_read(edit graph: Graph, scratch_size: Size) -> (NodeId, NodeId, NodeId, NodeId) {
  source = graph.add(10)
  hungry = graph.add(0, scratch_size: 15)
  other = graph.add(2, scratch_size: scratch_size)
  (source, hungry, other, graph.add(1, [source, other]))
}
