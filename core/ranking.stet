// Finds the heaviest of some numbered slots, while their weights keep changing.

// A tournament tree. The second half of `nodes` has each slot's weight, and each node i before that
// has the greater of nodes 2i and 2i + 1. Node 0 isn't used. Unlike a heap, it never moves a slot,
// so nothing has to track positions, and most changes stop after a level or two.
pub type Ranking { nodes: List<Int> }
  claim @nodes.size >= 2 and @nodes.size % 2 == 0
  claim every weight in @nodes { weight >= 0 }
  claim every node in 1..@nodes.size / 2 { has_winner(@nodes, node) }

spec fn has_winner(nodes: [Int], node: Int) -> Bool {
  0 < node < nodes.size / 2 and nodes[node] == max(nodes[2 * node], nodes[2 * node + 1])
}

// Every slot weighs 0 until it's set.
pub fn Ranking.new() -> Ranking {
  claim every slot: Size { result.weight(slot) == 0 }

  Ranking { nodes: [0, 0] }
}

fn Ranking.slot_count(self) -> Int { @nodes.size / 2 }

pub fn Ranking.weight(self, slot: Size) -> Int {
  if slot < @slot_count() { @nodes[@slot_count() + slot] } else { 0 }
}

pub fn Ranking.set(edit self, slot: Size, weight: Size) {
  claim @weight(slot) == weight
  claim every other: Size { other == slot or @weight(other) == (old self).weight(other) }

  // Doubling keeps the leaves level, and so keeps lower slots to the left.
  while slot >= @slot_count() { @grow(2 * @slot_count()) }

  var node = @slot_count() + slot
  @nodes[node] = weight
  while node > 1 {
    // Only the parent of the node that has just changed can be out of date.
    invariant every i in 1..@nodes.size / 2 { i == node / 2 or has_winner(@nodes, i) }

    node /= 2
    winner = max(@nodes[2 * node], @nodes[2 * node + 1])
    if @nodes[node] == winner { break }
    @nodes[node] = winner
  }
}

// Returns the lowest slot that no other outweighs, or none if they all weigh 0.
pub fn Ranking.heaviest(self) -> Size? {
  claim if result is some(found) { @weight(found) > 0 }
  claim every slot: Size {
    @weight(slot) <= if result is some(found) { @weight(found) } else { 0 }
  }

  // By induction, since no node outweighs its parent.
  prove every node in 1..@nodes.size { @nodes[node] <= @nodes[1] }
  if @nodes[1] == 0 { return none }

  var node = 1
  while node < @slot_count() { node = 2 * node + Int(@nodes[2 * node] != @nodes[node]) }

  node - @slot_count()
}

fn Ranking.grow(edit self, slot_count: Int) {
  require slot_count >= @slot_count()
  claim @slot_count() == slot_count
  claim every slot: Size { @weight(slot) == (old self).weight(slot) }

  var nodes = List.filled(2 * slot_count, 0)
  nodes[slot_count..slot_count + @slot_count()].copy_from(@nodes[@slot_count()..])
  for node in reverse 1..slot_count { nodes[node] = max(nodes[2 * node], nodes[2 * node + 1]) }

  @nodes = nodes
}
