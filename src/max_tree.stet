// A number for each index, which is 0 until it's set. Setting one, or finding the next that's above
// a bar, takes logarithmic time.

// The second half of `nodes` has the numbers. Each node i before that, from 1, holds the larger of
// nodes 2i and 2i + 1. Their count is a power of two.
pub type MaxTree { nodes: List<Int> }

pub fn MaxTree.new() -> MaxTree { MaxTree { nodes: [0, 0] } }

fn MaxTree.width(self) -> Int { @nodes.size / 2 }

pub fn MaxTree.set(edit self, index: Size, number: Int) {
  while index >= @width() { @widen() }

  var node = @width() + index
  @nodes[node] = number
  while node > 1 {
    node /= 2
    @refresh(node)
  }
}

fn MaxTree.widen(edit self) {
  width = @width()
  @nodes = List.filled(2 * width, 0) + @nodes[width..]
  @nodes.grow_by(width, 0)
  for node in reverse 1..2 * width { @refresh(node) }
}

fn MaxTree.refresh(edit self, node: Int) {
  @nodes[node] = max(@nodes[2 * node], @nodes[2 * node + 1])
}

// The first index, from this one on, whose number is above the bar.
pub fn MaxTree.first_above(self, bar: Int, from: Int) -> Int? {
  require bar >= 0 and from >= 0

  if from >= @width() { return none }

  // Go right by ever larger subtrees until one has such a number, and then down to it.
  var node = @width() + from
  while @nodes[node] <= bar {
    while node % 2 == 1 { node /= 2 }
    if node == 0 { return none }
    node += 1
  }

  while node < @width() {
    node = if @nodes[2 * node] > bar { 2 * node } else { 2 * node + 1 }
  }

  node - @width()
}
