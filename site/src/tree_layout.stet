// Where each doll stands in the family tree's picture. Drawn dolls stand in rows by generation,
// each above her children, and the rest sleep on a plank underneath.
import ./board { Board }
import ./nesting { holds, is_smallest_holder }

part proofs/tree_layout

pub const width = 480.0
pub const height = 560.0
pub const plank_top = 536.0

// A doll at full size is this wide and tall, and her name needs this much room below her.
pub const doll_width = 100.0
pub const doll_height = 160.0
const caption_height = 26.0
const sleepers_height = 84.0

// A sleeper's name takes up this much room.
const name_width = 45.0
const name_height = 15.0

// A phone has room for two rows of this height under the buttons.
const compact_row_height = 106.0

// The middle of a doll's base, and her size.
pub data Spot { x: F64, y: F64, scale: F64 }

// Returns the spot of a doll who's tucked inside the one that stands here.
pub fn Spot.inside(self) -> Spot { Spot { x: @x, y: @y - 20.0 * @scale, scale: 0.55 * @scale } }

// A place in the tree. It has no doll if it's for a child that her parent's face still asks for.
// It's broad if its branch takes up several columns, which leaves room for a larger doll.
pub data Node { doll: Int?, parent: Int?, generation: Int, column: F64, is_broad: Bool = false }

// A compact tree has low rows, and grows down from the top of the picture and not from its middle.
pub data Layout {
  nodes: List<Node>,
  columns: Int,
  generations: Int,
  sleepers: List<Int>,
  is_compact: Bool = false,
}

pub fn Layout.new(board: Board) -> Layout {
  // Each drawn doll is in the tree once, and each of the others is asleep.
  claim every doll: Int { places_of(result.nodes, doll) == Int(is_drawn(board, doll)) }
  claim result.sleepers
    == range_list(0, board.outlines.size).filter(doll => not is_drawn(board, doll))
  claim are_in_place(board, result.nodes)

  sleepers = board.dolls().filter(doll => board.outlines[doll] is none)
  var layout = Layout { nodes: [], columns: 0, generations: 0, sleepers }
  heads = sisters(board, none)
  proof branches_divide(board, none, heads)
  for at, doll in heads {
    invariant are_in_place(board, layout.nodes)
      and adds_branches(board, [], layout.nodes, heads[..at])

    _ = layout.add_branch(board, doll, none, 0)
  }

  layout
}

spec fn is_drawn(board: Board, doll: Int) -> Bool { board.outlines.get(doll) is some(some(_)) }

spec fn places_of(nodes: [Node], doll: Int) -> Int { nodes.count(node => node.doll == doll) }

spec fn are_in_place(board: Board, nodes: [Node]) -> Bool {
  every node in nodes { is_in_place(board, node) }
}

// A doll hangs from the smallest outline that contains her, with a row above her for each that
// does. An empty place hangs one row below a doll who has too few children.
spec fn is_in_place(board: Board, node: Node) -> Bool {
  opaque
  if node.doll is some(doll) {
    is_parent(board, node.parent, doll) and node.generation == holder_count(board, doll)
  } else {
    node.parent is some(parent)
      and is_drawn(board, parent)
      and nesting.child_count(board, parent) < board.puzzle.faces[parent].children
      and node.generation == holder_count(board, parent) + 1
  }
}

spec fn is_parent(board: Board, parent: Int?, doll: Int) -> Bool {
  if parent is some(holder) { return is_smallest_holder(board, holder, doll) }
  is_drawn(board, doll) and every other in 0..board.outlines.size { not holds(board, other, doll) }
}

spec fn holder_count(board: Board, doll: Int) -> Int {
  range_list(0, board.outlines.size).count(other => holds(board, other, doll))
}

// Lists a doll's children, or the outermost dolls, in the order that they have on the board.
fn sisters(board: Board, parent: Int?) -> List<Int> {
  claim result.all_distinct(doll => doll)
  claim every doll: Int { result.has(doll) == is_parent(board, parent, doll) }
  claim if parent is some(mother) { result.size == nesting.child_count(board, mother) }

  var dolls = List<Int>()
  for doll, drawn in board.outlines {
    invariant dolls == range_list(0, doll).filter(it => is_parent(board, parent, it))
    invariant dolls.all_distinct(it => it) and every it in dolls { it < doll }

    if drawn is not none and nesting.parent_of(board, doll) == parent { dolls.push(doll) }
  }

  dolls.sorted_by(doll => (board.outlines[doll]?.left else 0, board.outlines[doll]?.top else 0))
}

// Adds a doll and all that she holds, and returns her column.
fn Layout.add_branch(edit self, board: Board, doll: Int, parent: Int?, generation: Int) -> F64 {
  proved require is_parent(board, parent, doll) and generation == holder_count(board, doll)
  proved require are_in_place(board, @nodes)
  claim are_in_place(board, @nodes) and @sleepers == old @sleepers
  claim every other: Int {
    places_of(@nodes, other) == places_of(old @nodes, other) + Int(is_in_branch(board, doll, other))
  }

  columns_before = @columns
  var below = List<F64>()
  children = sisters(board, doll)
  proof branches_divide(board, doll, children)
  for at, child in children {
    invariant @sleepers == old @sleepers and below.size == at

    // So far, she has added the whole branches of the children to the left of this one.
    invariant are_in_place(board, @nodes)
      and adds_branches(board, old @nodes, @nodes, children[..at])

    proof is_a_row_below(board, doll, child)
    below.push(@add_branch(board, child, doll, generation + 1))
  }

  while below.size < board.puzzle.faces[doll].children {
    invariant are_in_place(board, @nodes) and adds_branches(board, old @nodes, @nodes, children)

    column = @new_column()
    @add(Node { doll: none, parent: doll, generation: generation + 1, column })
    below.push(column)
  }

  column = if below.is_empty() { @new_column() } else { (below[0] + below[below.size - 1]) / 2.0 }
  @add(Node { doll, parent, generation, column, is_broad: @columns - columns_before > 1 })
  column
}

fn Layout.new_column(edit self) -> F64 {
  @columns += 1
  F64(@columns) - 0.5
}

fn Layout.add(edit self, node: Node) {
  @nodes.push(node)
  @generations = max(@generations, node.generation + 1)
}

fn Layout.column_width(self) -> F64 { min(width / F64(max(@columns, 1)), 150.0) }

// Names get smaller in a wide tree, so that they don't run together.
pub fn Layout.caption_size(self) -> F64 { min(@column_width() / 4.6, 14.0) }

pub fn Layout.spot(self, node: Node) -> Spot {
  room = if @sleepers.is_empty() { plank_top } else { plank_top - sleepers_height }
  row_height = min(room / F64(@generations), if @is_compact { compact_row_height } else { 250.0 })
  top = if @is_compact { 0.0 } else { (room - row_height * F64(@generations)) / 2.0 }
  branch_height = max(0.2 * row_height - 12.0, 8.0)
  tallest = row_height - caption_height - branch_height
  widest = @column_width() * (if node.is_broad { 1.4 } else { 0.94 })

  // Each generation is a little smaller than the one before.
  Spot {
    x: width / 2.0 + (node.column - F64(@columns) / 2.0) * @column_width(),
    y: top + row_height * F64(node.generation + 1) - caption_height,
    scale: min(tallest / doll_height, widest / doll_width) * (1.0 - 0.08 * F64(node.generation)),
  }
}

pub fn Layout.spot_of(self, doll: Int) -> Spot {
  if @nodes.first_where(node => node.doll == doll) is some(node) { return @spot(node) }
  place = @sleepers.find(doll) else panic("a doll who isn't in the tree is asleep")
  gap = @sleepers_gap()
  x = width / 2.0 + (F64(place) - F64(@sleepers.size - 1) / 2.0) * gap
  Spot { x, y: plank_top, scale: 0.9 * gap / doll_width }
}

// Until there's a tree, the sleepers have the picture to themselves.
fn Layout.sleepers_gap(self) -> F64 {
  min((width - 24.0) / F64(@sleepers.size), if @nodes.is_empty() { 170.0 } else { 50.0 })
}

// Returns how far above the plank a sleeper's name is. On a crowded one, every other name is
// higher.
pub fn Layout.name_rise(self, doll: Int) -> F64 {
  place = @sleepers.find(doll) else panic("only a sleeper has her name over her head")
  over_her_head = @spot_of(doll).scale * doll_height + 4.0
  if @sleepers_gap() < name_width and place % 2 == 1 {
    over_her_head + name_height
  } else {
    over_her_head
  }
}
