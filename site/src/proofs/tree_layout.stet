// Why a walk down the family tree meets each drawn doll just once, and in her own row.
part of tree_layout

spec fn is_in_branch(board: Board, head: Int, doll: Int) -> Bool {
  doll == head or holds(board, head, doll)
}

spec fn is_in_branches(board: Board, heads: [Int], doll: Int) -> Bool {
  any head in heads { is_in_branch(board, head, doll) }
}

spec fn adds_branches(board: Board, before: [Node], after: [Node], heads: [Int]) -> Bool {
  every doll: Int {
    places_of(after, doll) == places_of(before, doll) + Int(is_in_branches(board, heads, doll))
  }
}

// With no ancestor, this is about the whole tree.
spec fn descends_from(board: Board, ancestor: Int?, doll: Int) -> Bool {
  if ancestor is some(holder) { holds(board, holder, doll) } else { is_drawn(board, doll) }
}

// Each of a doll's descendants is in the branch of just one of her children.
proof fn branches_divide(board: Board, parent: Int?, heads: [Int]) {
  require heads.all_distinct(head => head)
  require every doll: Int { heads.has(doll) == is_parent(board, parent, doll) }
  claim every doll: Int {
    is_in_branches(board, heads, doll) == descends_from(board, parent, doll)
  }

  claim every at, head in heads {
    every doll: Int {
      not (is_in_branch(board, head, doll) and is_in_branches(board, heads[..at], doll))
    }
  }

  nesting.all_nested_or_apart(board)
  prove every doll: Int {
    if descends_from(board, parent, doll) { is_in_branches(board, heads, doll) }
  } by {
    has_a_branch(board, parent, doll)
  }

  prove every one: Int, other: Int, doll: Int {
    if heads.has(one)
        and heads.has(other)
        and is_in_branch(board, one, doll)
        and is_in_branch(board, other, doll) {
      one == other
    }
  } by {
    branches_are_apart(board, parent, one, other, doll)
  }
}

proof fn branches_are_apart(board: Board, parent: Int?, one: Int, other: Int, doll: Int) {
  require is_parent(board, parent, one) and is_parent(board, parent, other)
  require is_in_branch(board, one, doll) and is_in_branch(board, other, doll)
  claim one == other

  nesting.all_nested_or_apart(board)

  // Two outlines around one doll are nested, and then they can't have the same parent.
  prove one == other or holds(board, one, other) or holds(board, other, one)
  prove nesting.parent_of(board, one) == parent and nesting.parent_of(board, other) == parent
}

// Going up from a doll, parent by parent, leads to a child of whichever doll holds her.
proof fn has_a_branch(board: Board, ancestor: Int?, doll: Int) {
  require descends_from(board, ancestor, doll)
  decreases board.outlines[doll]?.left else 0
  claim any head in 0..board.outlines.size {
    is_parent(board, ancestor, head) and is_in_branch(board, head, doll)
  }

  nesting.all_nested_or_apart(board)
  if nesting.parent_of(board, doll) is some(parent) and ancestor != parent {
    has_a_branch(board, ancestor, parent)
  }
}

proof fn is_a_row_below(board: Board, parent: Int, child: Int) {
  require is_smallest_holder(board, parent, child)
  claim holder_count(board, child) == holder_count(board, parent) + 1

  prove nesting.parent_of(board, child) == parent

  count_differs_at(
    range_list(0, board.outlines.size),
    parent,
    other => holds(board, other, child),
    other => holds(board, other, parent),
  )
}
