// The family tree, which grows beside the board.
import ./art
import ./board { Board }
import ./dolls { Mood }
import ./nesting
import ./opening { hiding_place, opening }
import ./page_layout
import ./tree_layout { Layout, Spot, doll_height, height, plank_top, width }
import ./words

pub view FamilyTree(board: Board, opening: opening) {
  // Under the buttons, only the top of the tree is in sight.
  live layout = Layout { ..Layout(board), is_compact: not page_layout.is_wide }

  <svg
    viewBox="0 0 {width} {height}"
    class.showing={opening.is_showing}
    role="list"
    aria-label="The family tree"
  >
    <Plank/>
    if @layout.nodes.is_empty() {
      y = if @layout.is_compact { 70 } else { 150 }
      <text class="invitation" x={width / 2.0} y={y}>"Everyone is still asleep."</text>
      <text class="invitation" x={width / 2.0} y={y + 28}>
        "Draw a doll, and she'll join the tree."
      </text>
    }
    <Branches layout={@layout} shut={opening.shut}/>
    for doll in board.dolls() {
      <Member board={board} doll={doll} layout={@layout} opening={opening}/>
    }
  </svg>
}

view Plank() {
  <g class="plank">
    <rect y={plank_top} width={width} height="10" rx="4"/>
    <path d="M40 {plank_top + 10.0}h26l-26 14ZM{width - 40.0} {plank_top + 10.0}h-26l26 14Z"/>
  </g>
}

// The lines from each doll to her children, and the empty places of those that she still lacks.
view Branches(layout: Layout, shut: [Int]) {
  <g class="branches" key={"{layout.nodes.size} {layout.columns} {layout.generations}"}>
    for index, node in layout.nodes key index {
      parent = node.parent else continue
      spot = layout.spot(node)
      <path
        class="branch {dolls.character(parent).name}"
        class.wanted={node.doll is none}
        class.tucked={shut.has(parent)}
        d={curve(layout.spot_of(parent), spot)}
      />
      if node.doll is none {
        <g class="vacancy" transform="translate({spot.x} {spot.y}) scale({spot.scale})">
          <art.Silhouette/>
        </g>
      }
    }
  </g>
}

// Runs from under the parent's caption to the top of the child's head.
fn curve(parent: Spot, child: Spot) -> Text {
  (from, to) = (parent.y + 22.0, child.y - child.scale * doll_height - 2.0)
  "M{parent.x} {from}C{parent.x} {to} {child.x} {from} {child.x} {to}"
}

view Member(board: Board, doll: Int, layout: Layout, opening: opening) {
  mood = if opening.shut.has(doll) { Mood.waiting } else { dolls.mood(board, doll) }
  cover = hiding_place(board, opening.shut, doll)
  spot = if cover is some(holder) { layout.spot_of(holder).inside() } else { layout.spot_of(doll) }

  <g
    class="member {dolls.character(doll).name}"
    class.tucked={cover is not none}
    role="listitem"
    aria-label={words.member(board, doll)}
    style.translate="{spot.x}px {spot.y}px"
  >
    <g class="size" style.scale="{spot.scale}">
      <art.Figure mood={mood} is_opening={opening.latest == doll}/>
    </g>
    if mood == :asleep {
      <text class="name" y={-layout.name_rise(doll)}>{dolls.name(doll)}</text>
    } else {
      (held, wanted) = (nesting.children_of(board, doll).size, board.puzzle.faces[doll].children)
      <text class="caption {mood.name}" y="16" font-size={layout.caption_size()}>
        {dolls.name(doll)}
        if held != wanted { <tspan>" {held}/{wanted}"</tspan> }
      </text>
    }
  </g>
}
