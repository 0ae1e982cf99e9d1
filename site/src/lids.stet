// The dolls' painted lids, which cover the board until each is opened.
import ./art
import ./board { Board }
import ./board_art { Frame, cell_size }
import ./dolls
import ./grid { Outline }
import ./nesting

pub view Lids(board: Board, shut: [Int]) {
  for (doll, outline) in nesting.outermost_first(board).reversed() key doll {
    <g class="lid {dolls.character(doll).name}" class.lifted={not shut.has(doll)}>
      <Frame class="lacquer" outline={outline} inset={0}/>
      <Frame class="gilding" outline={outline} inset={11}/>
      <Rosettes outline={outline}/>
    </g>
  }
}

// As many roses as fit, in a row along the lid's longer side.
view Rosettes(outline: Outline) {
  short = min(outline.width(), outline.height())
  (across, down) = (outline.width() / short, outline.height() / short)

  for index in 0..across * down {
    x = outline.left * cell_size + middle_of_part(outline.width(), index % across, across)
    y = outline.top * cell_size + middle_of_part(outline.height(), index / across, down)
    <g transform="translate({x} {y}) scale({F64(short) * 0.8})">
      for petal in 0..16 {
        <ellipse class="ray" cy="-37" rx="3.6" ry="6" transform="rotate({F64(petal) * 22.5})"/>
      }
      <circle class="medallion" r="31"/>
      <art.Flower/>
    </g>
  }
}

fn middle_of_part(cells: Int, part: Int, parts: Int) -> Int {
  cells * cell_size * (2 * part + 1) / (2 * parts)
}
