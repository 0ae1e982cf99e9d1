// The pencil marks in the board's picture.
import ./board_art { AtCell, Frame }
import ./dolls
import ./grid { Outline }
import ./sheet { Sheet }

pub view Reaches(sheet: Sheet) {
  for (doll, outline) in sheet.visible_reaches() key doll {
    <Reach doll={doll} outline={outline}/>
  }
}

// Reaches may run along the same line of the grid, so the dolls take turns at how far in they go.
pub view Reach(doll: Int, outline: Outline) {
  <Frame class="reach {dolls.character(doll).name}" outline={outline} inset={9 + 4 * (doll % 4)}/>
}

pub view Depths(sheet: Sheet) {
  for placed in sheet.visible() key (placed.cell.column, placed.cell.row) {
    :depth(count) = placed.mark else continue
    <AtCell class="penciled" cell={placed.cell}>
      <rect x="-27" y="-27" width="54" height="54"/>
      <text>"{count}"</text>
    </AtCell>
  }
}
