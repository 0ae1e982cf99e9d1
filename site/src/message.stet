// Decides what the line under the board says. words.stet has the sentences.
import ./game { Remark, game }
import ./grid { Cell }
import ./opening { opening }
import ./pen { pen }
import ./progress

pub type Topic =
  | wrong_address
  | opened(doll: Int)
  | picked(corner: Cell, is_pencil: Bool)
  | remark(Remark)
  | offer_to_ink
  | tip
  | progress

// A wrong address goes in front of any news, and leaves no room for anything else.
pub fn topics(game: game, pen: pen, opening: opening, has_tip: Bool) -> List<Topic> {
  latest = news(game, pen, opening)
  if not progress.was_address_wrong { return [latest else background(game, has_tip)] }
  if latest is some(topic) { [:wrong_address, topic] } else { [:wrong_address] }
}

// Returns the most pressing of the things that have just happened.
fn news(game: game, pen: pen, opening: opening) -> Topic? {
  if opening.latest is some(doll) { return :opened(doll) }
  if pen.anchor is some(corner) and not pen.pointer.is_dragging {
    return :picked(corner, pen.is_pencil)
  }

  :remark(try game.remark)
}

// Returns what to say when there's no news.
fn background(game: game, has_tip: Bool) -> Topic {
  if game.can_ink { return :offer_to_ink }
  if has_tip and game.board.drawn().size < game.board.outlines.size { :tip } else { :progress }
}
