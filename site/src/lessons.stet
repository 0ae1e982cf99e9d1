// The first four puzzles, which teach the rules one at a time.
import ./puzzle { Level }

pub const levels: List<Level> = [
  Level(
    "Mother and daughter",
    """
      (1) .  .  .  .
       . (0) .  .  .
       .  .  .  2  .
       .  .  1  .  .
       .  .  .  .  1
      """,
    tip: "Drag from a face to the far corner of her doll. A plain number says how many dolls are around it.",
  ),
  Level(
    "Side by side",
    """
       .  .  .  .  .  .
       .  2  .  1 (0) .
       .  .  .  .  .  .
       .  . (0) .  2  .
       .  .  .  .  1  .
       .  .  .  .  . (2)
      """,
    tip: "A face can be in any corner, and counts the dolls that she holds. Outlines never cross or share an edge.",
  ),
  Level(
    "Grandmother",
    """
       .  .  .  .  .  .  .
       .  .  .  .  . (1) .
       .  . (0) .  .  .  .
       .  .  .  .  3  .  .
       .  .  2  .  .  .  .
       .  .  .  1  .  .  .
      (1) .  .  .  .  .  .
      """,
    tip: "A face counts her daughters, but not her granddaughters. A plain number counts everyone.",
  ),
  Level(
    "The neighbors",
    """
      (1) .  .  .  .  .  .
       . (0) .  0  . (0) .
       .  .  .  .  .  .  1
       0  .  .  .  .  0  .
       .  .  1  .  .  .  .
       .  .  .  2  . (0) .
       .  0  .  .  .  . (1)
      """,
    tip: "A plain 0 is outside every doll. For a doll that's just one cell, tap her face twice.",
  ),
]
