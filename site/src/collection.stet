// The puzzles on the shelf. They came from the generator, and are written out so that a change to
// it can't alter them.
import ./puzzle { Level }

pub const cottage: List<Level> = [
  Level(
    "Tea for four",
    """
       .   .   .   0   .   .   .
       .   .   .   .   1   .   .
       .   2   .  (1)  .   1   .
       .   .   3   .   .   2   .
       .   .  (0)  .   1  (0)  .
       .   .   .   .   .   .   .
       .   .   .   .   .   .  (2)
      """,
  ),
  Level(
    "By the stove",
    """
      (2)  .   .   .   .   .   .
       .   .   .   .   .   1   .
       .   .  (0)  .   .   2   .
       .   .   3   .   .   .   .
       .   .   2   2   .   .   .
       .   .   .  (1)  .  (0)  .
       .   .   .   .   .   1   .
      """,
  ),
  Level(
    "Three sisters",
    """
       .   .   1   .   .   .   .
       .   .   .   .   .  (0)  .
       .   .  (0)  .   .   2   .
       .   .   .   .   .   .   .
       .   .   3   .   .   2   .
       1   .   .  (1)  .  (0)  .
      (3)  .   .   .   .   .   .
      """,
  ),
  Level(
    "Under the stairs",
    """
       .   .   .   .   .   .   .   .
       .  (0)  .  (2)  .   .   .   .
       .   .   .   .   3  (0)  .   .
       .   2   .   .   .   .   2   .
       .   .   .   2   3   .   .   .
       .  (0)  .   .   .  (0)  .   .
       .   2   .   .   .   .   .   .
       .   .   .   .   .   .   .  (3)
      """,
  ),
  Level(
    "The linen chest",
    """
       .   .   .   .   .   .   .  (4)
       .   2  (0)  .   .   .  (1)  .
       .   .   2   .   .   3   .   .
       .   .   2   .   .  (0)  .   .
       .   .   1   .   .   .   .   .
       .   2   .   .   .   .   .   .
       .  (0)  2   .   2  (0)  .   .
       .   .   .   .   .   .   .   .
      """,
  ),
  Level(
    "Cousins",
    """
       .   .   .   .   .   .   .  (4)
       0   .   2  (0)  .  (0)  2   .
       .   .   .   .   .   .   .   .
       .   .  (0)  .   .   .   .   .
       .   .   .   .   .   3   .   .
       .   1   2   .   .  (0)  .   .
       .   .   1   .   .   .  (1)  .
       .   .   .   .   .   .   .   .
      """,
  ),
  Level(
    "The samovar",
    """
      (1)  .   .   .   .   .   .   .   .
       .  (2)  .   .   .   .   .   .   0
       .   .   3   .   .   .   .   .   .
       .   .   .  (0)  4   .   .   .   .
       .   .  (1)  .   .   .   .   .   .
       .   .   .   .   .   .   .   .   .
       .   .   3   .   .  (0)  .   .   .
       .   .   .   .   .   .   .   .   .
       .   .   .   .   .   .   .   .   .
      """,
  ),
  Level(
    "A full house",
    """
       1   .  (0)  .   .   .   .   .   .
       .   .   .   .  (1)  .   .   .   .
       .   .   .   .   .   .   .   2   .
       .   2   .   .   .   .   .   .   .
       .  (0)  .   .   .   .  (0)  .   .
       .   .   .   .   .   .   3   .   .
       .   2   .   .   .  (1)  .   .   .
       .  (0)  .   .   1   .   .   .   .
       .   .  (2)  .   .   1   .   .   .
      """,
  ),
]

pub const village: List<Level> = [
  Level(
    "Market day",
    """
       .   .   .   .   .   .   .   .   .
       .   .   .   .   .   .   .  (3)  .
       .   .  (0)  .   .   .  (1)  .   .
       .   .   3   .   .  (0)  .   .   .
       .   .   .   2   3   4   .   .   .
       .   .   3   .   .   .   .   .   .
       .   .  (0)  .   .   2   .   .   .
       .   .   .   .   .   .   .   .   .
      (1)  .   .   .   .   .   .   .   .
      """,
  ),
  Level(
    "The birch grove",
    """
      (1)  .   .   .   .   .   .   .   .
       .   .   .   .   .   .   .  (0)  .
       .   .  (0)  .   .   .   .   2   .
       .   .   3   .   .   .   .   .   .
       .   .   3   .   .   .   .  (0)  .
       .   .   .   .   .   .   .   2   .
       .   .  (0)  .   .   .   .   1   .
       .  (2)  .   .   .   .   .   .  (2)
       .   .   .   .   .   .   .   .   .
      """,
  ),
  Level(
    "Over the fence",
    """
       .   .   .   .   .   .   .   .   .   .
       .   .   .   .   .   .   .   .  (0)  .
       .   .   .   .   .   .   .   .   .   .
       .   .   .   .   4   .   .   .   .   .
       .   .   .   .  (0)  .   .   .   2   .
       .   .   2   .   .  (1)  .   .   .   .
       .   .   2   .   .   .   .   .  (0)  .
       .   .   3   .  (0)  .   .   .   .   .
       .  (2)  .   .   .   .   .   .   2   .
      (3)  .   .   .   .   .   .   .   .   .
      """,
  ),
  Level(
    "The sleigh ride",
    """
       .   .   .   .   .   .   .   .   .   .
       .  (0)  .   .  (0)  .   1   .   .   .
       .   2   .   .   .   .   .   .   .   .
       .   1   .   2   .   .   .  (0)  .   .
       .   .   .   .   .   .   .   3   .   .
       .   .   .   .   .   .   .   .   .   .
       .   .   .   3   .   .   .  (0)  .   .
       .   .  (0)  .   .   .   .   3   .   .
       .   .   .   .  (1)  .   .   .  (2)  .
       .   .   .   .   .   .   .   .   .  (4)
      """,
  ),
  Level(
    "Great-grandmother",
    """
      (4)  .   .   .   .   .   .   .   .   .
       .   .   .   .   .  (2)  .   .   2   .
       .   .  (0)  .   3   .   .  (0)  .   .
       .   .   .   .   .   .   .   .   .   .
       .   .   .   .  (1)  .   .  (0)  .   .
       .   .   .  (0)  .   .   .   .   2   .
       .   .   .   4   .   .   .   1   .   .
       .   .   .   .   .   .   .   1   .   .
       .   .   .   .   .   .   .   2  (0)  .
       .   .   .   .   .   .   .   .   .   .
      """,
  ),
  Level(
    "Name day",
    """
       .   .   .   .   .   .   .   .   .   .   .
       .   .   .   .   .   .  (2)  1   .   2   .
       .   .   3   .   .   .   .   .   1  (0)  .
       .   .   .   .   .  (0)  .   .   .   .   .
       .   .   .   .   .   .   .   .   1  (0)  .
       .   .   .   .   .  (1)  .   .   .   2   .
       .   .   .  (0)  4   .   .   .   .   2   .
       .   .   .   .   .   .   .   .   .   .   .
       .   .   .   .   .   .   .   .   .   2   .
       .   .   .   1   .   .   .   .   1  (0)  .
      (4)  .   .   .   .   .   .   .   .   .   .
      """,
  ),
  Level(
    "The wedding",
    """
       .   .   .   .   .   .   .   .   .   .   .
       .  (3)  .   .   .   .   .   .   .   2   .
       .   .   .   3   .   3   .   .   .  (0)  .
       .   .  (0)  .   .   .  (0)  .   .   .   .
       .   .   .   .   .   .   .   .   .  (0)  .
       .   .   .   .   .   .   .   .   .   2   .
       .   .   .   .   .   .  (1)  .   .   .   .
       .   .   .  (0)  .   4   .   .   .   2   .
       .   .   .   .   .   .   .   .   .   2   .
       .   .   .   .   .   .   .   .   .  (0)  .
       .   .   .   .   .   .   .   .   .   .  (4)
      """,
  ),
  Level(
    "First snow",
    """
       .   .   .   .   .   .   .   .  (4)  .   .
       .   2   .   .   .   .   .   .   .   .  (0)
       .   .   .   .   .   .   .   .   .   .   .
       .   .   .   .   .  (0)  .   .   .   .   .
       .   .   .   .   .   4   .   .   .   .   1
       .   .   .   .   .   .  (1)  .   .   .   0
       .  (0)  .  (1)  .   .   .   .   .   .   0
       .   .   .   .   .   .   .   .   .   .   1
       .  (0)  .   .   .   2   2   .   .   .   .
       .   .   2   .   2   .  (0)  .   .   .   .
       .   .   .   .   .   .   .   .   .   .  (0)
      """,
  ),
]

pub const palace: List<Level> = [
  Level(
    "The long gallery",
    """
       .   .   .   .   .   .   .   .   .   .   .   .
       .  (3)  .   .   .   .   .   .   .   .   .   .
       .   .   3   .  (0)  .   .   .   3   .   .   .
       .   .   .   .   .   .   .   .   .  (0)  .   .
       .   .  (1)  .   .   .   .   .   .   .   .   .
       .   .   .  (0)  .   .   .   .   3  (0)  .   .
       .   .   .   4   .   .   .   .   .   .   .   .
       .   .   .   .   .   .   .   .   3  (0)  .   .
       .   .   .   .   .   .   .   .   .   .   .   .
       .   .  (0)  .   3   .   .   .   .   3   .   .
       .   .   .   .   .   .   .   .   .   .  (3)  .
      (2)  .   .   .   .   .   .   .   .   .   .   .
      """,
  ),
  Level(
    "Five generations",
    """
       .   .   .   .   .   .   .   .   .   .   .  (4)
       .  (1)  .   .   .   .   .   .   .  (0)  2   .
       .   .   .   .   .   .   .   .   .   .   .   .
       .   .   .   .   .   .  (2)  .   .   .  (0)  .
       .   .   .  (0)  4   3   .   .   .   .   2   .
       .   .   .   .   .   .   .   .   .   2   .   .
       .   .   .   .   .  (1)  .   .   .   .   .   .
       .   .   .   .  (0)  .   .   .   .   .   2   .
       .   .   .   .   .   .   .   .   .   .   2   .
       .   .   .   .   .   .   .   .   .  (0)  2   .
       .   .   .   .   .   .   .   .   .   .   .   .
       .   .   .   .   .   .   .   .   .   .   .   .
      """,
  ),
  Level(
    "The winter ball",
    """
       .   .   .   .   .   .  (2)  .   .   .   .   .   .
      (4)  .   .   .   .   .   .  (0)  2   .   2   .   .
       .  (0)  .   .   .   .   .   2   .   .   .  (0)  .
       .   .   2   .   .   .   .   .   .   .   .   .   .
       .   .   .   .   .   .   .   .   .   .   .   0   .
       .   .  (0)  .   .   .   .   0   .   .   .   .   .
       .   2   .   .   .   .   .   .   .   .   .   .   .
       .   .   .   .   .   .   .   .   .   .   .   .   .
       .  (0)  .   .   .   .   .   .   .   .   .   .   .
       .   .   2   .   .   .   .   .   4  (0)  .   .   .
       .   .   .   .   .   .   .   .   .   .  (1)  .   .
       .  (0)  2   .   .   .   .   .   .   .   .  (1)  .
       .   .   .   .   .   .   .   .   .   .   .   .  (1)
      """,
  ),
  Level(
    "The empress",
    """
       .   .   .   .  (1)  .   .   .   .   .   .   .   .
      (3)  .   .   .   .   .   .   .   .   .   .  (3)  .
       .  (0)  .   .   .   .  (0)  .   .   3   .   .   .
       .   .   .   .   .   .   3   .  (0)  .   3   .   .
       .   2   .   .   .   .   .   .   .   .   .   .   .
       .   .   .   .   .   .  (1)  .   .   .   .   .   .
       .  (0)  .   .   .   .   .   .   .  (1)  .   .   .
       .   2   .   .   .   .   .   .  (0)  .   .   .   .
       .   1   .   .   .   .   .   .   .   .   .   .   .
       .   .   .   .   .   .   .   .   .   .   .   .   .
       .  (0)  .   .   .   .   .   .   .   .   .   .   .
       .   2   .   .   .   .   .   .   .   .   .   1   .
       .   .   .   .   .   .   .   .   .   1   .   .   .
      """,
  ),
]
