// A slow search for all of a puzzle's answers, and a slow player, to check the solver and the hints
// against. They work from the rules as they're written, and call none of the solver's code.
import ./grid { Outline, clash }
import ./puzzle { Face, Puzzle, cells }

pub fn all_answers(puzzle: Puzzle) -> List<List<Outline>> {
  answers_from(puzzle, List<Outline?>.filled(puzzle.faces.size, none))
}

// Lists the answers in which the dolls who are drawn stay as they are.
pub fn answers_from(puzzle: Puzzle, drawn: [Outline?]) -> List<List<Outline>> {
  var answers = List<List<Outline>>()
  outlines = List.filled_by(puzzle.faces.size, doll => {
    if drawn[doll] is some(outline) { return [outline] }
    face = puzzle.faces[doll]
    every_outline = cells(puzzle.side).map(far => Outline.between(face.cell, far))
    every_outline.filter(outline => is_worth_trying(puzzle, face, outline))
  })

  search(puzzle, outlines, edit answers)
  answers
}

// A doll with no children has no other face in her, and one with children has at least that many.
fn is_worth_trying(puzzle: Puzzle, face: Face, outline: Outline) -> Bool {
  others = puzzle.faces.count(it => outline.covers(it.cell)) - 1
  if face.children == 0 { others == 0 } else { others >= face.children }
}

// Tries each outline for the undecided doll who has the fewest, and keeps those of the others that
// don't clash with it.
fn search(puzzle: Puzzle, left: [List<Outline>], edit answers: List<List<Outline>>) {
  if left.any(hers => hers.is_empty()) or not depths_can_match(puzzle, left) { return }
  undecided = List.filled_by(left.size, doll => doll).filter(doll => left[doll].size > 1)
  doll = undecided.min_by(it => left[it].size) else {
    chosen = left.map(hers => hers[0])
    if is_answer(puzzle, chosen) { answers.push(chosen) }
    return
  }

  for outline in left[doll] {
    next = List.filled_by(left.size, other => left[other].filter(it => {
      if other == doll { it == outline } else { clash(it, outline) is none }
    }))

    search(puzzle, next, edit answers)
  }
}

fn depths_can_match(puzzle: Puzzle, left: [List<Outline>]) -> Bool {
  puzzle.numbers.all(number => {
    sure = left.count(hers => hers.all(it => it.covers(number.cell)))
    possible = left.count(hers => hers.any(it => it.covers(number.cell)))
    sure <= number.depth <= possible
  })
}

fn is_answer(puzzle: Puzzle, chosen: [Outline]) -> Bool {
  var children = List.filled(chosen.size, 0)
  for doll, own in chosen {
    if chosen[..doll].any(other => clash(own, other) is not none) { return false }
    holders = chosen.filter(other => other != own and other.contains(own))
    smallest = holders.min_by(it => it.area()) else continue
    children[chosen.find(smallest) else panic("it came from this list")] += 1
  }

  children == puzzle.faces.map(face => face.children)
    and puzzle.numbers.all(number => chosen.count(it => it.covers(number.cell)) == number.depth)
}

// Rules outlines out by the puzzle's numbers and by these dolls as obstacles, one doll at a time,
// and returns what each has left.
pub fn work_out(puzzle: Puzzle, drawn: [Outline?], obstacles: [Int]) -> List<List<Outline>> {
  var left = List.filled_by(puzzle.faces.size, doll => {
    if drawn[doll] is some(outline) { return [outline] }
    face = puzzle.faces[doll]
    every_outline = cells(puzzle.side).map(far => Outline.between(face.cell, far))
    every_outline.filter(outline => has_her_family(puzzle, face, outline))
  })

  loop {
    before = copy left
    for doll in 0..left.size {
      var trial = copy left
      left[doll].retain(outline => {
        trial[doll] = [outline]
        depths_can_match(puzzle, trial) and obstacles.all(other => {
          other == doll or trial[other].any(theirs => clash(outline, theirs) is none)
        })
      })
    }

    if left == before { return left }
  }
}

// The other faces in an outline are off its rim, and are just as many as all of its faces count.
fn has_her_family(puzzle: Puzzle, face: Face, outline: Outline) -> Bool {
  others = puzzle.faces.filter(it => it != face and outline.covers(it.cell))
  others.all(it => outline.surrounds(Outline.between(it.cell, it.cell)))
    and others.size == face.children + others.sum(it => it.children)
}
