// Makes the player's own yards. `keep` and `mirror` differ only in which plan they start from.
part of game

table NoWin   | message: Str {
  draft_loses | "Only a draft whose plan wins can be kept."
  image_loses | "Not kept, because knocks still turn right, so the flipped solution loses."
}

// Keeps the draft if the player is in it, and otherwise the mirror image of the yard.
fn Game.keep(edit self, title: VisibleTitle) -> Text {
  // A plan that wins is confirmed exactly when it's saved, and a refusal changes nothing.
  claim if wins((old self).plan_to_keep()) {
    if @file is none { confirms(result) } else { shelf.save called }
  } else {
    not confirms(result)
  }

  claim if @file is not none { confirms(result) == (shelf.save returned _) }
  claim if confirms(result) {
    is_kept(title, (old self).plan_to_keep().yard, old self, self)
  } else {
    identical(self, old self)
  }

  claim before shelf.save(_, saved) {
    saved.title == title and identical(saved.yard, (old self).plan_to_keep().yard)
  }

  // No yard in the file is lost, unless it's one of this sitting's own, and has this title.
  claim before yard_file.write(written) {
    last yard_file.read returned found and every at, was in found {
      (at < written.size and written[at] == was) or (was.title == title and (old self).owns(was))
    }
  }

  puzzle = @puzzle_to_keep(title) catch refusal { return refusal.message }
  @save(puzzle) catch e {
    return match e {
      io.Error(cause) => "Not kept, because the file can't be saved: {cause.reason}."
      yard_file.Flaw(flaw) =>
        "Not kept, because the file now has a mistake on line {flaw.line_number}."
      shelf.TitleTaken(_) => "Not kept, because the file now has a different yard with that title."
      shelf.NotUndone(_) => "Not kept, because the disk is failing. It may be in the file even so."
    }
  }

  at = @add_own(puzzle)
  "Kept as yard {at + 1}: {title}"
}

fn Game.puzzle_to_keep(self, title: VisibleTitle) -> Winnable {
  match @place {
    :draft => puzzles.from_plan(title, @plan()) else fail NoWin.draft_loses
    :yard(at) => puzzles.mirror_image(title, @attempts[at].puzzle) else fail NoWin.image_loses
  }
}

fn Game.save(self, puzzle: Winnable) {
  file = @file else return
  shelf.save(file, puzzle, known: @attempts.get(@position_for(puzzle.title))?.puzzle)
}

// Adds the yard to the sitting, or replaces the own yard with its title. Returns its position.
fn Game.add_own(edit self, puzzle: Winnable) -> Size {
  at = @position_for(puzzle.title)
  if at < @attempts.size {
    @attempts[at] = Attempt(puzzle)
  } else {
    @attempts.push(Attempt(puzzle))
  }

  at
}

// Where the own yard with this title is, or else where a new one goes.
fn Game.position_for(self, title: Str) -> Size {
  own = @attempts[first_own..]
  first_own + (own.find_where(attempt => attempt.puzzle.title == title) else own.size)
}
