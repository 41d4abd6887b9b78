// The two games that are kept: the one that's being played, and the last one that was replaced.
import ./game { Game, side_of_turn }
import ./lineup { Lineup }
import ./round { Water }
import ./song { Conflict }

// A game, and who is playing it. Its first `copied` notes came from another game, by Try from here.
pub data Contest { lineup: Lineup, game: Game, copied: Size = 0 }
  where copied <= game.song.moves.size

pub fn Contest.new(lineup: Lineup, water: Water) -> Contest {
  claim result.lineup == lineup and result.game.song.water == water
  claim result.game.song.moves.is_empty()

  Contest { lineup, game: Game(water) }
}

// The game that Play again begins.
pub fn Contest.rematch(self) -> Contest {
  claim result.lineup == @lineup.for_rematch() and result.game.song.water == @game.song.water
  claim result.game.song.moves.is_empty()

  Contest(@lineup.for_rematch(), @game.song.water)
}

// Another try at this game, from just after its first `count` notes.
pub fn Contest.tried_from(self, count: Size) -> Contest {
  require count <= @game.song.moves.size
  claim result.lineup == @lineup and result.game.song.water == @game.song.water
  claim result.game.song.moves == @game.song.moves[..count]
  claim result.copied == count and not result.is_worth_keeping()

  Contest { lineup: @lineup, game: @game.as_of(count), copied: count }
}

// Whether a person has placed any of its notes. Those that were copied don't count.
pub fn Contest.is_worth_keeping(self) -> Bool {
  // Only a rival whose turn it was at the start can place a note before anyone else has.
  spec rival_opens = @lineup.rival is not none and @lineup.your_side != side_of_turn(@copied)
  claim result == (@game.song.moves.size - @copied >= if rival_opens { 2 } else { 1 })

  @game.song.moves[@copied..].any(move => @lineup.rival_on(move.note.side) is none)
}

pub type Shelf { pub readonly current: Contest, pub readonly last: Contest? }
  claim if @last is some(kept) { kept.is_worth_keeping() }

// `last` is left out if it isn't worth keeping.
pub fn Shelf.new(take current: Contest, take last: Contest?) -> Shelf {
  Shelf { current, last: if last is some(it) and it.is_worth_keeping() { last } else { none } }
}

// The current game has had a move made, or taken back.
pub fn Shelf.continued(self, game: Game) -> Shelf {
  require game.song.water == @current.game.song.water
  claim result.current.game == game and result.current.lineup == @current.lineup
  claim result.last == @last

  // A copied note that's been taken back is gone, so one that's placed there is the player's own.
  claim result.current.copied == min(@current.copied, game.song.moves.size)

  copied = min(@current.copied, game.song.moves.size)
  Shelf { ..self, current: Contest { ..@current, game, copied } }
}

// The current game goes on, on other water. Fails with a Conflict if its notes would clash there.
pub fn Shelf.after_changing_water(self, water: Water) -> Shelf {
  claim succeeds == @current.game.song.suits(water)
  claim if fails Conflict(conflict) { @current.game.song.would_clash(water, conflict) }
  claim if succeeds {
    result.current.game.song.water == water and result.current.lineup == @current.lineup
  }

  // Nobody loses a note, a turn or their last game.
  claim if succeeds {
    result.current.game.song.moves == @current.game.song.moves
      and result.current.game.turn() == @current.game.turn()
      and result.last == @last
  }

  // It doesn't count as a person's note, so it can't make this game displace the last one later.
  claim if succeeds {
    result.current.copied == @current.copied
      and result.current.is_worth_keeping() == @current.is_worth_keeping()
  }

  Shelf { ..self, current: Contest { ..@current, game: @current.game.on_water(water) } }
}

// A new game or a try takes the current game's place.
pub fn Shelf.after_starting(self, take next: Contest) -> Shelf {
  claim result.current == next
  claim result.last == if @current.is_worth_keeping() { some(@current) } else { @last }

  Shelf(next, if @current.is_worth_keeping() { @current } else { @last })
}

pub fn Shelf.after_last_game(self) -> Shelf {
  claim if @last is none {
    result == self
  } else {
    result.current == @last
      and result.last == if @current.is_worth_keeping() { some(@current) } else { none }
  }

  if @last is some(kept) { Shelf(kept, @current) } else { self }
}

// A new game never loses a person's notes. Nor does a second, if they haven't played in between.
pub proof fn can_be_brought_back(
  before: Shelf,
  first: Lineup,
  first_water: Water,
  second: Lineup,
  second_water: Water,
) {
  require before.current.is_worth_keeping()

  spec once = before.after_starting(Contest(first, first_water))
  claim once.after_last_game().current == before.current
  claim once.after_starting(Contest(second, second_water)).after_last_game().current
    == before.current
}

// Nor does a try. While no person has added to it, whatever a rival has, the game that it replaced
// outlasts a new game, and Last game brings that back without keeping the try.
pub proof fn untouched_try_displaces_nothing(
  before: Shelf,
  source: Contest,
  count: Size,
  now: Game,
  lineup: Lineup,
  water: Water,
) {
  require before.current.is_worth_keeping() and count <= source.game.song.moves.size
  require now.song.water == source.game.song.water
  require every at, move in now.song.moves {
    at < count or source.lineup.rival_on(move.note.side) is not none
  }

  spec trying = before.after_starting(source.tried_from(count)).continued(now)
  claim trying.after_last_game().current == before.current and trying.after_last_game().last is none
  claim trying.after_starting(Contest(lineup, water)).after_last_game().current == before.current
}
