// The two games that are kept: the one that's being played, and the last one that was replaced.
import ./game { Game }
import ./setup { Setup }

// A game, and who is playing it.
pub data Contest { setup: Setup, game: Game } where setup.spacing == game.song.spacing

pub fn Contest.new(setup: Setup) -> Contest { Contest { setup, game: Game(setup.spacing) } }

// Whether a person has placed any of its notes.
pub fn Contest.is_worth_keeping(self) -> Bool {
  // Only a rival who plays Sun can place a note before anyone else has.
  spec rival_opens = @setup.rival is not none and @setup.your_side == :moon
  claim result == (@game.song.moves.size >= if rival_opens { 2 } else { 1 })

  @game.song.moves.any(move => @setup.rival_on(move.note.side) is none)
}

pub type Shelf { pub readonly current: Contest, pub readonly last: Contest? }
  claim if @last is some(kept) { kept.is_worth_keeping() }

// `last` is left out if it isn't worth keeping.
pub fn Shelf.new(take current: Contest, take last: Contest?) -> Shelf {
  Shelf { current, last: if last is some(it) and it.is_worth_keeping() { last } else { none } }
}

// The current game has had a move made, or taken back.
pub fn Shelf.continued(self, game: Game) -> Shelf {
  require game.song.spacing == @current.setup.spacing
  claim result.current.game == game and result.current.setup == @current.setup
  claim result.last == @last

  Shelf { ..self, current: Contest { ..@current, game } }
}

pub fn Shelf.after_new_game(self, setup: Setup) -> Shelf {
  claim result.current.setup == setup and result.current.game.song.moves.is_empty()
  claim result.last == if @current.is_worth_keeping() { some(@current) } else { @last }

  Shelf(Contest(setup), if @current.is_worth_keeping() { @current } else { @last })
}

pub fn Shelf.after_last_game(self) -> Shelf {
  claim if @last is none {
    result == self
  } else {
    result.current == @last
      and result.last == if @current.is_worth_keeping() { some(@current) } else { none }
  }

  if @last is some(kept) { Shelf(kept, @current) } else { self }
}

// A new game never loses a person's notes. Nor does a second, if they haven't played in between.
pub proof fn can_be_brought_back(before: Shelf, first: Setup, second: Setup) {
  require before.current.is_worth_keeping()

  spec once = before.after_new_game(first)
  claim once.after_last_game().current == before.current
  claim once.after_new_game(second).after_last_game().current == before.current
}
