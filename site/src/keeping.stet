// Keeps the game and the last game in the browser's storage, where every tab shares them.
import json { Json }
import storage
import ./chart { Side }
import ./lineup { Lineup }
import ./notation
import ./playing
import ./rival { Rival }
import ./shelf { Contest, Shelf }

data SavedContest { rival: Rival?, your_side: Side, game: Text, copied: Int = 0 }

// Both games are in one value, so that neither is ever saved without the other.
//
// The current game's fields are at the top level because the first saves held just one game, and
// old saves have to go on opening. Only `new` and `current` need to know that. A format.Flat would
// read them too, but would write the fields in another order, and so change the text of every save.
data Saved {
  rival: Rival?,
  your_side: Side,
  game: Text,
  last: SavedContest? = none,
  seed: Int = 0,
  copied: Int = 0,
}

Saved is Json

fn Saved.new(take current: SavedContest, take last: SavedContest?, seed: Int) -> Saved {
  SavedContest { rival, your_side, game, copied } = take current
  Saved { rival, your_side, game, last, seed, copied }
}

fn Saved.current(self) -> SavedContest {
  SavedContest { rival: @rival, your_side: @your_side, game: @game, copied: @copied }
}

data Outdated {}

fn Saved.replace_if_seen(edit self, seen: Saved, wanted: Saved) {
  claim succeeds == (old self == seen)
  claim if succeeds { self == wanted } else { identical(self, old self) }

  if self != seen { fail Outdated {} }
  self = copy wanted
}

live saved = storage.slot(
  "game",
  Saved { rival: none, your_side: :sun, game: "" },
  on.outside_change: follow(),
)

// The games that were last saved here, by any tab, or else a new one.
pub live shelf = unpack(@saved.value)

// This settles the rival's next answer. A browser has no lock on its storage, so two tabs may
// answer at the same moment, and then they have to save the same thing.
pub live seed = @saved.value.seed

pub fn new_seed() -> Int { Random.below(1_000_000) }

// Whether the latest change to the game was made in another tab.
pub var is_following = false

fn follow() {
  @is_following = true
  playing.follow()
}

// A tab that's been frozen may have missed a save. This takes the newer games, and returns whether
// there were any. Whatever changes the game or judges by it calls this first, and then does one of
// two things.
//
// - New game, Try from here and Play your own go on, since they're wanted whatever has been played
//   meanwhile.
// - A lily, Hint, Undo, Play again, Last game, a choice of water and the rival's answer stop, since
//   they were meant for a game that's gone.
pub fn catch_up() -> ignorable Bool {
  seen = copy @saved.value
  @saved.read_again()
  @saved.value != seen
}

// Another tab may save even after `catch_up` has looked. Then this saves nothing, takes the newer
// games and returns false.
pub fn save(next: Shelf, next_seed: Int) -> Bool {
  (seen, wanted) = (copy @saved.value, pack(next, next_seed))
  @saved.change(it => it.replace_if_seen(seen, wanted)) catch _ {
    @is_following = true
    return false
  }

  @is_following = false
  true
}

fn pack(shelf: Shelf, seed: Int) -> Saved {
  claim unpack(result) == shelf and result.seed == seed

  Saved(pack_contest(shelf.current), shelf.last.map(pack_contest), seed)
}

fn pack_contest(contest: Contest) -> SavedContest {
  Contest { lineup, game, copied } = contest
  SavedContest {
    rival: lineup.rival,
    your_side: lineup.your_side,
    game: notation.write(game),
    copied,
  }
}

fn unpack(found: Saved) -> Shelf {
  current = unpack_contest(found.current()) else Contest(Lineup {}, :calm)
  Shelf(current, if found.last is some(it) { unpack_contest(it) } else { none })
}

fn unpack_contest(found: SavedContest) -> Contest? {
  game = try notation.read(found.game)
  lineup = Lineup { rival: found.rival, your_side: found.your_side }
  if not (0 <= found.copied <= game.song.moves.size) { return none }
  Contest { lineup, game, copied: found.copied }
}
