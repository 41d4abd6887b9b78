// Where games are kept between visits: in the browser's storage, or in a link.
import browser
import json { Json }
import router
import storage
import ./chart { Side }
import ./game { Game }
import ./lineup { Lineup }
import ./notation
import ./rival { Rival }
import ./session
import ./shelf { Contest, Shelf }

// Both games are in one value, so that neither is ever saved without the other.
data Saved {
  rival: Rival?,
  your_side: Side,
  game: Text,
  last: SavedContest? = none,
  seed: Int = 0,
  copied: Int = 0,
}

data SavedContest { rival: Rival?, your_side: Side, game: Text, copied: Int = 0 }
Saved is Json

data Outdated {}

live saved = storage.slot(
  "game",
  Saved { rival: none, your_side: :sun, game: "" },
  on.outside_change: session.follow(),
)

// The games that were last saved here, by any tab, or else a new one.
pub live shelf = unpack(@saved.value)

// This settles the rival's next answer. A browser has no lock on its storage, so two tabs may
// answer at the same moment, and then they have to save the same thing.
pub live seed = @saved.value.seed

// A tab that's been frozen may have missed a save. Then this saves nothing, takes the newer games
// and returns false.
pub fn save(next: Shelf, next_seed: Int) -> Bool {
  (seen, wanted) = (copy @saved.value, pack(next, next_seed))
  @saved.change(it => if it == seen { it = copy wanted } else { fail Outdated {} }) catch _ {
    return false
  }

  true
}

// Returns whether this tab had missed a save.
pub fn catch_up() -> ignorable Bool {
  seen = copy @saved.value
  @saved.read_again()
  @saved.value != seen
}

// One tab flips this to ask the others to wait, and they count how often they've been asked.
live flag = storage.slot("wait", false, shows_notice: false, on.outside_change: note_request())
pub var requests_to_wait = 0

fn note_request() { @requests_to_wait += 1 }

pub fn ask_others_to_wait() { @flag.set(not @flag.value) }

fn pack(shelf: Shelf, seed: Int) -> Saved {
  claim unpack(result) == shelf and result.seed == seed

  SavedContest { rival, your_side, game, copied } = pack_contest(shelf.current)
  Saved { rival, your_side, game, last: shelf.last.map(pack_contest), seed, copied }
}

fn pack_contest(contest: Contest) -> SavedContest {
  Contest { lineup, game, copied } = contest
  SavedContest {
    rival: lineup.rival,
    your_side: lineup.your_side,
    game: notation.write(game),
    copied,
  }
}

fn unpack(found: Saved) -> Shelf {
  Saved { rival, your_side, game, last, copied, .. } = found
  current =
    unpack_contest(SavedContest { rival, your_side, game, copied }) else Contest(Lineup {}, :calm)
  Shelf(current, if last is some(it) { unpack_contest(it) } else { none })
}

fn unpack_contest(found: SavedContest) -> Contest? {
  game = try notation.read(found.game)
  lineup = Lineup { rival: found.rival, your_side: found.your_side }
  if not (0 <= found.copied <= game.song.moves.size) { return none }
  Contest { lineup, game, copied: found.copied }
}

pub fn link_to(game: Game) -> Text {
  "{window.origin}{router.url.cut('?').0.cut('#').0}?round={notation.write(game)}"
}

pub fn linked_text() -> Text? { router.query("round") }

pub fn forget_link() { router.replace("/") }
