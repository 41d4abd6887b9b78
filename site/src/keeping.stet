// Where a game is kept between visits: in the browser's storage, or in a link.
import browser
import json { Json }
import router
import storage
import ./chart { Side }
import ./game { Game }
import ./notation
import ./rival { Rival }
import ./setup { Setup }

data Saved { rival: Rival?, your_side: Side, game: Text }
Saved is Json

live saved = storage.slot("game", Saved { rival: none, your_side: :sun, game: "" })

pub fn save(setup: Setup, game: Game) {
  @saved.set(Saved { rival: setup.rival, your_side: setup.your_side, game: notation.write(game) })
}

// The game that was last played here, or else a new one.
pub fn load() -> (Setup, Game) {
  found = @saved.value
  game = notation.read(found.game) else return (Setup {}, Game(Setup {}.spacing))
  (Setup { rival: found.rival, your_side: found.your_side, spacing: game.song.spacing }, game)
}

pub fn link_to(game: Game) -> Text {
  "{window.origin}{router.url.cut('?').0.cut('#').0}?round={notation.write(game)}"
}

pub fn linked_text() -> Text? { router.query("round") }

pub fn forget_link() { router.replace("/") }
