// A finished round travels in a link.
import browser
import router
import widgets/toasts
import ./game { Game }
import ./lineup { Lineup }
import ./notation
import ./shelf { Contest }

// The round that this page's address holds. It's never saved over the visitor's own game.
pub var shared_round: Contest? = none

pub fn link_to(game: Game) -> Text {
  "{window.origin}{router.url.cut('?').0.cut('#').0}?round={notation.write(game)}"
}

task arrive {
  text = router.query("round") else return
  if notation.read(text) is some(sent) and sent.winner() is not none {
    @shared_round = Contest { lineup: Lineup { rival: none }, game: sent }
  } else {
    toasts.show("That link doesn't hold a finished round.", kind: :warning)
    router.replace("/")
  }
}

pub fn leave_shared_round() {
  if @shared_round is not none { router.replace("/") }
  @shared_round = none
}
