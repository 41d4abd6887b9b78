// Which game this page is showing, and where it stands. playing.stet changes it.
import ./keeping
import ./links
import ./lookback

// A guest is hearing a round that came in a link, in place of their own game.
pub live is_guest = links.shared_round is not none
pub live showing = links.shared_round else keeping.shelf.current

pub live lineup = @showing.lineup
pub live current = @showing.game
pub live water = @current.song.water
pub live turn = @current.turn()
pub live winner = @current.winner()

// Whether it's a person's turn.
pub live can_move = @winner is none and @lineup.rival_on(@turn) is none

// What's on the ring, which is an earlier step of the game while you look back.
pub live shown = lookback.game else @current
