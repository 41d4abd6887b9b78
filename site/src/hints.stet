// A hint is the move that Loon would make.
import ./background
import ./holding
import ./keeping
import ./remarks
import ./session

pub action suggest() {
  restart if running

  if keeping.catch_up() { return }
  asked_about = copy session.current
  move = await background.think(:loon, asked_about, keeping.new_seed()) else return

  // A save may have been missed while Loon thought, too.
  if keeping.catch_up() or session.current != asked_about or not session.can_move { return }
  holding.hold(move.note)
  remarks.make(:hint(move))
}
