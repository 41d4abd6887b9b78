// Says what has just happened, and what to do next.
import ./session
import ./wording

pub view Commentary() {
  <section class="panel commentary" class.refused={session.refusal is not none}>
    <div role="status">
      if session.refusal is some(conflict) {
        <h2>{wording.name_trouble(conflict.trouble)}</h2>
        <p>{wording.explain(conflict)}</p>
      } else if session.winner is some(side) {
        <h2>"{side.label} wins"</h2>
        <p>"{side.other().label} has no note left that fits, so the round is finished."</p>
      } else {
        <Prompt/>
      }
    </div>
  </section>
}

view Prompt() {
  <h2>"{session.turn.label}'s turn"</h2>
  if session.current.song.moves.last() is some(move) {
    <p>"{move.note.side.label} put {wording.name_move(move)}."</p>
  } else {
    <p>"Choose a note, and put it on a lily. Each petal is a note that still fits there."</p>
  }
}
