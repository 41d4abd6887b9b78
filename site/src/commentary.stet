// Says what has just happened, and what to do next.
import ./button_row { ButtonRow }
import ./chart { Side }
import ./concert
import ./remarks { Remark }
import ./session
import ./wording

pub view Commentary() {
  <section class="panel commentary" class.refused={remarks.conflict is not none}>
    <div role="status">
      if session.is_guest {
        <h2 class="result sun">"A round for you"</h2>
        <p>"Two players made this song, while trying to leave each other no room."</p>
      } else if remarks.latest is some(remark) {
        <RemarkWords remark={remark}/>
      } else if session.winner is some(side) {
        <Result winner={side}/>
      } else {
        <Prompt/>
      }
    </div>
    <ButtonRow/>
  </section>
}

view RemarkWords(remark: Remark) {
  match remark {
    :refused_note(conflict) => {
      <h2>{wording.name_trouble(conflict.trouble)}</h2>
      <p>{wording.explain(conflict)}</p>
    }
    :refused_water(water, conflict) => {
      <h2>{wording.name_trouble(conflict.trouble)} " on {water.label}"</h2>
      <p>{wording.explain(conflict)} " The water stays {session.water.label}."</p>
    }
    :hint(move) => {
      <h2>"Loon whispers"</h2>
      <p>"Try {wording.name_move(move)}."</p>
    }
  }
}

view Result(winner: Side) {
  (lineup, loser) = (session.lineup, winner.other())

  <h2 class="result {winner.name}">
    if lineup.is_you(winner) { "You win!" } else { "{lineup.name(winner)} wins" }
  </h2>
  <p>
    if lineup.is_you(loser) { "You have" } else { "{lineup.name(loser)} has" }
    " no note left that fits, so the round is finished."
  </p>
}

view Prompt() {
  <h2>{whose_turn()}</h2>
  if session.current.song.moves.last() is some(move) {
    <p>"{session.lineup.name(move.note.side)} put {wording.name_move(move)}."</p>
  } else if session.can_move {
    <p>
      "Choose a note, and put it on a lily. Each petal is a note that still fits there. Make the other side run out first."
    </p>
  }
}

fn whose_turn() -> Text {
  name = session.lineup.name(session.turn)
  if session.lineup.is_you(session.turn) { return "Your turn" }
  if session.can_move { return "{name}'s turn" }
  if concert.round_tick is none { "{name} is thinking…" } else { "{name} is listening…" }
}
