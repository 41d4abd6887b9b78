// The dialog that sets up a game. Nothing changes until it's submitted.
import widgets/dialog { Dialog }
import ./chart { Side }
import ./playing
import ./rival { Rival }
import ./round { Water }
import ./session
import ./shelf { Contest }
import ./wording

table describe_rival(rival: Rival) -> Str {
  :duckling => "Just paddling"
  :heron    => "Sharp-eyed"
  :loon     => "Thinks ahead"
}

pub view NewGame(on.close) {
  var lineup = session.lineup
  var water = session.water

  <Dialog aria-label="New game" on.close={on.close()}>
    <form
      on.submit={
        playing.start(Contest(@lineup, @water))
        on.close()
      }
    >
      <h2>"A new round"</h2>
      <fieldset class="rivals">
        <legend>"Play against"</legend>
        for rival in Rival.all {
          <Option
            name="rival"
            label={rival.label}
            hint={describe_rival(rival)}
            checked={@lineup.rival == rival}
            on.change={@lineup.rival = rival}
          />
        }
        <Option
          name="rival"
          label="A friend"
          hint="On this screen"
          checked={@lineup.rival is none}
          on.change={@lineup.rival = none}
        />
      </fieldset>
      <fieldset disabled={@lineup.rival is none}>
        <legend>"Your side"</legend>
        for side in Side.all {
          notes = side.notes().map(note => note.name).join(", ")
          hint = "Goes {if side == :sun { "first" } else { "second" }}, with {notes}"
          <Option
            name="side"
            label={side.label}
            hint={hint}
            checked={@lineup.your_side == side}
            on.change={@lineup.your_side = side}
          />
        }
      </fieldset>
      <fieldset>
        <legend>"The water"</legend>
        for water in Water.all {
          <Option
            name="water"
            label={water.label}
            hint={wording.describe_water(water)}
            checked={@water == water}
            on.change={@water = water}
          />
        }
      </fieldset>
      <footer>
        <button type="button" on.click={on.close()}>"Cancel"</button>
        <button class="primary">"Begin"</button>
      </footer>
    </form>
  </Dialog>
}

view Option(label: Str, hint: Str, ...input) {
  <label>
    <input type="radio" aria-label={label} aria-description={hint} .../>
    <b>{label}</b>
    <small>{hint}</small>
  </label>
}
