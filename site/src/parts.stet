// The three voices' parts, one above another. Notes in the same column are sung together.
import icons { Icon }
import ./concert
import ./round { Voice, all_beats }
import ./session
import ./singing
import ./water_menu { WaterMenu }

const column_width = 16
const row_height = 30

pub view Parts() {
  <section class="panel">
    <header>
      <h2>"The round"</h2>
      <WaterMenu/>
      <button class="small" disabled={not singing.can_listen} on.click={singing.toggle_listening()}>
        <Icon name={if concert.round_tick is none { icons.play } else { icons.square }}/>
        if concert.round_tick is none { "Listen" } else { "Stop" }
      </button>
    </header>
    <svg viewBox="-14 0 270 90" role="img" aria-label={describe_entries()}>
      for voice in Voice.all { <Part voice={voice}/> }
      if concert.round_tick is some(tick) {
        <rect
          class="playhead"
          x={round.wrap(tick) * column_width}
          width={column_width}
          height="87"
          rx="3"
        />
      }
    </svg>
  </section>
}

fn describe_entries() -> Text {
  water = session.water
  "The second voice follows {water.second} beats behind the first, and the third {water.third}"
}

view Part(voice: Voice) {
  song = session.shown.song

  <g class="part {voice.name}" transform="translate(0 {Int(voice) * row_height})">
    <text x="-13" y="18">"{voice.number}"</text>
    <rect class="staff" width={round.beat_count * column_width} height="27" rx="3"/>
    <rect class="entry" x={session.water.entry(voice) * column_width} width="1" height="27"/>
    for tick in all_beats() {
      note = song.note_at(session.water.beat_at(voice, tick)) else continue
      <rect
        class="note {note.side.name}"
        x={tick * column_width + 2}
        y={22 - 4 * Int(note)}
        width="13"
        height="4"
        rx="2"
      />
    }
  </g>
}
