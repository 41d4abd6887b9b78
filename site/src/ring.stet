// The board. An empty beat is a water lily, which has a petal for each note that still fits there.
// A note that has been placed is a lantern.
import widgets/list_keys
import ./boats { Boat }
import ./chart { Note }
import ./concert
import ./geometry { lily_radius, point_at }
import ./holding
import ./lookback
import ./playing
import ./remarks
import ./round { Beat, Voice, all_beats }
import ./session
import ./song { Move, trouble_between }
import ./threads { Threads }

// The beat under the pointer or the keyboard's focus.
var aim: Beat? = none

// The move that a press would make now, if it's a legal one.
live preview = legal_move_on(@aim)

fn legal_move_on(beat: Beat?) -> Move? {
  move = Move { beat: try beat, note: holding.note }
  if session.can_move and session.current.song.conflict(move) is none { move } else { none }
}

fn would_fall(petal: Move) -> Bool {
  @preview is some(move) and trouble_between(session.water, petal, move) is not none
}

fn is_marked(petal: Move) -> Bool { lookback.verdict is some(it) and it.marked.has(petal) }

pub view Ring() {
  <div class="ring" role="group" aria-label="The ring of sixteen beats">
    <svg class="underlay" viewBox="0 0 100 100" aria-hidden="true">
      <circle class="current" cx="50" cy="50" r={lily_radius}/>
      <Threads aim={@aim}/>
      <Ripples/>
      for voice in Voice.all { <Boat voice={voice}/> }
      for beat in all_beats() {
        label = point_at(beat, 48.6)
        <text class="beat-number" x={label.x} y={label.y}>"{beat + 1}"</text>
      }
    </svg>
    for beat in all_beats() { <Pad beat={beat}/> }
  </div>
}

// Each note sends out a ripple, which spreads for a few ticks after it.
view Ripples() {
  now = concert.performance else return

  for tone in now.tones.filter(it => 0 <= now.tick - it.start < 6)
      key (tone.voice, tone.start, tone.beat) {
    center = point_at(tone.beat else continue, lily_radius)
    <circle
      class="ripple {tone.note.side.name} {now.occasion.name}"
      cx={center.x}
      cy={center.y}
      r="6"
    />
  }
}

view Pad(beat: Beat) {
  live placed = session.shown.song.note_at(beat)
  live open = Note.all.filter(note => session.shown.song.conflict(Move { beat, note }) is none)
  live marked = Note.all.filter(note => is_marked(Move { beat, note }))
  live center = point_at(beat, lily_radius)

  <button
    id="beat-{beat + 1}"
    class="plain pad {session.turn.name}"
    class.sung={concert.sounding.any(tone => tone.beat == beat)}
    class.hinted={remarks.hint?.beat == beat}
    class.fits={session.can_move and @open.has(holding.note)}
    class.at-fault={
      remarks.conflict is some(it) and (it.tried.beat == beat or it.placed.beat == beat)
    }
    style.left="{@center.x}%"
    style.top="{@center.y}%"
    aria-label={describe(beat, @placed, @open, @marked)}
    aria-disabled={not session.can_move}
    on.click={
      playing.place(beat)
      if @placed is not none or event.touch { @aim = none }
    }
    on.pointerenter={if not event.touch { @aim = beat }}
    on.pointerleave={@aim = none}
    on.keydown={step_round(beat, event)}
    on.focus={@aim = beat}
    on.blur={@aim = none}
  >
    <svg viewBox="-50 -50 100 100" aria-hidden="true">
      <circle class="halo" r="49"/>
      if @placed is some(note) {
        <g class="lantern"><Lantern note={note}/></g>
      } else {
        <Lily beat={beat} open={@open} marked={@marked}/>
      }
      if @preview?.beat == beat { <g class="preview"><Lantern note={holding.note}/></g> }
    </svg>
  </button>
}

fn step_round(from: Beat, key: KeyEvent) {
  if key.alt or key.ctrl or key.meta { return }
  step = list_keys.move_for(key.key, :row) else return
  beat = list_keys.item_after(step, from, round.beat_count, :wrap, _ => true) else return
  key.prevent_default()
  Window.focus("beat-{beat + 1}")
}

fn describe(beat: Beat, placed: Note?, open: [Note], marked: [Note]) -> Text {
  if placed is some(note) { return "Beat {beat + 1}: {note.side.label}'s {note.name}" }
  if open.is_empty() { return "Beat {beat + 1}: a rest" }
  names = open.map(note => if marked.has(note) { "{note.name} (marked)" } else { "{note.name}" })
  "Beat {beat + 1}: open to {names.join(", ")}"
}

// Sun's petals climb the left side of a lily, and Moon's climb the right.
table petal_angle(note: Note) -> Int {
  :do  => -150
  :mi  => -90
  :sol => -30
  :re  => 150
  :fa  => 90
  :la  => 30
}

// A marked petal has this at its tip.
const star = "M0-16L4.7-6.5L15.2-4.9L7.6 2.5L9.4 12.9L0 8L-9.4 12.9L-7.6 2.5L-15.2-4.9L-4.7-6.5z"

view Lily(beat: Beat, open: List<Note>, marked: List<Note>) {
  <path class="leaf" d="M0-6L8-42A43 43 0 1 1-8-42z" transform="rotate({beat * 120})"/>
  for note in Note.all {
    angle = petal_angle(note)
    <g transform="rotate({angle})">
      <g
        class="petal {note.side.name}"
        class.held={session.can_move and holding.note == note}
        class.loose={open.has(note) and would_fall(Move { beat, note })}
        class.marked={marked.has(note)}
        class.fallen={not open.has(note)}
      >
        <path d="M0-3C-17-17-19-33 0-46C19-33 17-17 0-3z"/>
        <text transform="translate(0 -26) rotate({-angle})">{note.name}</text>
      </g>
    </g>
  }
  for note in marked {
    <path
      class="star"
      transform="rotate({petal_angle(note)}) translate(0 -43) scale(0.62)"
      d={star}
    />
  }
  if open.is_empty() { <text class="rest">"rest"</text> } else { <circle class="heart" r="5"/> }
}

view Lantern(note: Note) {
  <g class="lamp {note.side.name}">
    <ellipse class="pool" cy="36" rx="42" ry="11"/>
    <path class="paper" d="M-21-34H21C39-20 39 18 21 31H-21C-39 18-39-20-21-34z"/>
    <ellipse class="inner" cy="-1" rx="27" ry="31"/>
    <ellipse class="flame" cy="1" rx="17" ry="24"/>
    <path class="frame" d="M-19-40h38l3 7h-44zM-27 30h54l-5 8h-44z"/>
    <text y="-1">{note.name}</text>
  </g>
}
