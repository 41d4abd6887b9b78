// The keyboard's shortcuts.
import widgets/shortcuts { Command, Listener }
import ./concert
import ./hints
import ./holding
import ./lookback
import ./playing
import ./session
import ./singing

pub type Action = choose(Size) | listen | hint | undo | mute | done

pub const commands: List<Command<Action>> = [
  Command { id: Action.choose(0), label: "Choose your low note", keys: "1" },
  Command { id: Action.choose(1), label: "Choose your middle note", keys: "2" },
  Command { id: Action.choose(2), label: "Choose your high note", keys: "3" },
  Command { id: Action.listen, label: "Listen, or stop", keys: "l" },
  Command { id: Action.hint, label: "Get a hint", keys: "h" },
  Command { id: Action.undo, label: "Take back a move", keys: "u" },
  Command { id: Action.mute, label: "Mute or unmute", keys: "m" },
]

pub const while_looking_back: List<Command<Action>> =
  commands + [Command { id: Action.done, label: "Stop looking back", keys: "escape" }]

var listener = Listener()

// This is apart from `press` so that the list of shortcuts stays out of the proofs of app.stet's
// claims about a missed save, which follow every way to a hint or a refusal.
fn command_for(key: KeyEvent) -> Action? {
  @listener.press(key, if lookback.is_open { while_looking_back } else { commands })
}

pub fn press(key: KeyEvent) {
  command = command_for(key) else return
  if key.repeat { return }
  match command {
    :choose(index) => holding.choose(session.turn.notes()[index])
    :listen => singing.toggle_listening()
    :hint => hints.suggest()
    :undo => playing.undo()
    :mute => concert.toggle_mute()
    :done => lookback.leave()
  }
}
