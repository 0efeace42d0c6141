// Playing by keyboard.
import browser
import widgets/shortcuts { Command, Listener }
import ../state/aim { Dial }
import ../state/game

pub type Move = turn(Dial, Int) | go | hint | stop

pub live commands: List<Command<Move>> = if game.is_free_play {
  commands_with("Stop the dig", [Command { id: :hint, label: "Take a hint", keys: "h" }])
} else {
  commands_with("Skip to the end", [])
}

fn commands_with(escape_label: Str, extras: List<Command<Move>>) -> List<Command<Move>> {
  always: List<Command<Move>> = [
    Command { id: :go, label: "Throw, skip, or aim again", keys: "space" },
    Command { id: :stop, label: escape_label, keys: "escape" },
    Command { id: :turn(:stand, -1), label: "Walk counterclockwise", keys: "left" },
    Command { id: :turn(:stand, 1), label: "Walk clockwise", keys: "right" },
    Command { id: :turn(:angle, -1), label: "Aim counterclockwise", keys: "a" },
    Command { id: :turn(:angle, 1), label: "Aim clockwise", keys: "d" },
    Command { id: :turn(:strength, 1), label: "Throw harder", keys: "w" },
    Command { id: :turn(:strength, -1), label: "Throw more gently", keys: "s" },
    Command { id: :turn(:size, 1), label: "Choose a larger drop", keys: "e" },
    Command { id: :turn(:size, -1), label: "Choose a smaller drop", keys: "q" },
  ]

  always + extras
}

var listener = Listener()

pub fn press(event: KeyEvent) {
  // Enter that's held on a button would click it again and again, and spend the whole purse.
  if event.repeat and event.key == "Enter" and not game.is_free_play { event.prevent_default() }
  if is_for_focused_control(event) { return }
  move = @listener.press(event, @commands) else return
  match move {
    :turn(dial, steps) => game.turn(dial, steps)
    _ if event.repeat => {}
    :go => game.go()
    :hint => game.take_hint()
    :stop => game.stop()
  }
}

// A button keeps Space, and a slider keeps the arrows.
fn is_for_focused_control(event: KeyEvent) -> Bool {
  tag = document.active_element?.tag_name else ""
  (tag == "BUTTON" and event.key == " ") or (tag == "INPUT" and event.key.starts_with("Arrow"))
}
