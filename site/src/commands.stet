// The keyboard's shortcuts.
import widgets/shortcuts { Command }
import ./game
import ./main_button
import ./weather { Element }

pub type Order = stir(Element) | go_on | step_back | hint

pub const all: List<Command<Order>> = [
  Command { id: :stir(:gust), label: "More gust", keys: "g" },
  Command { id: :stir(:shade), label: "More shade", keys: "s" },
  Command { id: :stir(:warmth), label: "More warmth", keys: "w" },
  Command { id: :go_on, label: "Go on", keys: "n" },
  Command { id: :step_back, label: "Step back", keys: "b" },
  Command { id: :hint, label: "Hint", keys: "h" },
]

var listener = shortcuts.Listener()

pub fn hear(key: KeyEvent) {
  // Enter held down on the main button would otherwise play a stop that nobody had looked at.
  if key.repeat {
    if key.key == "Enter" { key.prevent_default() }
    return
  }

  match @listener.press(key, all) else return {
    :stir(element) => game.stir(element)
    :go_on => main_button.go_on()
    :step_back => game.step_back()
    :hint => game.ask_for_hint()
  }
}
