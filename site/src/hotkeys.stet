// The keyboard: a number for each option, C to carry on, U to undo and S to skip.
import widgets/shortcuts { Command }
import ./choices { Choice }
import ./game

type Action = choose(Choice) | carry_on | undo | skip_ahead

var listener = shortcuts.Listener()

pub fn press(event: KeyEvent) {
  // A key that's held down would otherwise race through a whole climb.
  if event.repeat { return }

  chosen = @listener.press(event, commands()) else return
  match chosen {
    :choose(choice) => game.choose(choice)
    :carry_on => game.carry_on()
    :undo => game.undo()
    :skip_ahead => game.skip_ahead()
  }
}

fn commands() -> List<Command<Action>> {
  var found = List<Command<Action>>()
  if game.current.can_undo() { found.push(Command { id: :undo, label: "Undo", keys: "u" }) }
  if game.is_playing {
    found.push(Command { id: :skip_ahead, label: "Skip", keys: "s" })
  } else if game.day.prompt is some(prompt) {
    for index, choice in prompt.options {
      found.push(Command { id: :choose(choice), label: "Option {index + 1}", keys: "{index + 1}" })
    }

    if game.current.is_reliving() {
      found.push(Command { id: :carry_on, label: "Carry on as before", keys: "c" })
    }
  }

  found
}
