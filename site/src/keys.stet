// Playing from the keyboard.
import widgets/shortcuts { Command }
import ./aiming
import ./game

pub type Action =
  | select(Int)
  | shortcut
  | cloud(step: Int)
  | turn(step: Int)
  | field(step: Int)
  | mark
  | move_mark(east: Int, south: Int)
  | confirm
  | cancel
  | undo
  | hurry
  | pause
  | pace
  | help

// Whether it goes on for as long as its key is held.
fn Action.repeats(self) -> Bool { self is :cloud(_) | :turn(_) | :field(_) | :move_mark(_, _) }

pub live commands: List<Command<Action>> = [
  Command { id: :shortcut, label: "Tow, cancel, call home or resume", keys: "t" },
  Command { id: :cloud(1), label: "Aim at the next nearest cloud", keys: "c" },
  Command { id: :cloud(-1), label: "Aim at the cloud before", keys: "x" },
  Command { id: :turn(1), label: "Aim at the next nearest turning point", keys: "r" },
  Command { id: :turn(-1), label: "Aim at the turning point before", keys: "e" },
  Command { id: :field(1), label: "Aim at the next nearest field, to land", keys: "l" },
  Command { id: :field(-1), label: "Aim at the field before", keys: "k" },
  Command { id: :mark, label: "Aim at a mark in open country", keys: "m" },
  Command { id: :move_mark(0, -1), label: "Move the mark north", keys: "up" },
  Command { id: :move_mark(0, 1), label: "Move the mark south", keys: "down" },
  Command { id: :move_mark(-1, 0), label: "Move the mark west", keys: "left" },
  Command { id: :move_mark(1, 0), label: "Move the mark east", keys: "right" },
  Command { id: :confirm, label: "Give the order", keys: "enter" },
  Command { id: :confirm, label: "Add it to the route", keys: "shift+enter" },
  Command { id: :cancel, label: "Drop the order", keys: "escape" },
  Command { id: :undo, label: "Undo the last stop or field", keys: "u" },
  Command { id: :hurry, label: "Hurry, or stop hurrying", keys: "h" },
  Command { id: :pause, label: "Pause or play", keys: "p" },
  Command { id: :pace, label: "Faster or slower", keys: "f" },
  Command { id: :help, label: "How to play", keys: "?" },
]

live pilot_commands = List.filled_by(game.members.size, pilot => {
  Command { id: Action.select(pilot), label: game.members[pilot].title, keys: "{pilot + 1}" }
})

// The keys that aim, or drop an order, also work while Shift is held for an addition.
live shifted_commands = @commands
  .filter(
    command => command.id is :cloud(_) | :turn(_) | :field(_) | :mark | :move_mark(_, _) | :cancel
  )
  .map(command => Command { ..command, keys: "shift+{command.keys}" })

var listener = shortcuts.Listener()

pub fn press(event: KeyEvent) {
  aiming.hold_shift(event.shift)

  // Unless there's an order to give, Enter belongs to the button that has the focus, and the arrows
  // scroll the page.
  usable = (@commands + @shifted_commands).filter(command => {
    aiming.aim is not none or command.id is not :confirm | :move_mark(_, _)
  })

  chosen = @listener.press(event, usable + @pilot_commands) else return
  if event.repeat and not chosen.repeats() { return }
  match chosen {
    :select(pilot) => game.select(pilot)
    :shortcut => game.take_shortcut(game.selected)
    :cloud(step) => aiming.step_through_clouds(step)
    :turn(step) => aiming.step_through_turns(step)
    :field(step) => aiming.step_through_fields(step)
    :mark => aiming.move_mark(0, 0)
    :move_mark(east, south) => aiming.move_mark(east, south)
    :confirm => aiming.confirm()
    :cancel => aiming.cancel()
    :undo => game.undo(game.selected)
    :hurry => game.toggle_hurry(game.selected)
    :pause => game.set_pace(if game.pace == :paused { :steady } else { :paused })
    :pace => game.set_pace(if game.pace == :fast { :steady } else { :fast })
    :help => game.show(:help)
  }
}
