// Playing from the keyboard.
import widgets/shortcuts { Command }
import ./aiming
import ./game

pub type Action = select(Int) | shortcut | aim(step: Int) | confirm | cancel | pause | hurry | help

pub live commands: List<Command<Action>> = [
  Command { id: :shortcut, label: "Tow, cancel, call home or resume", keys: "t" },
  Command { id: :aim(1), label: "Aim at the next nearest cloud", keys: "c" },
  Command { id: :aim(-1), label: "Aim at the cloud before", keys: "x" },
  Command { id: :confirm, label: "Give the order", keys: "enter" },
  Command { id: :cancel, label: "Drop the order", keys: "escape" },
  Command { id: :pause, label: "Pause or play", keys: "p" },
  Command { id: :hurry, label: "Faster or slower", keys: "f" },
  Command { id: :help, label: "How to play", keys: "?" },
]

live pilot_commands = List.filled_by(game.members.size, pilot => {
  Command { id: Action.select(pilot), label: game.members[pilot].title, keys: "{pilot + 1}" }
})

var listener = shortcuts.Listener()

pub fn press(event: KeyEvent) {
  // Unless there's an order to give, Enter belongs to the button that has the focus.
  usable = @commands.filter(command => command.id != :confirm or aiming.aim is not none)
  chosen = @listener.press(event, usable + @pilot_commands) else return
  match chosen {
    :select(pilot) => game.select(pilot)
    :shortcut => game.take_shortcut(game.selected)
    :aim(step) => aiming.step_through_clouds(step)
    :confirm => aiming.confirm()
    :cancel => aiming.cancel()
    :pause => game.set_pace(if game.pace == :paused { :steady } else { :paused })
    :hurry => game.set_pace(if game.pace == :fast { :steady } else { :fast })
    :help => game.show(:help)
  }
}
