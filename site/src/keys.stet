// The keyboard's shortcuts.
import widgets/shortcuts { Command }
import ./full_screen
import ./link
import ./player
import ./saving
import ./studio

type Deed = undo | redo | play | fill_screen | leave_full_screen

var listener = shortcuts.Listener()

fn commands() -> List<Command<Deed>> {
  var available: List<Command<Deed>> = [
    Command { id: :undo, label: "Undo", keys: "mod+z" },
    Command { id: :redo, label: "Redo", keys: "mod+shift+z" },
    Command { id: :play, label: "Play or pause", keys: "p" },
    Command { id: :fill_screen, label: "Fill the screen", keys: "f" },
  ]

  if full_screen.is_on {
    available.push(Command {
      id: :leave_full_screen,
      label: "Back to the controls",
      keys: "escape",
    })
  }

  available
}

pub fn press(event: KeyEvent) {
  if saving.is_open or link.is_shown { return }
  deed = @listener.press(event, commands()) else return
  match deed {
    :undo => studio.undo()
    :redo => studio.redo()
    :play | :fill_screen if event.repeat => {}
    :play => player.toggle()
    :fill_screen => full_screen.set(not full_screen.is_on)
    :leave_full_screen => full_screen.set(false)
  }
}
