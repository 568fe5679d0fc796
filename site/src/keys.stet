// The keyboard shortcuts that work anywhere on the page.
import widgets/shortcuts { Command }
import ./state/playhead
import ./state/trip

type Action = play | back | forward | undo | redo

const commands = [
  Command { id: Action.play, label: "Play or pause", keys: "p" },
  Command { id: Action.back, label: "Previous start or end of a duty", keys: "j" },
  Command { id: Action.forward, label: "Next start or end of a duty", keys: "k" },
  Command { id: Action.undo, label: "Undo", keys: "mod+z" },
  Command { id: Action.redo, label: "Redo", keys: "mod+shift+z" },
]

var listener = shortcuts.Listener()

pub fn press(key: KeyEvent) {
  match (@listener.press(key, commands) else return) {
    :play => playhead.toggle()
    :back => playhead.skip_back()
    :forward => playhead.skip_forward()
    :undo => trip.undo()
    :redo => trip.redo()
  }
}

pub view KeyList() {
  <shortcuts.Sheet commands={commands}/>
}
