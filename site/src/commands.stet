// Everything that a button or a key can ask for.
import widgets/shortcuts
import ./hands { Tool }
import ./rules/notes { Scale }
import ./rules/patterns { Pattern }
import ./rules/piece { Piece }
import ./session
import ./sound
import ./tools/tidy
import ./tools/tune

pub type Command =
  | choose(Tool)
  | weave(Pattern)
  | reopen(Piece)
  | visit(Piece)
  | end_visit
  | choose_scale(Scale)
  | tune
  | tidy
  | undo
  | redo
  | rain
  | mute
  | let_go

pub live keys: List<shortcuts.Command<Command>> = [
  shortcut(:choose(:play), "Play", "p"),
  shortcut(:choose(:spin), "Spin", "s"),
  shortcut(:choose(:cut), "Cut", "c"),
  shortcut(:choose(:reel), "Reel", "e"),
  shortcut(:tune, "Tune the web", "t"),
  shortcut(:tidy, "Tidy loose ends", "l"),
  shortcut(:rain, "Start or stop the rain", "r"),
  shortcut(:mute, "Mute", "m"),
  shortcut(:undo, "Undo", "mod+z"),
  shortcut(:redo, "Redo", "mod+shift+z"),
  shortcut(:let_go, "Drop a thread, a branch or a reel", "escape"),
]

fn shortcut(id: Command, label: Str, keys: shortcuts.Keys) -> shortcuts.Command<Command> {
  shortcuts.Command { id, label, keys }
}

pub fn run(command: Command) {
  // A gesture can't outlast the tool or the web that it began with.
  if command is not (:rain | :mute) { hands.withdraw_all() }

  match command {
    :choose(tool) => hands.choose(tool)
    :weave(pattern) => session.weave(pattern)
    :reopen(piece) => session.replace_own(piece)
    :choose_scale(scale) => tune.choose_scale(scale)
    :tune => tune.press()
    :visit(piece) => session.visit(piece)
    :end_visit => session.end_visit()
    :tidy => tidy.eat_loose_ends()
    :undo => session.go_back()
    :redo => session.go_forward()
    :rain => sound.toggle_rain()
    :mute => sound.toggle_mute()
    :let_go => {}
  }
}
