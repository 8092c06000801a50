// The table's buttons, and the keys that do the same.
import icons { Icon }
import widgets/shortcuts
import ./hand
import ./session

table Command  | label: Str     | keys: Literal {
  undo         | "Undo"         | "mod+z"
  redo         | "Redo"         | "mod+shift+z"
  show_me      | "Show me"      | "s"
  finish_round | "Finish round" | "f"
}

var listener = shortcuts.Listener()

live available = Command.all.filter(is_available)
  .map(command => shortcuts.Command { id: command, label: command.label, keys: command.keys })

fn is_available(command: Command) -> Bool {
  match command {
    :undo => session.can_undo
    :redo => session.can_redo
    :show_me | :finish_round => not session.count.is_over()
  }
}

fn run(command: Command) {
  match command {
    :undo => session.step_back()
    :redo => session.step_forward()
    :show_me => hand.show_me()
    :finish_round => session.finish_round()
  }
}

pub fn press(key: KeyEvent) {
  if @listener.press(key, @available) is some(command) { run(command) }
}

pub view Controls() {
  <div class="controls">
    <CommandButton command={:undo} class="icon" data-tip="Undo">
      <Icon name={icons.undo_2}/>
    </CommandButton>
    <CommandButton command={:redo} class="icon" data-tip="Redo">
      <Icon name={icons.redo_2}/>
    </CommandButton>
    <CommandButton command={:show_me} data-tip="Make the next move for me" data-tip-keys="S">
      "Show me"
    </CommandButton>
    <CommandButton
      command={:finish_round}
      data-tip="Make all of this round's moves"
      data-tip-keys="F"
    >
      "Finish round"
    </CommandButton>
  </div>
}

view CommandButton(command: Command, children: view(), ...button) {
  <button
    aria-label={command.label}
    disabled={not is_available(command)}
    on.click={run(command)}
    ...
  >
    children()
  </button>
}
