// The keyboard's shortcuts, which let a presenter keep her eyes on the timeline.
import widgets/shortcuts { Command }
import ./rules/sales { Store }
import ./session

pub type Shortcut = pause | skip | help | switch(Store)

pub fn all() -> List<Command<Shortcut>> {
  var commands: List<Command<Shortcut>> = [
    Command { id: Shortcut.pause, label: "Play or pause", keys: "p" },
    Command { id: Shortcut.skip, label: "Skip a minute", keys: "s" },
    Command { id: Shortcut.help, label: "Show this guide", keys: "?" },
  ]
  for index, store in Store.all {
    commands.push(Command {
      id: Shortcut.switch(store),
      label: "Switch {store.label}",
      keys: "{index + 1}",
    })
  }

  commands
}

// A held key goes on skipping, but doesn't flip a switch back and forth.
pub fn run(shortcut: Shortcut, is_repeat: Bool) {
  if is_repeat and shortcut != :skip { return }

  match shortcut {
    :pause => session.toggle_pause()
    :skip => session.skip(60)
    :help => session.show_guide(true)
    :switch(store) => session.set_connected(store, not session.day.link(store).is_online())
  }
}
