// Drawing arrows from the keyboard.
import widgets/shortcuts { Command, Keys, Listener }
import ../rules/owner { Owner }
import ./session

type Move = link(Owner) | select(step: Int)

var listener = Listener()

pub fn press(event: KeyEvent) {
  match @listener.press(event, commands(session.round.line.binders.size)) {
    some(:link(owner)) => session.link_selected(owner)
    some(:select(step)) => session.move_selection(step)
    none => {}
  }
}

pub fn digit_for(binder: Int) -> Keys {
  Keys.of("{binder + 1}") else panic("a term in the drill has at most nine binders")
}

fn commands(binders: Int) -> List<Command<Move>> {
  var all: List<Command<Move>> = [
    Command { id: :link(:free), label: "Mark it free", keys: "f" },
    Command { id: :select(-1), label: "Previous use", keys: "left" },
    Command { id: :select(1), label: "Next use", keys: "right" },
  ]

  for index in 0..binders {
    digit = digit_for(index)
    all.push(Command { id: :link(:binder(index)), label: "Binder {digit}", keys: digit })
  }

  all
}
