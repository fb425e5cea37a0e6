// A touch on a use belongs to that use, and never draws an arrow to the binder before it.
//
// A browser aims a touch at the button that it thinks was meant, and can get that wrong twice. It
// may give the press to the binder, though the finger is just inside the use. And once the finger
// lifts, it may send the click to the binder, wherever the press went.
import ../diagram/diagram { Cell }
import ../diagram/layout { Layout }
import ../rules/line { Line }

pub data UsePress { use: Int, event: PointerEvent }

// The cell of the binder or the use that's token number `at`. It reports each press that's really
// on a use, and stops the click that would follow such a touch.
pub view TouchCell(layout: Layout, at: Int, on.press_use: UsePress, children: view(), ...span) {
  var pressed: Int? = none

  fn press(event: PointerEvent) {
    @pressed = use_under(layout.line, at, event)
    if @pressed is some(use) { on.press_use(UsePress { use, event }) }
  }

  <Cell
    box={layout.cells[at]}
    on.pointerdown={press(event)}
    on.touchend={if @pressed is not none { event.prevent_default() }}
    ...
  >
    children()
  </Cell>
}

// A press that's given to a binder, but is past its right edge, is really on the next token.
fn use_under(line: Line, at: Int, event: PointerEvent) -> Int? {
  is_misaimed = line.tokens[at] is :binder(_, _) and event.x >= event.width
  line.uses.find_where(use => use.at == if is_misaimed { at + 1 } else { at })
}
