// The term that arrows are drawn on, by dragging or by pressing a use and then its owner.
import ../diagram/diagram { BinderText, Canvas, Cell, Punctuation, Sheet, Wire, hue_of }
import ../diagram/layout { Layout, Point, arc }
import ../rules/owner { Owner }
import ../wording/names { binder_phrase, link_phrase, plain, use_phrase }
import ./session
import ./touch { TouchCell }

// A finger can slide this many pixels in a tap.
const tap_slide = 10.0

// `start` is in the window's pixels. `tip` is none for as long as the press may be just a tap.
data Drag { pointer: Int, use: Int, start: Point, tip: Point? = none }

pub view Board(layout: Layout, links: [Owner?]) {
  var drag: Drag? = none
  live target = target_of(layout, @drag)

  // A long term scrolls sideways. It mustn't move under a drag, so it catches up afterward.
  task show_selected {
    run while @drag is none
    restart on session.selected

    if session.selected is some(use) { Window.scroll_into_view("use-{use}") }
  }

  fn pick_up(use: Int, event: PointerEvent) {
    if event.button != 0 { return }
    session.select(use)
    @drag = Drag { pointer: event.id, use, start: Point { x: event.client_x, y: event.client_y } }
  }

  fn follow(event: PointerEvent) {
    if edit @drag is some(held) and held.pointer == event.id {
      slide = (event.client_x - held.start.x).hypot(event.client_y - held.start.y)
      if held.tip is none and slide <= tap_slide { return }

      scale = layout.width / event.width
      held.tip = Point { x: event.x * scale, y: event.y * scale }
    }
  }

  fn let_go(event: PointerEvent) {
    held = @drag else return
    if held.pointer != event.id { return }
    if @target is some(owner) {
      session.select(held.use)
      session.link_selected(owner)
    }

    @drag = none
  }

  <Sheet
    layout={layout}
    role="group"
    aria-label="The term"
    on.pointermove={follow(event)}
    on.pointerup={let_go(event)}
    on.pointercancel={@drag = none}
  >
    <Cell box={layout.rail_box()}>
      <button
        class="plain rail"
        class.aimed-at={@target is some(:free)}
        aria-label="Free"
        on.click={session.link_selected(:free)}
      >
        <span>"free"</span>
      </button>
    </Cell>
    <Punctuation layout={layout}/>
    for index, binder in layout.line.binders key index {
      <TouchCell
        layout={layout}
        at={binder.at}
        data-hue={hue_of(some(:binder(index)))}
        on.press_use={pick_up(value.use, value.event)}
      >
        <button
          class="plain binder"
          class.aimed-at={@target == some(:binder(index))}
          aria-label={plain(binder_phrase(layout.line, index))}
          on.click={session.link_selected(:binder(index))}
        >
          <BinderText binder={binder}/>
          <span class="key">{index + 1}</span>
        </button>
      </TouchCell>
    }
    for index, use in layout.line.uses key index {
      <TouchCell
        layout={layout}
        at={use.at}
        data-hue={hue_of(links[index])}
        on.press_use={pick_up(value.use, value.event)}
      >
        // An element that has both of the empty handlers keeps hold of the pointer, so the Sheet
        // still hears a drag that leaves it. A pointer selects a use on the way down, so only a
        // key's click is wanted here.
        <button
          id="use-{index}"
          class="plain use"
          aria-label={plain(use_phrase(layout.line, index))}
          aria-description={plain(link_phrase(layout.line, links[index]))}
          aria-pressed={session.selected == some(index)}
          on.pointerdown={}
          on.pointermove={}
          on.click={if event.click_count == 0 { session.select(index) }}
        >
          <var>{use.name}</var>
        </button>
      </TouchCell>
    }
    <Canvas layout={layout}>
      for use, link in links key use {
        if link is some(owner) { <Wire layout={layout} use={use} owner={owner}/> }
      }
      if @drag is some(held) and held.tip is some(tip) {
        <LooseWire layout={layout} use={held.use} tip={tip}/>
      }
    </Canvas>
  </Sheet>
}

fn target_of(layout: Layout, drag: Drag?) -> Owner? { layout.target_at(try (try drag).tip) }

// The arrow that's being dragged. It drops straight down once the pointer is below the term.
view LooseWire(layout: Layout, use: Int, tip: Point) {
  box = layout.use_box(use)
  bottom = Point { x: box.center(), y: box.y + box.height }
  path = if tip.y > bottom.y {
    "M {bottom.text()} L {tip.text()}"
  } else {
    arc(layout.use_top(use), tip)
  }

  <g class="loose">
    <path d={path}/>
    <circle cx={tip.x} cy={tip.y} r="0.09"/>
  </g>
}
