// A term's picture, and the pieces that the drawing board shares with it.
import ../rules/line { Binder, Line }
import ../rules/owner { Owner, owners_in }
import ../rules/term { Term }
import ../wording/names { describe_owners }
import ./layout { Box, Layout, Point, arc, row_height }

const hue_count = 5

// A term with each use linked to its real owner. `wrong` and `lit` are uses to draw attention to.
pub view Diagram(term: Term, wrong: [Int] = [], lit: [Int] = []) {
  <Picture layout={Layout.snug(Line.of(term))} wrong={wrong} lit={lit}/>
}

// `stray_links` are a student's wrong arrows, which are drawn beside the right ones. Without them,
// it's the term itself that's at fault, so a wrong use's own arrow is the one that's marked.
pub view Picture(
  layout: Layout,
  wrong: [Int] = [],
  lit: [Int] = [],
  stray_links: [(Int, Owner)] = [],
) {
  line = layout.line
  owners = owners_in(line)
  has_rail = owners.has(:free) or stray_links.any(stray => stray.1 is :free)

  <Sheet layout={layout} role="img" aria-label="{line.text()}: {describe_owners(line)}">
    <Canvas layout={layout}>
      <Scopes layout={layout}/>
      if has_rail {
        <line class="rail" x1="0.2" x2={layout.width - 0.2} y1={layout.rail} y2={layout.rail}/>
      }
      for stray in stray_links key stray.0 {
        <Wire layout={layout} use={stray.0} owner={stray.1} is_wrong={true}/>
      }
      for use, owner in owners key use {
        is_wrong = wrong.has(use) and stray_links.is_empty()
        <Wire layout={layout} use={use} owner={owner} is_wrong={is_wrong}/>
      }
    </Canvas>
    if has_rail {
      <div class="rail-label" style.top="{layout.rail}em"><span>"free"</span></div>
    }
    <Punctuation layout={layout}/>
    for index, binder in line.binders key index {
      <Cell box={layout.binder_box(index)} data-hue={hue_of(some(:binder(index)))}>
        <BinderText binder={binder}/>
      </Cell>
    }
    for index, use in line.uses key index {
      <Cell
        box={layout.use_box(index)}
        data-hue={hue_of(some(owners[index]))}
        data-mark={if wrong.has(index) { "wrong" } else if lit.has(index) { "lit" }}
      >
        <var>{use.name}</var>
      </Cell>
    }
  </Sheet>
}

// A binder and all that's linked to it share a color.
pub fn hue_of(link: Owner?) -> Text {
  match link {
    some(:binder(index)) => "{index % hue_count}"
    some(:free) => "free"
    none => "plain"
  }
}

// The surface that a picture is drawn on. It shrinks its type to fit, and past that it scrolls.
pub view Sheet(layout: Layout, children: view(), ...div) {
  <div class="frame">
    <div
      class="sheet"
      style.--ems={layout.width}
      style.width="{layout.width}em"
      style.height="{layout.height}em"
      ...
    >
      children()
    </div>
  </div>
}

pub view Canvas(layout: Layout, children: view()) {
  <svg viewBox="0 0 {layout.width} {layout.height}" aria-hidden="true">children()</svg>
}

pub view Cell(box: Box, children: view(), ...span) {
  <span
    class="cell"
    style.left="{box.x}em"
    style.top="{box.y}em"
    style.width="{box.width}em"
    style.height="{box.height}em"
    ...
  >
    children()
  </span>
}

pub view BinderText(binder: Binder) {
  match binder.kind {
    :lambda => <span>"λ" <var>{binder.name}</var> "."</span>
    :let => <span>"let " <var>{binder.name}</var> " ="</span>
  }
}

// The parentheses, and each `in`, which has the color of its let.
pub view Punctuation(layout: Layout) {
  for index, binder in layout.line.binders key index {
    if binder.kind is :let {
      <Cell
        box={layout.cells[binder.dot]}
        data-hue={hue_of(some(:binder(index)))}
        aria-hidden="true"
      >
        "in"
      </Cell>
    }
  }
  for at, token in layout.line.tokens key at {
    if token is :open | :close {
      <Cell box={layout.cells[at]} data-hue="faint" aria-hidden="true">{token.text()}</Cell>
    }
  }
}

pub view Scopes(layout: Layout) {
  for index, binder in layout.line.binders key index {
    box = layout.scope_box(binder)
    <rect
      class="scope"
      data-hue={hue_of(some(:binder(index)))}
      x={box.x}
      y={box.y}
      width={box.width}
      height={box.height}
      rx="0.2"
    />
  }
}

pub view Wire(layout: Layout, use: Int, owner: Owner, is_wrong: Bool = false) {
  from = layout.use_top(use)

  <g class="wire" class.wrong={is_wrong} data-hue={hue_of(some(owner))}>
    match owner {
      :binder(binder) => {
        tip = layout.binder_top(binder)
        <path d={arc(Point { x: from.x, y: from.y + 0.12 }, Point { x: tip.x, y: tip.y - 0.14 })}/>
        <polygon points="0,0.12 -0.13,-0.18 0.13,-0.18" transform="translate({tip.text()})"/>
      }
      :free => {
        <path d="M {from.x},{from.y + row_height - 0.02} V {layout.rail - 0.1}"/>
        <circle cx={from.x} cy={layout.rail} r="0.1"/>
      }
    }
  </g>
}
