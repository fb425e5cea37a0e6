// Where everything in a term's picture goes. All lengths are in ems of the term's own type, so the
// picture can be scaled by its font size, and nothing has to be measured.
import ../rules/line { Binder, Line, Token }
import ../rules/owner { Owner, owners_in }

pub const row_height = 1.3
const margin = 0.45
const drop_to_rail = 0.7
const rail_depth = 1.05

pub data Point { x: F64, y: F64 }
pub data Box { x: F64, y: F64, width: F64, height: F64 }

// Arrows arc above the row of tokens, and free uses drop to a rail below it.
pub data Layout { line: Line, cells: List<Box>, width: F64, row_top: F64, rail: F64, height: F64 }

// A picture that's drawn on needs room for any arrow, and a rail that's deep enough to press.
pub fn Layout.for_drawing(line: Line) -> Layout {
  arrange(
    line,
    headroom: arc_height(row_width(line)) + 0.35,
    footroom: drop_to_rail + rail_depth + 0.1,
  )
}

// This leaves just enough room for the term's own arrows.
pub fn Layout.snug(line: Line) -> Layout {
  flat = arrange(line)
  owners = owners_in(line)
  var tallest = 0.0
  for use, owner in owners {
    if owner is :binder(binder) {
      tallest = max(tallest, arc_height(flat.binder_top(binder).x - flat.use_top(use).x))
    }
  }

  footroom = if owners.has(:free) { drop_to_rail + rail_depth } else { 0.25 }
  arrange(line, headroom: tallest + 0.25, footroom: footroom)
}

fn arrange(line: Line, headroom: F64 = 0.0, footroom: F64 = 0.0) -> Layout {
  var cells = List<Box>(), x = margin
  for token in line.tokens {
    cells.push(Box { x, y: headroom, width: width_of(token), height: row_height })
    x += width_of(token)
  }

  row_bottom = headroom + row_height
  Layout {
    line,
    cells,
    width: x + margin,
    row_top: headroom,
    rail: row_bottom + drop_to_rail,
    height: row_bottom + footroom,
  }
}

fn row_width(line: Line) -> F64 { line.tokens.sum(token => width_of(token)) }

fn width_of(token: Token) -> F64 {
  match token {
    :binder(:lambda, name) => name_width(name) + 0.65
    :binder(:let, name) => name_width(name) + 2.05
    :word_in => 1.25
    :use(name) => name_width(name)
    :open | :close => 0.4
    :gap => 0.1
  }
}

fn name_width(name: Str) -> F64 {
  primes = name.char_count() - name.replace("′", "").char_count()
  0.8 + 0.22 * F64(primes) + 0.5 * F64(name.char_count() - primes - 1)
}

pub fn Layout.use_box(self, use: Int) -> Box { @cells[@line.uses[use].at] }
pub fn Layout.binder_box(self, binder: Int) -> Box { @cells[@line.binders[binder].at] }

pub fn Layout.use_top(self, use: Int) -> Point { Point { x: @use_box(use).center(), y: @row_top } }

// A let's name is a little to the right of its middle.
pub fn Layout.binder_top(self, binder: Int) -> Point {
  shift = if @line.binders[binder].kind is :let { 0.2 } else { 0.0 }
  Point { x: @binder_box(binder).center() + shift, y: @row_top }
}

// A box round a binder's scope, from its dot on, so a let's definition is left out. Each is drawn a
// little inside the one that holds it.
pub fn Layout.scope_box(self, binder: Binder) -> Box {
  depth = @line.binders.count(outer => outer.dot < binder.at < outer.end)
  sharing_its_end = @line.binders.count(inner => inner.at > binder.at and inner.end == binder.end)
  inset = 0.08 * F64(min(depth, 4)) - 0.06
  (first, last) = (@cells[binder.dot], @cells[binder.end - 1])
  left = first.x + if binder.kind is :let { 0.1 } else { 0.0 }  // It stays clear of the definition.
  right = last.x + last.width + 0.05 * F64(min(sharing_its_end, 4))
  Box { x: left, y: @row_top + inset, width: right - left, height: row_height - 2.0 * inset }
}

pub fn Box.center(self) -> F64 { @x + @width / 2.0 }

// A longer arrow rises higher, so that it clears the ones that it spans.
fn arc_height(distance: F64) -> F64 { 0.2 + 0.42 * min(distance.abs(), 16.0).sqrt() }

// An SVG path that leaves one point upward and comes down on the other.
pub fn arc(from: Point, to: Point) -> Text {
  handle_y = min(from.y, to.y) - arc_height(to.x - from.x) * 4.0 / 3.0
  (first, second) = (Point { x: from.x, y: handle_y }, Point { x: to.x, y: handle_y })
  "M {from.text()} C {first.text()} {second.text()} {to.text()}"
}

pub fn Point.text(self) -> Text { "{@x.to_fixed(2)},{@y.to_fixed(2)}" }

// What an arrow that's let go at this point is linked to. Both kinds of target reach a little
// beyond what's drawn, since fingers miss.
pub fn Layout.target_at(self, point: Point) -> Owner? {
  row_bottom = @row_top + row_height
  if point.x < 0.0 or point.x > @width or point.y > @height + 0.5 { return none }
  if point.y < @row_top - 0.7 { return none }

  // A binder's digit hangs below it, so a binder reaches down as far as the rail.
  above = @line.binders.find_where(binder => @cells[binder.at].spans(point.x))
  if above is some(index) and point.y < @rail { return Owner.binder(index) }
  if point.y > row_bottom + 0.2 { Owner.free } else { none }
}

fn Box.spans(self, x: F64) -> Bool { @x <= x <= @x + @width }

pub fn Layout.rail_box(self) -> Box {
  Box { x: 0.15, y: @rail, width: @width - 0.3, height: rail_depth }
}
