import ../rules/binding { encloses }
import ../rules/samples { Sample }

test "a drop between a binder and the rail goes to the binder, and one on the rail is free" (
  sample: Sample,
) {
  layout = Layout.for_drawing(Line.of(sample.term()))
  rail = layout.rail_box()
  for index, _ in layout.line.binders {
    box = layout.binder_box(index)
    for across in [0.05, 0.5, 0.95] {
      x = box.x + across * box.width
      for step in 0..20 {
        down = F64(step) / 20.0
        expect layout.target_at(Point { x, y: box.y + down * (rail.y - box.y) })
          == some(Owner.binder(index))
        expect layout.target_at(Point { x, y: rail.y + down * rail.height }) == some(Owner.free)
      }
    }
  }

  // A short pull straight down from a use is enough, and a wobble on the use draws nothing.
  for index, _ in layout.line.uses {
    box = layout.use_box(index)
    expect layout.target_at(Point { x: box.center(), y: rail.y - 0.3 }) == some(Owner.free)
    expect layout.target_at(Point { x: box.center(), y: box.y + box.height }) is none
  }
}

test "a scope is shaded over the uses in its body, and none in a definition" (sample: Sample) {
  layout = Layout.snug(Line.of(sample.term()))
  for index, binder in layout.line.binders {
    box = layout.scope_box(binder)
    for use, _ in layout.line.uses {
      is_shaded = box.spans(layout.use_box(use).center())
      claim is_shaded == encloses(sample.term(), index, use)
    }
  }
}
