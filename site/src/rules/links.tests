import ./parse { parse }

fn marked(text: Str, links: [Owner]) -> List<(Int, LinkSlip)> {
  wrong_links(Line.of(parse(text)), links).map(wrong => (wrong.use, wrong.slip))
}

expect marked("x (λx. x y)", [:free, :binder(0), :free]) == []
expect marked("λx. λx. x", [:binder(0)]) == [(0, :shadowed(0, 1))]
expect marked("λx. x y x", [:binder(0), :free, :free]) == [(2, :cut_short(0))]
expect marked("(λx. x) x", [:binder(0), :binder(0)]) == [(1, :captured(0))]
expect marked("λx. (λx. x) x", [:binder(1), :binder(1)]) == [(1, :out_of_scope(1, 0))]
expect marked("λx. λy. x z", [:binder(1), :binder(0)]) == [(0, :other_name(1)), (1, :other_name(0))]

// She may have thought that the inner scope ended after the z, but an arrow can't show that.
expect marked("λx. (λx. z x) x", [:free, :binder(0), :free])
  == [(1, :shadowed(0, 1)), (2, :cut_short(0))]

// A let is taken as recursive whoever owns the use, and however deep in the definition it is.
expect marked("let x = x in x", [:binder(0), :binder(0)]) == [(0, :recursive(0))]
expect marked("λx. let x = x in x", [:binder(1), :binder(1)]) == [(0, :recursive(1))]
expect marked("let x = λx. x in x", [:binder(0), :binder(0)]) == [(0, :recursive(0))]

expect marked("let x = let y = z in x in x", [:free, :binder(0), :binder(0)])
  == [(1, :recursive(0))]

expect marked("let x = y in x", [:binder(0), :free]) == [(0, :other_name(0)), (1, :cut_short(0))]

expect marked("x (let x = y in x) x", [:binder(0), :free, :binder(0), :binder(0)])
  == [(0, :captured(0)), (3, :captured(0))]
