// Marks a typed substitution, and works out what went wrong with it.
import ./comparison { compare_uses }
import ./line { Binder, Line }
import ./regrouping { term_answered }
import ./shape { are_equivalent }
import ./slip { Finding, Slip }
import ./substitution { Substitution }
import ./term { Kind, Name, Term }

// An answer is right if there are no findings.
pub fn diagnose(task: Substitution, answer: Term) -> List<Finding> {
  claim result.is_empty() == are_equivalent(answer, task.result())

  if are_equivalent(answer, task.result()) { return [] }
  findings = compare_uses(task, answer) else []
  if findings.is_empty() { [Finding { slip: slip_in_grouping(task, answer) }] } else { findings }
}

fn slip_in_grouping(task: Substitution, answer: Term) -> Slip {
  (written, right) = (Line.of(answer), Line.of(task.result()))
  if outline(written) != outline(right) {
    if kind_closed_early(task, answer) is some(kind) { return :closed_early(kind, task.name) }
    if replaces_what_it_freed(task, written)
        and kind_cut_short(task.body, task.name) is some(kind) {
      return :closed_early(kind, task.name)
    }

    return :unrecognized
  }

  for index, binder in written.binders {
    extra = reach(written, binder) - reach(right, right.binders[index])
    if extra < 0 { return :closed_early(binder.kind, binder.name) }
    if extra > 0 { return :ran_on(binder.kind, binder.name) }
  }

  :regrouped
}

// Closing a binder of x early frees some of its uses, and replacing those changes the answer's
// outline. This is the kind of the first such binder, if the answer is right but for early
// closings.
fn kind_closed_early(task: Substitution, answer: Term) -> Kind? {
  (misread, asked) = (Line.of(try term_answered(task, answer)), Line.of(task.body))
  var first: Kind? = none
  for index, binder in asked.binders {
    extra = reach(misread, misread.binders[index]) - reach(asked, binder)
    if extra > 0 { return none }
    if extra < 0 and binder.name == task.name and first is none { first = binder.kind }
  }

  first
}

// If she closes every λx right after its first item, that shows even among other mistakes. She may
// have closed other λs early too.
fn replaces_what_it_freed(task: Substitution, written: Line) -> Bool {
  misread = Line.of(Substitution { ..task, body: with_short_scopes(task.body, task.name) }.result())
  if outline(written) != outline(misread) { return false }
  for index, binder in written.binders {
    if reach(written, binder) > reach(misread, misread.binders[index]) { return false }
  }

  true
}

// The term as someone sees it who takes λx. a b to mean (λx. a) b, for the given name. She ends
// the body of a let in the same way.
fn with_short_scopes(term: Term, name: Name) -> Term {
  match term {
    :use(_) => term
    :lambda(binder, :apply(function, argument)) if binder == name => :apply(
      with_short_scopes(:lambda(binder, copy function), name),
      with_short_scopes(argument, name),
    )
    :lambda(binder, body) => :lambda(binder, with_short_scopes(body, name))
    :apply(function, argument) =>
      :apply(with_short_scopes(function, name), with_short_scopes(argument, name))
    :let(binder, definition, :apply(function, argument)) if binder == name => :apply(
      with_short_scopes(:let(binder, copy definition, copy function), name),
      with_short_scopes(argument, name),
    )
    :let(binder, definition, body) =>
      :let(binder, with_short_scopes(definition, name), with_short_scopes(body, name))
  }
}

// The kind of the first binder whose scope that shortens.
fn kind_cut_short(term: Term, name: Name) -> Kind? {
  match term {
    :use(_) => none
    :lambda(binder, :apply(_, _)) if binder == name => Kind.lambda
    :let(binder, _, :apply(_, _)) if binder == name => Kind.let
    :lambda(_, body) => kind_cut_short(body, name)
    :apply(first, second) | :let(_, first, second) =>
      kind_cut_short(first, name) else kind_cut_short(second, name)
  }
}

// The order of a line's binders and uses: each binder's kind, how many uses come before it and
// before its dot, and how many there are in all. Two lines with the same outline differ only in
// names and parentheses.
fn outline(line: Line) -> (List<(Kind, Int, Int)>, Int) {
  binders = line.binders.map(it => (it.kind, uses_before(line, it.at), uses_before(line, it.dot)))
  (binders, line.uses.size)
}

fn uses_before(line: Line, at: Int) -> Int { line.uses.count(use => use.at < at) }

fn reach(line: Line, binder: Binder) -> Int { line.uses.count(use => binder.covers(use)) }
