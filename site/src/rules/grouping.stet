// Explains a wrong answer whose uses can't be matched up with the question's, because its
// parentheses are elsewhere.
import ./binding { binder_count }
import ./line { Binder, Line, Token }
import ./shape { are_equivalent }
import ./slip { Slip }
import ./substitution { Substitution }
import ./term { Kind, Name, Term }

// A binder that's closed early always shows in `misplaced_ends`. What differs is the pair of terms
// to compare. These examples have y z to go in place of x:
//
//   Term        Answer            What's compared
//   λw. w x     (λw. w) (y z)     her answer with the right one
//   λx. x x x   (λx. x x) (y z)   the term that her answer is right for with the question's
//   λx. x x     (λx. x) (y w)     the term that she seems to have read with the question's
pub fn slip_in_grouping(task: Substitution, answer: Term) -> Slip {
  (written, right) = (Line.of(answer), Line.of(task.result()))
  if outline(written) == outline(right) {
    return misplaced_ends(written, right).first() else :regrouped
  }

  // Closing a binder of x early frees some of its uses, and replacing those changes the outline.
  if term_answered(task, answer) is some(misread) and early_closing(task, misread) is some(slip) {
    return slip
  }

  if term_guessed(task, written) is some(misread) and early_closing(task, misread) is some(slip) {
    return slip
  }

  :unrecognized
}

// A slip for each binder whose scope holds fewer uses than it should, or more, from left to right.
fn misplaced_ends(line: Line, proper: Line) -> List<Slip> {
  var slips = List<Slip>()
  for index, binder in line.binders {
    extra = reach(line, binder) - reach(proper, proper.binders[index])
    if extra < 0 { slips.push(:closed_early(binder.kind, binder.name)) }
    if extra > 0 { slips.push(:ran_on(binder.kind, binder.name)) }
  }

  slips
}

fn any_runs_on(slips: [Slip]) -> Bool { slips.any(slip => slip is :ran_on(_, _)) }

// The first binder of x that this reading of the question closes early, unless it lets one run on.
fn early_closing(task: Substitution, misread: Term) -> Slip? {
  slips = misplaced_ends(Line.of(misread), Line.of(task.body))
  if any_runs_on(slips) { return none }
  slips.first_where(slip => slip is :closed_early(_, name) and name == task.name)
}

// Works back from an answer to the term that it's right for: the question's binders and uses in
// their order, but grouped otherwise. There are too many places for parentheses to try each.
fn term_answered(task: Substitution, answer: Term) -> Term? {
  claim if result is some(body) { binder_count(body) == binder_count(task.body) }
  claim if result is some(body) {
    are_equivalent(answer, Substitution { ..task, body }.result())
  }

  asked = Line.of(task.body)
  var unread = asked.tokens.filter(it => it is not :open | :close | :gap).reversed()
  body = try regroup(task, answer, edit unread, false)
  built = Line.of(body)
  is_whole = built.binders.size == asked.binders.size and built.uses.size == asked.uses.size
  is_right = are_equivalent(answer, Substitution { ..task, body }.result())
  if is_whole and is_right { body } else { none }
}

// Builds a term like what's written, from the tokens in `unread`, which has the next one last.
// `is_hidden` says that a binder of the name that's being replaced reaches this far.
fn regroup(task: Substitution, written: Term, edit unread: List<Token>, is_hidden: Bool) -> Term? {
  is_target = not is_hidden and unread.last() is some(:use(next)) and next == task.name
  if is_target and are_equivalent(written, task.replacement) { return read_use(edit unread) }

  match written {
    :use(_) => read_use(edit unread)
    :lambda(_, body) => {
      :binder(:lambda, name) = try unread.pop() else return none
      Term.lambda(name, try regroup(task, body, edit unread, is_hidden or name == task.name))
    }
    :apply(function, argument) => {
      left = try regroup(task, function, edit unread, is_hidden)
      Term.apply(left, try regroup(task, argument, edit unread, is_hidden))
    }
    :let(_, definition, body) => {
      :binder(:let, name) = try unread.pop() else return none
      left = try regroup(task, definition, edit unread, is_hidden)
      if unread.pop() is not some(:word_in) { return none }
      Term.let(name, left, try regroup(task, body, edit unread, is_hidden or name == task.name))
    }
  }
}

fn read_use(edit unread: List<Token>) -> Term? {
  if unread.pop() is some(:use(name)) { Term.use(name) } else { none }
}

// A second mistake leaves no term that her answer is right for. So this tries just the commonest
// misreading, and takes it if the answer is built like its result, whatever the names in it. She
// may have closed other binders early too.
fn term_guessed(task: Substitution, written: Line) -> Term? {
  body = closed_after_first_item(task.body, task.name)
  expected = Line.of(Substitution { ..task, body }.result())
  if outline(written) != outline(expected) { return none }
  if any_runs_on(misplaced_ends(written, expected)) { none } else { body }
}

// The term as someone sees it who takes λx. a b to mean (λx. a) b, for the given name. She ends
// the body of a let in the same way.
fn closed_after_first_item(term: Term, name: Name) -> Term {
  claim binder_count(result) == binder_count(term)

  match term {
    :use(_) => term
    :lambda(binder, :apply(function, argument)) if binder == name => :apply(
      closed_after_first_item(:lambda(binder, copy function), name),
      closed_after_first_item(argument, name),
    )
    :lambda(binder, body) => :lambda(binder, closed_after_first_item(body, name))
    :apply(function, argument) =>
      :apply(closed_after_first_item(function, name), closed_after_first_item(argument, name))
    :let(binder, definition, :apply(function, argument)) if binder == name => :apply(
      closed_after_first_item(:let(binder, copy definition, copy function), name),
      closed_after_first_item(argument, name),
    )
    :let(binder, definition, body) =>
      :let(binder, closed_after_first_item(definition, name), closed_after_first_item(body, name))
  }
}

// The order of a line's binders and uses: each binder's kind, how many uses come before it and
// before its dot, and how many there are in all. Two lines with the same outline differ only in
// names and parentheses.
fn outline(line: Line) -> (List<(Kind, Int, Int)>, Int) {
  binders = line.binders.map(it => (it.kind, uses_before(line, it.at), uses_before(line, it.dot)))
  (binders, line.uses.size)
}

fn uses_before(line: Line, at: Int) -> Int { line.uses.partition_point(use => use.at < at) }

// The number of uses in the binder's scope.
fn reach(line: Line, binder: Binder) -> Int {
  uses_before(line, binder.end) - uses_before(line, binder.dot)
}
