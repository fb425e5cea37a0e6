// Works back from an answer to the term that it would be right for, had the parentheses been
// elsewhere. There are too many places for them to try each.
import ./binding { binder_count }
import ./line { Line, Token }
import ./shape { are_equivalent }
import ./substitution { Substitution }
import ./term { Term }

// The question's binders and uses in their order, but grouped so that the answer is right.
pub fn term_answered(task: Substitution, answer: Term) -> Term? {
  claim if result is some(body) { binder_count(body) == binder_count(task.body) }
  claim if result is some(body) {
    are_equivalent(answer, Substitution { ..task, body }.result())
  }

  asked = Line.of(task.body)
  var unread = asked.tokens.filter(it => it is not :open | :close | :gap).reversed()
  body = try regroup(task, answer, edit unread, false)
  built = Line.of(body)
  is_whole = built.binders.size == asked.binders.size and built.uses.size == asked.uses.size
  is_right = are_equivalent(answer, Substitution { ..task, body }.result())
  if is_whole and is_right { body } else { none }
}

// Builds a term like what's written, from the tokens in `unread`, which has the next one last.
// `is_hidden` says that a binder of the name that's being replaced reaches this far.
fn regroup(task: Substitution, written: Term, edit unread: List<Token>, is_hidden: Bool) -> Term? {
  is_target = not is_hidden and unread.last() is some(:use(next)) and next == task.name
  if is_target and are_equivalent(written, task.replacement) { return read_use(edit unread) }

  match written {
    :use(_) => read_use(edit unread)
    :lambda(_, body) => {
      :binder(:lambda, name) = try unread.pop() else return none
      Term.lambda(name, try regroup(task, body, edit unread, is_hidden or name == task.name))
    }
    :apply(function, argument) => {
      left = try regroup(task, function, edit unread, is_hidden)
      Term.apply(left, try regroup(task, argument, edit unread, is_hidden))
    }
    :let(_, definition, body) => {
      :binder(:let, name) = try unread.pop() else return none
      left = try regroup(task, definition, edit unread, is_hidden)
      if unread.pop() is not some(:word_in) { return none }
      Term.let(name, left, try regroup(task, body, edit unread, is_hidden or name == task.name))
    }
  }
}

fn read_use(edit unread: List<Token>) -> Term? {
  if unread.pop() is some(:use(name)) { Term.use(name) } else { none }
}
