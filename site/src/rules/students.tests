// Students who each have one bad habit, and do everything else properly.
import ./line { Line, Token, text_of }
import ./owner { Owner }
import ./parse { parse, try_parse }
import ./substitution { Substitution, replace_free }
import ./term { Name, Term }
import ./trap { Trap }

// Two of them end a scope too soon. In λx. (λy. y x) x, one has λx reach only the y, and the other
// has it reach to the closing parenthesis.
pub table Habit          | trap: Trap {
  ignores_shadows        | :shadowing
  stops_after_first_use  | :scope
  stops_after_first_item | :scope
  captures               | :capture
  takes_let_as_recursive | :recursion
}

// The owner that she gives each use, from left to right.
pub fn Habit.arrows(self, term: Term) -> List<Owner> {
  var binders_seen = 0
  var arrows = @follow(term, [], edit binders_seen)
  if self is :captures {
    line = Line.of(term)
    for index, use in line.uses {
      lookalike = line.binders.find_where(it => it.name == use.name and not it.seems_to_own(use))
        else continue
      if arrows[index] is :free { arrows[index] = :binder(lookalike) }
    }
  }

  arrows
}

// `scope` has the binders that she thinks reach this far, and `is_body` says that the term starts
// right after the dot of the last of them.
fn Habit.follow(
  self,
  term: Term,
  scope: [(Name, Int)],
  edit binders_seen: Int,
  is_body: Bool = false,
) -> List<Owner> {
  match term {
    :use(name) => {
      rivals = scope.filter(it => it.0 == name)
      chosen = if self is :ignores_shadows { rivals.first() } else { rivals.last() }
      [chosen.map(it => Owner.binder(it.1)) else :free]
    }
    :lambda(name, body) => {
      binders_seen += 1
      @follow(body, scope + [(name, binders_seen - 1)], edit binders_seen, is_body: true)
    }
    :apply(function, argument) => {
      reaching = match self {
        :stops_after_first_use => 0
        :stops_after_first_item if is_body => scope.size - 1
        else => scope.size
      }

      left = @follow(function, scope, edit binders_seen, is_body: is_body)
      left + @follow(argument, scope[..reaching], edit binders_seen)
    }
    :let(name, definition, body) => {
      reaching = if self is :stops_after_first_use { 0 } else { scope.size }
      inside = scope[..reaching] + [(name, binders_seen)]
      binders_seen += 1
      in_definition = if self is :takes_let_as_recursive { inside[..] } else { scope }
      left = @follow(definition, in_definition, edit binders_seen)
      left + @follow(body, inside, edit binders_seen, is_body: true)
    }
  }
}

// The result that she types.
pub fn Habit.answer(self, task: Substitution) -> Term {
  if self is :captures { return task.careless_result() }

  body = task.renamed_body()
  var verdicts = @arrows(body).reversed().map(owner => owner is :free or self is :ignores_shadows)
  replacing(body, task, edit verdicts)
}

// `verdicts` says which uses she takes to be free, with the next use's verdict last.
fn replacing(term: Term, task: Substitution, edit verdicts: List<Bool>) -> Term {
  match term {
    :use(name) => {
      seems_free = verdicts.pop() else panic("each use has a verdict")
      if seems_free and name == task.name { task.replacement } else { term }
    }
    :lambda(binder, body) => :lambda(binder, replacing(body, task, edit verdicts))
    :apply(function, argument) => {
      left = replacing(function, task, edit verdicts)
      :apply(left, replacing(argument, task, edit verdicts))
    }
    :let(binder, definition, body) => {
      left = replacing(definition, task, edit verdicts)
      :let(binder, left, replacing(body, task, edit verdicts))
    }
  }
}

// The term as she brackets it if she takes λa. b c to mean (λa. b) c, for binders of these names.
pub fn with_one_item_bodies(term: Term, names: [Name]) -> Term {
  match term {
    :use(_) => term
    :lambda(binder, body) | :let(binder, _, body) => {
      var items: List<Term> = [copy body]
      while names.has(binder) and items[0] is :apply(function, argument) {
        items = [function, argument] + items[1..]
      }

      first = with_one_item_bodies(items[0], names)
      var closed: Term = if term is :let(_, definition, _) {
        :let(binder, with_one_item_bodies(definition, names), first)
      } else {
        :lambda(binder, first)
      }

      for item in items[1..] { closed = :apply(closed, with_one_item_bodies(item, names)) }
      closed
    }
    :apply(function, argument) =>
      :apply(with_one_item_bodies(function, names), with_one_item_bodies(argument, names))
  }
}

// Each way to misread the term by closing one binder early. She puts new parentheses round the
// start of its scope, or moves up the one that ends it.
pub fn ways_to_close_one_binder(term: Term) -> List<Term> {
  line = Line.of(term)
  var misread = List<Term>()
  for binder in line.binders {
    for last in binder.dot + 1..binder.end - 1 {
      if line.tokens[last] is not :use(_) | :close { continue }

      var words = line.tokens.map(token => token.text())
      words[last].add(")")
      var texts = [words[..binder.at].join("") + "(" + words[binder.at..].join("")].list()
      if line.tokens.get(binder.at - 1) is some(:open) {
        texts.push(words[..binder.end].join("") + words[binder.end + 1..].join(""))
      }

      // A parenthesis that lands inside another pair doesn't close the binder.
      inside = line.tokens[binder.at..=last]
      if inside.count(it => it is :open) == inside.count(it => it is :close) {
        misread.extend(texts.filter_map(text => try_parse(text)))
      }
    }
  }

  misread
}

// These students draw every arrow properly and see which binders have to be renamed, but give the
// new name to the wrong uses.
pub table RenamingHabit | trap: Trap {
  renames_no_use        | :scope
  renames_first_use     | :scope
  renames_past_inner    | :shadowing
  renames_definition    | :recursion
}

// The result that she types. Her new names are w0, w1 and so on, which clash with nothing.
pub fn RenamingHabit.answer(self, task: Substitution) -> Term {
  (line, apart) = (Line.of(task.body), Line.of(task.renamed_body()))
  var words = line.tokens.map(token => token.text())
  for index, binder in reverse line.binders {
    if apart.binders[index].name == binder.name { continue }

    in_reach = line.uses.filter(use => binder.could_own(use))
    owned = in_reach.filter(use => owner.owner_of(line, use) == :binder(index))
    with_definition = owned + line.uses.filter(use => binder.seems_to_own(use))
    renamed = match self {
      :renames_no_use => owned[..0]
      :renames_first_use => owned[..min(1, owned.size)]
      :renames_past_inner => in_reach[..]
      :renames_definition => with_definition[..]
    }

    words[binder.at] = Token.binder(binder.kind, "w{index}").text()
    for use in renamed { words[use.at] = "w{index}" }
  }

  replace_free(parse(words.join("")), task.name, task.replacement)
}

// What she types if she gives scope no thought, and changes the name everywhere, binders too.
pub fn by_find_and_replace(task: Substitution) -> Text {
  new_text = text_of(task.replacement)
  words = Line.of(task.body).tokens.map(token => match token {
    :binder(kind, name) if name == task.name => Token.binder(kind, new_text).text()
    :use(name) if name == task.name => "({new_text})"
    else => token.text()
  })

  words.join("")
}
