// A term written out as a line of tokens, with the place of each binder and each use.
import ./binding { binder_count, binder_name, defines, encloses, follows_dot, use_count, use_name }
import ./term { Kind, Name, Term }

pub type Token = binder(Kind, Name) | use(Name) | open | close | gap | word_in

// A binder's scope is the tokens after `dot` and before `end`. A λ's dot is part of its own token.
// A let has its `in` for a dot, so its definition lies between `at` and `dot`.
pub data Binder { kind: Kind, name: Name, at: Int, dot: Int, end: Int }
pub data Use { name: Name, at: Int }

// The binders and the uses are each in order from left to right. The rest of the program refers
// to one by its index in these lists.
pub data Line { tokens: List<Token> = [], binders: List<Binder> = [], uses: List<Use> = [] }

// Whether the line has just the term's binders and uses, and each scope holds just its binder's
// body, and each let has just its definition before its `in`.
pub spec fn lays_out(line: Line, term: Term) -> Bool { ends_with(line, term, 0, 0) }

// The same, for the part of a line that comes after so many binders and uses.
spec fn ends_with(line: Line, term: Term, binders: Int, uses: Int) -> Bool {
  line.binders.size == binders + binder_count(term)
    and line.uses.size == uses + use_count(term)
    and every b in binders..line.binders.size {
      line.binders[b].name == binder_name(term, b - binders)
    }
    and every u in uses..line.uses.size { line.uses[u].name == use_name(term, u - uses) }
    and every b in binders..line.binders.size {
      every u in uses..line.uses.size {
        (line.binders[b].dot < line.uses[u].at < line.binders[b].end)
            == encloses(term, b - binders, u - uses)
          and (line.binders[b].at < line.uses[u].at < line.binders[b].dot)
            == defines(term, b - binders, u - uses)
          and (line.uses[u].at == line.binders[b].dot + 1)
            == follows_dot(term, b - binders, u - uses)
      }
    }
}

// Whether the line starts as it did before, and whatever is new lies among the new tokens.
spec fn continues(line: Line, before: Line) -> Bool {
  before.tokens.size <= line.tokens.size
    and before.binders.size <= line.binders.size
    and before.uses.size <= line.uses.size
    and every b in 0..before.binders.size { line.binders[b] == before.binders[b] }
    and every u in 0..before.uses.size { line.uses[u] == before.uses[u] }
    and every b in before.binders.size..line.binders.size {
      binder = line.binders[b]
      before.tokens.size <= binder.at <= binder.dot < binder.end - 1 < line.tokens.size
    }
    and every u in before.uses.size..line.uses.size {
      before.tokens.size <= line.uses[u].at < line.tokens.size
    }
}

pub fn Line.of(term: Term) -> Line {
  claim lays_out(result, term)

  var line = Line {}
  line.write(term)
  line
}

pub fn text_of(term: Term) -> Text { Line.of(term).text() }

pub fn Line.has(self, kind: Kind) -> Bool { @binders.any(binder => binder.kind == kind) }

pub fn Line.text(self) -> Text { @tokens.map(token => token.text()).join("") }

pub fn Token.text(self) -> Text {
  match self {
    :binder(:lambda, name) => "λ{name}. "
    :binder(:let, name) => "let {name} = "
    :word_in => " in "
    :use(name) => name
    :open => "("
    :close => ")"
    :gap => " "
  }
}

// Application groups to the left, a body runs as far right as it can, and a definition ends at its
// `in`, so those need no parentheses. A binder that's an argument always gets them, as in most
// books.
fn Line.write(edit self, term: Term) {
  claim continues(self, old self)
  claim ends_with(self, term, old @binders.size, old @uses.size)
  claim every u in old @uses.size..@uses.size {
    (@uses[u].at == old @tokens.size) == (u == old @uses.size and binding.starts_with_use(term))
  }

  match term {
    :use(name) => {
      @uses.push(Use { name, at: @tokens.size })
      @tokens.push(:use(name))
    }
    :lambda(name, body) => {
      (index, at) = (@binders.size, @tokens.size)
      @binders.push(Binder { kind: :lambda, name, at, dot: at, end: at })
      @tokens.push(:binder(:lambda, name))
      @write(body)
      @binders[index].end = @tokens.size
    }
    :let(name, definition, body) => {
      (index, at) = (@binders.size, @tokens.size)
      @binders.push(Binder { kind: :let, name, at, dot: at, end: at })
      @tokens.push(:binder(:let, name))
      @write(definition)
      dot = @tokens.size
      @tokens.push(:word_in)
      @write(body)
      @binders[index] = Binder { kind: :let, name, at, dot, end: @tokens.size }
    }
    :apply(function, argument) => {
      @write_part(function, is_enclosed: function is :lambda(_, _) | :let(_, _, _))
      @tokens.push(:gap)
      @write_part(argument, is_enclosed: argument is not :use(_))
    }
  }
}

fn Line.write_part(edit self, term: Term, is_enclosed: Bool = false) {
  claim continues(self, old self)
  claim ends_with(self, term, old @binders.size, old @uses.size)
  claim every u in old @uses.size..@uses.size {
    (@uses[u].at == old @tokens.size)
      == (u == old @uses.size and binding.starts_with_use(term) and not is_enclosed)
  }

  if is_enclosed { @tokens.push(:open) }
  @write(term)
  if is_enclosed { @tokens.push(:close) }
}

pub fn Binder.covers(self, use: Use) -> Bool { @dot < use.at < @end }

// It does own the use, unless a binder further in could too.
pub fn Binder.could_own(self, use: Use) -> Bool { @name == use.name and @covers(use) }

// Whether this is a let, and the use has its name but is in its definition.
pub fn Binder.seems_to_own(self, use: Use) -> Bool { @name == use.name and @at < use.at < @dot }
