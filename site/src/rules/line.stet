// A term written out as a line of tokens, with the place of each binder and each use.
import ./term { Name, Term }

pub type Token = binder(Name) | use(Name) | open | close | gap

// A binder's scope is the tokens after `at` and before `end`.
pub data Binder { name: Name, at: Int, end: Int }
pub data Use { name: Name, at: Int }

// The binders and the uses are each in order from left to right. The rest of the program refers
// to one by its index in these lists.
pub data Line { tokens: List<Token> = [], binders: List<Binder> = [], uses: List<Use> = [] }

pub fn Line.of(term: Term) -> Line {
  var line = Line {}
  line.write(term)
  line
}

pub fn text_of(term: Term) -> Text { Line.of(term).text() }

pub fn Line.text(self) -> Text { @tokens.map(token => token.text()).join("") }

pub fn Token.text(self) -> Text {
  match self {
    :binder(name) => "λ{name}. "
    :use(name) => name
    :open => "("
    :close => ")"
    :gap => " "
  }
}

// Application groups to the left and a λ's body runs as far right as it can, so those need no
// parentheses. A λ that's an argument always gets them, as it does in most books.
fn Line.write(edit self, term: Term) {
  match term {
    :use(name) => {
      @uses.push(Use { name, at: @tokens.size })
      @tokens.push(:use(name))
    }
    :lambda(name, body) => {
      index = @binders.size
      @binders.push(Binder { name, at: @tokens.size, end: @tokens.size })
      @tokens.push(:binder(name))
      @write(body)
      @binders[index].end = @tokens.size
    }
    :apply(function, argument) => {
      @write_part(function, is_enclosed: function is :lambda(_, _))
      @tokens.push(:gap)
      @write_part(argument, is_enclosed: argument is not :use(_))
    }
  }
}

fn Line.write_part(edit self, term: Term, is_enclosed: Bool = false) {
  if is_enclosed { @tokens.push(:open) }
  @write(term)
  if is_enclosed { @tokens.push(:close) }
}

pub fn Binder.covers(self, use: Use) -> Bool { @at < use.at < @end }

// It does own the use, unless a binder further in could too.
pub fn Binder.could_own(self, use: Use) -> Bool { @name == use.name and @covers(use) }
