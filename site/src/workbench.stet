// A place to work through any substitution, such as one from a proof.
import ./diagram/diagram { Diagram }
import ./drill/session
import ./prose { Math }
import ./rules/line { text_of }
import ./rules/parse { Unreadable, fault_in, fault_in_name, max_length, try_parse }
import ./rules/problem { Problem, most_binders }
import ./term_field { Keypad, TermField }
import ./worked { Worked }

// These are at the top of the file so that they outlast a visit to the drill.
var body = "λy. x (λx. x y) z"
var name = "x"
var replacement = "y z"

live problem = Problem.read(@body, @name, @replacement)

live is_readable =
  fault_in(@body) is none and fault_in_name(@name) is none and fault_in(@replacement) is none

pub view Workbench(on.drill) {
  fn drill() {
    session.start_own(@problem else return)
    on.drill()
  }

  <section class="panel">
    <hgroup class="prompt">
      <h2>"Work through a substitution of your own"</h2>
      <p>"Type \\ for λ. A name is one letter, and then any digits or primes."</p>
    </hgroup>
    <div class="fields">
      <Field id="body" label="In the term" text={edit @body} fault={fault_in(@body)}/>
      <Field
        id="name"
        label="replace"
        text={edit @name}
        fault={fault_in_name(@name)}
        has_keypad={false}
      />
      <Field id="replacement" label="with" text={edit @replacement} fault={fault_in(@replacement)}/>
    </div>
    if @problem is some(problem) {
      <Worked problem={problem}/>
      <footer class="actions">
        <p class="result">"Result: " <Math text={text_of(problem.answer)}/></p>
        <button class="primary" on.click={drill()}>"Drill this term"</button>
      </footer>
    } else {
      if try_parse(@body) is some(term) { <Diagram term={term}/> }
      if @is_readable {
        <p class="fault" role="status">
          "That’s too large to work through here. The term can have up to {most_binders} binders, "
          "and each part and the result up to {max_length} characters when they’re spaced out."
        </p>
      }
    }
  </section>
}

view Field(id: HtmlName, label: Str, edit text: Text, fault: Unreadable?, has_keypad: Bool = true) {
  <div class="field">
    <label>
      {label}
      <TermField id={id} text={@text} on.edit={@text = value} aria-invalid={fault is not none}/>
    </label>
    if has_keypad {
      <Keypad field={id} text={@text} on.edit={@text = value}/>
    }
    if fault is some(found) { <p class="fault" role="status">{found.message()}</p> }
  </div>
}
