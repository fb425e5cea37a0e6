// A place to look at any term, such as one from a proof.
import ./diagram/diagram { Diagram }
import ./rules/parse { fault_in, try_parse }
import ./term_field { Keypad, TermField }

var body_text = "λy. x (λx. x y) z"

pub view Workbench() {
  <section class="panel">
    <label>"Term" <TermField id="body" text={@body_text} on.edit={@body_text = value}/></label>
    <Keypad field="body" text={@body_text} on.edit={@body_text = value}/>
    if try_parse(@body_text) is some(term) { <Diagram term={term}/> }
    if fault_in(@body_text) is some(fault) { <p role="status">{fault.message()}</p> }
  </section>
}
