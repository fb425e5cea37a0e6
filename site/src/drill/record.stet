// A card for each trap, with its rule and how the student has fared against it.
import icons { Icon }
import widgets/dialog
import ../diagram/diagram { Diagram }
import ../prose { Prose }
import ../rules/parse { try_parse }
import ../rules/progress { Progress, Tally, terms_to_clear }
import ../rules/trap { Trap }
import ./session

table rule(trap: Trap) -> Str {
  :shadowing => "When two binders share a name, the inner one hides the outer from all that’s in its body."
  :scope     => "A binder’s scope runs as far right as it can: to a closing parenthesis, or to the end. Inside a let’s definition, that let’s $in$ ends it too."
  :capture   => "What’s free must stay free. Before putting $y$ for $x$ here, rename the $λy$."
  :recursion => "A let’s scope is what follows its $in$. It owns nothing in its own definition."
}

// A term that shows the rule, and the use in it to look at.
table example(trap: Trap) -> (Str, Int) {
  :shadowing => ("λx. x (λx. x y)", 1)
  :scope     => ("λx. x y z x", 3)
  :capture   => ("λy. y x", 1)
  :recursion => ("let x = x y in x", 0)
}

fn standing(tally: Tally) -> Text {
  if tally.owed > 0 {
    return "{tally.owed.with_noun("clean term", "clean terms")} to put it right"
  }

  if tally.recent.is_empty() { return "Not tried yet" }
  if tally.clean < terms_to_clear { "Going well" } else { "Solid" }
}

pub view Record(progress: Progress) {
  action forget() {
    skip if running

    if await dialog.confirm("Forget your record?", accept: "Forget it", is_destructive: true) {
      session.forget_progress()
    }
  }

  <section class="record" aria-labelledby="traps">
    <header>
      <hgroup>
        <h2 id="traps">"The four traps"</h2>
        <p>"Fall into one, and the next terms are built to tempt you in just that way."</p>
      </hgroup>
      if progress != Progress {} {
        <button class="ghost small" on.click={forget()}>"Forget my record"</button>
      }
    </header>
    <div class="cards">
      for trap in Trap.all { <TrapCard trap={trap} tally={progress.tally(trap)}/> }
    </div>
  </section>
}

view TrapCard(trap: Trap, tally: Tally) {
  (text, use) = example(trap)

  <article class="panel" class.owed={tally.owed > 0} data-trap={trap.name}>
    <h3>{trap.title}</h3>
    <p class="muted"><Prose text={rule(trap)}/></p>
    <div class="example">
      if try_parse(text) is some(term) { <Diagram term={term} lit={[use]}/> }
    </div>
    <footer>
      <div>
        <p class="standing">{standing(tally)}</p>
        <ol class="marks" aria-label="Latest results, oldest first">
          for index, mark in tally.recent key index {
            <li data-mark={mark.name}>
              <Icon name={if mark is :clean { icons.check } else { icons.x }}/>
              <span class="sr-only">{mark.name}</span>
            </li>
          }
        </ol>
      </div>
      <button class="small" aria-label="Try one: {trap.title}" on.click={session.start_on(trap)}>
        "Try one"
      </button>
    </footer>
  </article>
}
