import widgets/dialog
import widgets/tabs
import ./drill/drill { Drill }
import ./drill/keys
import ./drill/session
import ./rules/round { Round }
import ./workbench { Workbench }

// The marks that are recorded come from checking a round, and she's asked before they're forgotten.
claim before session.record(entries) {
  Round.check_links returned entries or Round.check_answer returned entries
}

claim before session.forget_progress() { dialog.confirm returned true }

claim never uses Storage.set except [
  session.record,
  session.forget_progress,
  session.set_draws_arrows,
]

table Screen | label: Str {
  drill      | "Drill"
  workbench  | "Your own term"
}

var screen = Screen.drill

view Page() {
  <main on.keydown={if @screen is :drill and session.stage is :linking { keys.press(event) }}>
    <header class="masthead">
      <hgroup>
        <h1>"Which Binder Owns It"</h1>
        <p>"A drill on scope and substitution in the λ-calculus"</p>
      </hgroup>
      <tabs.Tabs
        id="screens"
        aria-label="Screens"
        items={Screen.all}
        selected={@screen}
        on.select={@screen = value}
      >
        view label(item) { {item.label} }
      </tabs.Tabs>
    </header>
    <tabs.Panel id="screens" class="screen">
      match @screen {
        :drill => <Drill/>
        :workbench => <Workbench on.drill={@screen = :drill}/>
      }
    </tabs.Panel>
    <dialog.ConfirmDialog/>
  </main>
}
