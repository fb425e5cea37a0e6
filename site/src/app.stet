import widgets/dialog
import widgets/tabs
import ./drill/drill { Drill }
import ./drill/keys
import ./drill/session
import ./workbench { Workbench }

table Screen | label: Str {
  drill      | "Drill"
  workbench  | "Your own term"
}

var screen = Screen.drill

view Page() {
  <main on.keydown={if @screen is :drill and session.stage is :linking { keys.press(event) }}>
    <header class="masthead">
      <hgroup>
        <h1>"Which Binder Owns It"</h1>
        <p>"A drill on scope and substitution in the λ-calculus"</p>
      </hgroup>
      <tabs.Tabs
        id="screens"
        aria-label="Screens"
        items={Screen.all}
        selected={@screen}
        on.select={@screen = value}
      >
        view label(item) { {item.label} }
      </tabs.Tabs>
    </header>
    <tabs.Panel id="screens" class="screen">
      match @screen {
        :drill => <Drill/>
        :workbench => <Workbench on.drill={@screen = :drill}/>
      }
    </tabs.Panel>
    <dialog.ConfirmDialog/>
  </main>
}
