import ./workbench { Workbench }

view Page() {
  <main>
    <header class="masthead">
      <hgroup>
        <h1>"Which Binder Owns It"</h1>
        <p>"A drill on scope and substitution in the λ-calculus"</p>
      </hgroup>
    </header>
    <Workbench/>
  </main>
}
