// The first step of a round, in which each use is linked to its binder or marked free.
import widgets/shortcuts { KeyCaps }
import ../diagram/diagram { Picture }
import ../diagram/layout { Layout }
import ../prose { Prose }
import ../rules/line { Line }
import ../rules/round { Round }
import ../wording/links as wording
import ../wording/names { binder_noun, use_phrase }
import ./board { Board }
import ./keys { digit_for }
import ./landmark { Landmark }
import ./notes { Note }
import ./session

pub view Linking(round: Round) {
  live layout = Layout.for_drawing(round.line)
  live linked = round.links.count(link => link is not none)

  // The term mustn't jump under her finger, so every prompt that it could have takes up room.
  <div class="prompts">
    <Prompt line={round.line} selected={session.selected}/>
    <div class="prompts unseen">
      <Prompt line={round.line} selected={none}/>
      for use in 0..round.line.uses.size { <Prompt line={round.line} selected={use}/> }
    </div>
  </div>
  <div class="stage"><Board layout={@layout} links={round.links}/></div>
  <footer class="actions">
    <p class="key-hints">
      <span>
        for index in 0..round.line.binders.size { <KeyCaps keys={digit_for(index)}/> }
        "binder"
      </span>
      <span><KeyCaps keys="f"/> "free"</span>
      <span><KeyCaps keys="left"/> <KeyCaps keys="right"/> "move"</span>
    </p>
    <span class="count muted">"{@linked} of {round.links.size} linked"</span>
    <button class="ghost" disabled={@linked == 0} on.click={session.clear_links()}>"Clear"</button>
    <button
      class="primary"
      disabled={not round.is_fully_linked()}
      autofocus={session.selected is none}
      on.click={session.check_links()}
    >
      "Check arrows"
    </button>
  </footer>
}

view Prompt(line: Line, selected: Int?) {
  <hgroup class="prompt">
    <h2 aria-live="polite">
      if selected is some(use) {
        <Prose text="Which binder owns {use_phrase(line, use)}?"/>
      } else {
        "Happy with your arrows?"
      }
    </h2>
    <p>
      if selected is none {
        "Check them, or press any use to link it again."
      } else {
        noun = binder_noun(line)
        "Drag it to its {noun}, or just press the {noun}. If nothing owns it, it’s free."
      }
    </p>
  </hgroup>
}

pub view CheckedLinks(round: Round) {
  live right = round.links.size - round.wrong_links.size
  live mistakes = round.wrong_links.map(wrong => (wrong.use, round.links[wrong.use] else :free))

  <hgroup id={Landmark.prompt.id} class="prompt" role="status">
    if round.wrong_links.is_empty() {
      <h2 class="all-right">"Every arrow is right"</h2>
      <p>"Each shaded box is one binder’s scope."</p>
    } else {
      <h2>"{@right} of {round.links.size} right"</h2>
      <p>"Your wrong arrows are dashed in red. Each shaded box is one binder’s scope."</p>
    }
  </hgroup>
  <div id={Landmark.picture.id} class="stage">
    <Picture
      layout={Layout.for_drawing(round.line)}
      wrong={round.wrong_links.map(wrong => wrong.use)}
      stray_links={@mistakes}
    />
  </div>
  for index, wrong in round.wrong_links {
    <Note
      title={wording.title(wrong.slip)}
      text={wording.explain(round.line, wrong)}
      is_first={index == 0}
    />
  }
  <footer class="actions">
    <button class="primary" autofocus on.click={session.start_substituting()}>
      "Now substitute"
    </button>
  </footer>
}
