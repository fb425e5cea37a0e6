// A remark on one mistake.
import icons { Icon }
import ../prose { Prose }
import ./landmark { Landmark }

pub view Note(title: Str, text: Str, is_first: Bool) {
  <div class="note">
    <Icon name={icons.circle_x}/>
    <h3 id={if is_first { Landmark.first_note.id }}>
      {title}
    </h3>
    <p><Prose text={text}/></p>
  </div>
}
