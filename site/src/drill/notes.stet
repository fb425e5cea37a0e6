// The remarks that are made on checked work.
import icons { Icon }
import ../prose { Prose }

pub view Note(title: Str, text: Str, is_right: Bool = false) {
  <div class="note" class.right={is_right}>
    <Icon name={if is_right { icons.circle_check } else { icons.circle_x }}/>
    <h3>{title}</h3>
    <p><Prose text={text}/></p>
  </div>
}
