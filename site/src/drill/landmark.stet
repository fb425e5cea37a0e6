// The parts of a round that session.stet scrolls to or gives the focus to. A view marks one by
// taking its id from here, and the page shows at most one of each at a time. The style sheets and
// the tests also select by #round.

pub table Landmark | id: HtmlName {
  round            | "round"
  prompt           | "prompt"
  picture          | "picture"
  question         | "question"
  answer           | "answer"
  fault            | "fault"
  first_note       | "first-note"
}
