import ../rules/parse { max_length, parse }

test "every use that a term can have is counted in English" {
  line = Line.of(parse("x".repeat(max_length)))
  var expected: List<Text> =
    "first second third fourth fifth sixth seventh eighth ninth tenth".split(' ')
      .list()
      .map(it => "{it}")
  for number in 11..=max_length { expected.push("{number}th") }
  for tens in [20, 30, 40, 50, 60, 70, 80, 90, 100, 120, 130, 140, 150, 160, 170, 180, 190] {
    for at, ending in ["st", "nd", "rd"] { expected[tens + at] = "{tens + at + 1}{ending}" }
  }

  for index, word in expected { expect plain(use_phrase(line, index)) == "the {word} x" }
}

test "binders are counted in the same way" {
  line = Line.of(parse("λxxxxxxxxx. x"))
  expect plain(binder_phrase(line, 6)) == "the seventh λx"
  expect plain(binder_subject(line, 8)) == "The ninth λx"
}
