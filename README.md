# Which Binder Owns It

A drill on scope and substitution in small lambda terms. It runs in the browser, with no server. It's written in Stet, whose pages are experimental, and has only been tried in Chromium.

    stet run --watch    # serves it at http://127.0.0.1:8080
    stet release        # writes the site to site/dist

## Using it

Each term has two steps.

1. **Link** every use to the λ or the let that owns it, or mark it free. Drag the use, or press its owner, or use the keys: a digit for a binder, F for free, and ← and → to move. A tap on a use only selects it, even if it slides up to ten pixels. The use that you're asked about is scrolled wholly into view, if it isn't already, but never during a drag. Turn off "Arrows first" to leave this step out.
2. **Substitute.** Type the result of `M[x := N]`, with `\` for λ. A wrong answer is drawn with its own arrows, and you can try again. At the end the substitution is worked through in pictures. If the term has several λs of a name, or several lets, the step that renames one says which, counting from the left.

**Each reply is kept in sight.** The page scrolls to show the first note's title along with your checked arrows, or with the field after a wrong answer. If both don't fit, the title wins. A typing error is shown with the field in the same way, the field with its question, and the last verdict with its answer. A wrong answer leaves the field's text and the focus alone, and doesn't move a page that shows both already.

Once a term is solved or shown, Enter or "Next term" moves on. **"Do it again"** brings back the same term with the same names, as often as you like.

- It starts at the arrows if "Arrows first" is on, and else at the answer, with nothing left of your last go. The address stays as it is, and so does the badge that says which slip the term was set for.
- Pressing it changes nothing in your record. Each go is a new round, so a slip counts even if you made it last time too.
- A right answer never counts as clean, since you've seen it, and the page says so. A clean mark from your first go stays.

The page looks for four slips: **shadowing overlooked**, **scope ended too soon**, **a free name captured** and **a let taken as recursive**. After one, it sets terms with just that collision until you've done two without any mistake. Slips are drilled from the latest back. A trap counts once in a round, and slips that are found by one check are drilled in the order capture, scope, shadowing, let. With nothing owed, you meet the let's trap once the other three have had two clean terms each, and "Try one" gives it at any time. Once all four have had two, they're mixed. Other mistakes, such as missing parentheses, are explained but not blamed on a trap. Typing errors, skipping and "Show me" add nothing to your record, which is kept in the browser.

**Find-and-replace** gets you nowhere on the page's terms. Changing every `x` to `y`, binders too, always makes two names collide, as in `((λx. x x y) x)[x := y]`. That answer is marked like any other, often as a capture. On a term of your own it can be a consistent renaming, and then it's right.

A **let**, `let x = M in N`, goes wherever a term does. It binds one name. M is its definition, which ends at the matching `in`, and N is its body, which runs as far right as it can.

- It owns the uses of its name that its body leaves free, and none in its definition, which is left out where its scope is shaded. It's numbered with the λs from the left, and counts toward the nine binders. A sentence counts it only among the lets of its name, so `λx. let x = x in x` has "the λx" and "the let x".
- Substitution always enters the definition, and enters the body unless the let binds that name. The page renames a let only if it would capture something in its body. That leaves the definition alone, and the new name is one that the definition doesn't have. `(λx. N) M` is a different answer.
- You've **taken it as recursive** if you link an `x` in the definition of a `let x` to that let, if you leave a free `x` unreplaced there, or if you rename a let and give the new name to a use of the old one in its definition. Otherwise it's judged as a λ is, with `in` for its dot, and what's said of a λ below goes for a let too.
- A term that's set for this trap is always small, and has no other trap. It has a `let x` that owns a use, and has a free `x` to replace in its definition.
- Until this trap has had two clean terms, terms for the other traps have no let. After that, about half of those and of mixed terms have one, often as the binder that shadows, is cut short or captures. Mixed terms can have this trap.
- A record that was saved before there were lets keeps its debts and their order, and has this trap not tried.

A **slip in a renaming** is a use that's left behind when its λ is renamed (scope), a renaming that passes an inner λ or lets one take a use (shadowing), or a let's new name in its own definition (let). It has the note, the card and the place in the order of any slip at that trap, but other terms:

- Until it's put right, every term that's set for that trap, also by "Skip", "Try one" or a reload, has just one λ that must be renamed. For scope, that λ owns at least two uses. For shadowing, it has another λ of its name inside, which owns a use. For the let's trap, it's a let that owns a use, and has a free use of its name in its definition. These terms tempt the ordinary form of the slip too, and have that trap and capture alone.
- It takes two flawless rounds on those terms. Any other term still earns its clean marks, but doesn't count toward the two.
- A slip at that trap in a later round, of either kind, starts the two over, still on those terms. A slip in a renaming brings them even if the trap has already counted in that round, though it then adds no mark and doesn't change the order.
- The page can't foresee which new name you'll choose. So a new name that captures a free one is an ordinary capture, and one that clashes with another λ gets the shadowing terms above, which may not tempt you to that name again.
- A record that was saved before the page told these slips apart owes ordinary ones.

Unfinished work isn't kept. A reload keeps the record, but loses the arrows, a half-typed answer and the fields of "Your own term". "Start from the term" replaces a typed answer, and "Try one" and "Drill this term" replace the round, with no undo.

A mistake doesn't always show which slip is behind it, so the page goes by these rules:

- A bound `x` that's replaced is "scope ended too soon" if you rightly left alone an earlier bound `x`, or one of another λ, and this one isn't the first use after its λ's dot. Otherwise it's "shadowing overlooked". Both habits answer `((λn. (λn. s n n) n) n)[n := s]` with `(λn. (λn. s s s) s) s`, and that's put down to shadowing.
- A bound use that's marked free is "scope ended too soon", and a free use that's linked to a λ of its name is a capture. An arrow to an outer λ of the right name is "shadowing overlooked", even if you drew it because you thought that the inner scope had ended.
- A renaming is judged as its arrows would be. A use that keeps its old name when its λ is renamed is "scope ended too soon", and one that takes the new name of an outer λ that's hidden is "shadowing overlooked".
- Parentheses that close a λ before the end of its body are "scope ended too soon", if the answer is right for the term as so misread, whatever the replacement is. With a second mistake, it may be just "A different term".
- An arrow from a definition to its own let, or that let's new name there, is "let taken as recursive" whoever owns the use. So is the new name on a use that you've just put in, as in `let z = z in z` for `(let y = x in y)[x := y]`, unless an outer binder has captured it. In the terms that the page sets, a let has its own name in its definition only as a free use, and only if the term has this trap.

An answer or an arrow that two habits share is put down to shadowing, even if the arrows of that round showed a short scope, and then both are drilled. So on a term of your own, a scope that's ended too soon can be reported as shadowing. The page avoids such terms when it sets its own.

**Your own term** works through any substitution that you type, and can turn it into a drill with an address that you can share. A slip on such a term goes in your record, but a right answer never counts as clean, since you may have seen it. That goes for a link from a teacher too.

A name is one letter from a to z in either case, and then any digits or primes, so `xy` is `x` applied to `y`, and `λxy. x` has two binders. A character such as `α` or `₁` gets a typing error that names it, and says what a name may be. `let` and `in` are keywords unless such a letter, a digit or a prime touches them, so `fin` is `f i n`. Their on-screen keys add the spaces that they need. A typed term can have 200 characters. One of your own can have nine binders, and its parts and its result have to fit that length once they're spaced out.

## Limits

- Missing parentheses can hide a slip until they're added. `λy. y y z` for `(λy. y x)[x := y z]` captures the `y`, but gets only "Check the parentheses".
- A term can come twice running, and the second counts as a first go.
- The on-screen keys can type past the field's edge, until you type a letter.

## The rules that it keeps

Here `x` is the name that's being replaced, a *binder* is a λ or a let, and a *check* is "Check arrows" or "Check answer". "Proved" means for every term, and "only tested" means on examples.

Some things are only tested for all of these rules:
- reading what you type, and writing a term out so that it reads back the same
- which slip a mistake is put down to, and whether it's a slip in a renaming
- what the page shows and scrolls into view, and what its buttons, keys and drags do, including that it sets the kind of term that your record calls for
- that the page never crashes, and that its search for a new term ends

**Answers that differ only by a consistent renaming of bound variables are equally right.**
- Proved: the page's own answer is the result of substituting without capture. That answer is accepted, and so is every consistent renaming of it (α-equivalence, as a textbook defines it), and nothing else is.

**Every variable use has exactly one binder or is free.**
- Proved: each use has one right arrow. It goes to the innermost binder of its name that has it in its body, or to "free" if there's none. Just the arrows that go elsewhere are marked wrong, and typed answers are marked by the same ownership.

**A let never owns a use in its own definition.**
- Proved, both for arrows and for typed answers.

**A term that's set to test capture always gives a different result under careless substitution,** which means replacing the free uses without renaming anything.
- Proved: on every such term, the careless result is marked wrong.

**A term that's set for shadowing or scope catches a student who has that habit.**
- Proved: on a term that's set for shadowing alone, replacing every use of `x`, bound or free, gives a wrong answer. On one that's set for scope alone, so does sparing only the first use after the dot of each `λx`, or the `in` of each `let x`.
- Only tested, with five model students on over a thousand terms: that each trap catches its habit in the arrows too, and in terms that have several traps.

**On a term that the page sets, changing `x` everywhere, binders too, never gives a right answer.**
- Proved: if the replacement is one name, putting it for every `x`, in each `λx` and `let x` too, is wrong. A longer one can't be a binder's name, and putting it for every use of `x` is wrong.
- Only tested: that the claim's find-and-replace is what an editor does to the text, and that writing a longer replacement into the binders too is wrong or can't be read.

**A term that's set for "Let taken as recursive" always gives a wrong result if you make the mistake that it's set for.**
- Proved: each such term has a `let x` with a free `x` in its definition, and any answer that leaves that `x` there is wrong.
- Only tested: that these terms are small, and that the `let x` owns a use.

**A term that's set for a slip in a renaming always gives a wrong result if you make that slip, and also under careless substitution.**
- Proved: each such term has a binder that must be renamed, so its careless result is wrong. That binder also leaves room for the slip:
  - For scope, it owns two uses or more. Renaming it while one of them keeps the old name is wrong.
  - For shadowing, a binder of the same name inside it owns a use. Giving that use the outer binder's new name, but not giving it to the inner binder, is wrong.
  - For the let's trap, it's a let that owns a use, and has a free use of its name in its definition. Giving that free use the let's new name is wrong.
- Only tested: that just one binder needs renaming, and that these terms catch the trap's ordinary slip too.

**A clean mark takes a first go, with no mistake, at a term that the page set.**
- Proved: such a go earns a clean mark for each trap in the term. You get none after a wrong answer, a check that finds a wrong arrow, or "Show me", and none on your own term or one that you're doing again. Arrows that were never checked don't count against you.

**A slip steers the next terms.**
- Proved: a check gives one slip for each trap that it blames for the first time in that round. Your record then calls for terms on your latest slip that isn't yet put right, until none is left. Only clean marks at a trap put its slip right.
- Proved: with no slip to put right, the record calls for the let's trap just when it's the only one that still needs clean terms, and for mixed terms just when none does.
- Only tested: that the number of clean terms needed is two, the order of slips that one check finds, and when and how often lets turn up in terms for other traps.

**A slip in a renaming is put right only by two flawless rounds on terms that are set for it.**
- Proved: until it's put right, your record calls for those terms in place of that trap's ordinary ones, and no other term counts toward it. Another slip at that trap starts the count over.

**"Do it again" brings back exactly the same term, with nothing of the last go, and leaves the record alone.**
- Proved: the new go has the same term and substitution, and no arrows, checked answer or slips yet. Starting it saves nothing.
- Only tested: that the answer field and the screen are cleared, that the keyboard works at once, and that the address stays.

**A tap on a use never changes an arrow, at any width from 320 pixels.**
- Only tested, at widths from 320 to 1,000 pixels, with Chromium's emulation of touch.

**Only a check, or "Forget my record" once you've confirmed it, changes your record.**
- Proved, under Stet's experimental model of pages: nothing is saved except by those two and the "Arrows first" switch.
- Only tested: that the switch leaves the record alone, that each check's marks are saved just once, and that the record is read back after a reload.

## The code

| In site/src | |
|-|-|
| rules/ | Terms, substitution, marking, the generator and the record, with no vars or views. The main proofs are in the files that end in _laws.stet, and binding.stet has the meaning of scope that they use. The model students are in students.tests |
| diagram/ | A term's picture, laid out in ems so that nothing is measured |
| drill/ | The drill's state and its views |
| wording/ | The sentences that explain a mistake or a step |
| workbench.stet, worked.stet | "Your own term", and the worked pictures that it shares with the drill |

It uses Stet's look, tabs, dialog, shortcuts and icons. It leaves extra/code_view's `CodeField`, which is an editor for lines of code in a known language, where a term is one line of mathematics that Enter sends.

To check it, run `stet prove --thorough` and then `stet test --thorough --scripts`.
