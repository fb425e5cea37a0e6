# Which Binder Owns It

A drill on scope and substitution in small lambda terms. It runs in the browser, with no server. It's written in Stet, whose pages are experimental, and has only been tried in Chromium.

    stet run --watch    # serves it at http://127.0.0.1:8080
    stet release        # writes the site to site/dist

**An open question for the owner:** should a term that's done again ever count as clean? The ticket for "Do it again" speaks only of its slips. Here it never does, since otherwise a slip could be put right by copying out an answer that was just shown, or by solving one term twice.

## Using it

Each term has two steps.

1. **Link** every use to the λ or the let that owns it, or mark it free. Drag the use, or press its owner, or use the keys: a digit for a binder, F for free, and ← and → to move. The use that you're asked about is scrolled wholly into view, if it isn't already, but never during a drag. Turn off "Arrows first" to leave this step out.
2. **Substitute.** Type the result of `M[x := N]`, with `\` for λ. A wrong answer is drawn with its own arrows, and you can try again. At the end the substitution is worked through in pictures. If the term has several λs of a name, or several lets, the step that renames one says which, counting from the left.

Once a term is solved or shown, Enter or "Next term" moves on. **"Do it again"** brings back the same term with the same names, as often as you like.

- It starts at the arrows if "Arrows first" is on, and else at the answer, with nothing left of your last go. The address stays as it is, and so does the badge that says which slip the term was set for.
- Pressing it changes nothing in your record. Each go is a new round, so a slip counts even if you made it last time too.
- A right answer never counts as clean, since you've seen it, and the page says so. A clean mark from your first go stays.

The page looks for four slips: **shadowing overlooked**, **scope ended too soon**, **a free name captured** and **a let taken as recursive**. After one, it sets terms with just that collision until you've done two without any mistake. Slips are drilled from the latest back. A trap counts once in a round, and slips that are found by one check are drilled in the order capture, scope, shadowing, let. With nothing owed, you meet the let's trap once the other three have had two clean terms each, and "Try one" gives it at any time. Once all four have had two, they're mixed. Other mistakes, such as missing parentheses, are explained but not blamed on a trap. Typing errors, skipping and "Show me" add nothing to your record, which is kept in the browser.

A **let**, `let x = M in N`, goes wherever a term does. It binds one name. M is its definition, which ends at the matching `in`, and N is its body, which runs as far right as it can.

- It owns the uses of its name that its body leaves free, and none in its definition, which is left out where its scope is shaded. It's numbered with the λs from the left, and counts toward the nine binders. A sentence counts it only among the lets of its name, so `λx. let x = x in x` has "the λx" and "the let x".
- Substitution always enters the definition, and enters the body unless the let binds that name. The page renames a let only if it would capture something in its body. That leaves the definition alone, and the new name is one that the definition doesn't have. `(λx. N) M` is a different answer.
- You've **taken it as recursive** if you link an `x` in the definition of a `let x` to that let, if you leave a free `x` unreplaced there, or if you rename a let and give the new name to a use of the old one in its definition. Otherwise it's judged as a λ is, with `in` for its dot, and what's said of a λ below goes for a let too.
- A term that's set for this trap is always small, and has no other trap. It has a `let x` that owns a use, and has a free `x` to replace in its definition.
- Until this trap has had two clean terms, terms for the other traps have no let. After that, about half of those and of mixed terms have one, often as the binder that shadows, is cut short or captures. Mixed terms can have this trap.
- A record that was saved before there were lets keeps its debts and their order, and has this trap not tried.

A **slip in a renaming** is a use that's left behind when its λ is renamed (scope), a renaming that passes an inner λ or lets one take a use (shadowing), or a let's new name in its own definition (let). It has the note, the card and the place in the order of any slip at that trap, but other terms:

- Until it's put right, every term that's set for that trap, also by "Skip", "Try one" or a reload, has just one λ that must be renamed. For scope, that λ owns at least two uses. For shadowing, it has another λ of its name inside, which owns a use. For the let's trap, it's a let that owns a use, and has a free use of its name in its definition. These terms tempt the ordinary form of the slip too, and have that trap and capture alone.
- It takes two flawless rounds on those terms. Any other term still earns its clean marks, but doesn't count toward the two.
- A slip at that trap in a later round, of either kind, starts the two over, still on those terms. A slip in a renaming brings them even if the trap has already counted in that round, though it then adds no mark and doesn't change the order.
- The page can't foresee which new name you'll choose. So a new name that captures a free one is an ordinary capture, and one that clashes with another λ gets the shadowing terms above, which may not tempt you to that name again.
- A record that was saved before the page told these slips apart owes ordinary ones.

Unfinished work isn't kept. A reload keeps the record, but loses the arrows, a half-typed answer and the fields of "Your own term". "Start from the term" replaces a typed answer, and "Try one" and "Drill this term" replace the round, with no undo.

A mistake doesn't always show which slip is behind it, so the page goes by these rules:

- A bound `x` that's replaced is "scope ended too soon" if you rightly left alone an earlier bound `x`, or one of another λ, and this one isn't the first use after its λ's dot. Otherwise it's "shadowing overlooked". Both habits answer `((λn. (λn. s n n) n) n)[n := s]` with `(λn. (λn. s s s) s) s`, and that's put down to shadowing.
- A bound use that's marked free is "scope ended too soon", and a free use that's linked to a λ of its name is a capture. An arrow to an outer λ of the right name is "shadowing overlooked", even if you drew it because you thought that the inner scope had ended.
- A renaming is judged as its arrows would be. A use that keeps its old name when its λ is renamed is "scope ended too soon", and one that takes the new name of an outer λ that's hidden is "shadowing overlooked".
- Parentheses that close a λ before the end of its body are "scope ended too soon".
- An arrow from a definition to its own let, or that let's new name there, is "let taken as recursive" whoever owns the use. So is the new name on a use that you've just put in, as in `let z = z in z` for `(let y = x in y)[x := y]`, unless an outer binder has captured it. In the terms that the page sets, a let has its own name in its definition only as a free use, and only if the term has this trap.

An answer or an arrow that two habits share is put down to shadowing, even if the arrows of that round showed a short scope, and then both are drilled. So on a term of your own, a scope that's ended too soon can be reported as shadowing. The page avoids such terms when it sets its own.

**Your own term** works through any substitution that you type, and can turn it into a drill with an address that you can share. A slip on such a term goes in your record, but a right answer never counts as clean, since you may have seen it. That goes for a link from a teacher too.

A name is one letter from a to z in either case, and then any digits or primes, so `xy` is `x` applied to `y`, and `λxy. x` has two binders. `let` and `in` are keywords unless such a letter, a digit or a prime touches them, so `fin` is `f i n`. Their on-screen keys add the spaces that they need. A typed term can have 200 characters. One of your own can have nine binders, and its parts and its result have to fit that length once they're spaced out.

## The rules that it keeps

**Answers that differ only by a consistent renaming of bound variables are equally right.**
- Proved: an answer is accepted exactly when, with its bound names erased, it equals substitution done on the nameless term, where nothing can be captured. Two terms have the same nameless form exactly when they're α-equivalent as a textbook defines it. So if one answer is accepted, so is every consistent renaming of any of its binders, and nothing else is. The answer that the page shows is accepted.
- Only tested: that what's typed is read correctly, and that a term is written out so that it reads back the same.

**Every variable use has exactly one binder or is free.**
- Proved: each scope holds just the uses in its binder's body. Each use has one right arrow, which goes to the innermost binder of its name that has it in its body, or to "free" if there's none. That's also where the use points in the nameless form that typed answers are marked by. The arrows that are reported as wrong are just those that go anywhere else.
- Only tested: that the picture draws those scopes and arrows, that a press, a drag or a key makes the arrow that you meant, and that the selected use comes into view.

**A let never owns a use in its own definition.**
- Proved: such a use's right arrow doesn't go to that let, it's outside the let's scope on the line that the picture is drawn from, and it doesn't point to the let in the nameless form that answers are marked by.
- Only tested: that the shading starts at the `in`.

**A term that's set to test capture always gives a different result under careless substitution,** which means replacing the free uses without renaming anything.
- Proved: the careless result differs from the right one, by more than renaming, exactly when a free use of `x` lies in the body of a binder of a name that's free in `N`. A term is labelled with the capture trap in just those cases. The generator checks each candidate's labels, and keeps only one that has just the trap that was asked for, with capture added for a slip in a renaming, or at least two for a mixed term.
- Only tested: that its random search ends.

**A term that's set for shadowing or scope catches a student who has that habit.**
- Proved: a term is labelled with shadowing exactly when some use is in the bodies of two binders of its name, and with scope exactly when a binder of `x` owns the use right after its dot or its `in`, and another as well. On a term that's set for shadowing alone, replacing every `x` gives a wrong result. On one that's set for scope alone, so does sparing only the first use after each such dot or `in`.
- Only tested, with five model students on over a thousand generated terms, with lets and without: that each trap in a term, mixed or not, catches its habit both in the arrows and in the answer, and that no habit is reported as another.

**A term that's set for "Let taken as recursive" always gives a wrong result if she makes the mistake that it's set for.**
- Proved: a term is labelled with this trap exactly when a `let x` has a free `x` in its definition. Each term that's set for it has one, and any answer to it that still has `x` in that place is wrong. One that's set for the slip in a renaming also has a let that must be renamed, which owns a use and has a free use of its name in its definition. Any answer that gives that let and that use one new name is wrong.
- Only tested: that these terms are small, that the `let x` owns a use, and that each mistake is put down to this trap.

**A term that's set for a slip in a renaming always gives a wrong result if she leaves a use behind (scope) or renames past the inner λ (shadowing), and also under careless substitution.**
- Proved: such a term has a binder whose name is free in `N`, with a free `x` in its body. For scope that binder owns two uses or more, and for shadowing one of its name inside it owns a use. The term is labelled with that trap and capture alone, and its careless result is wrong. On any term, an answer is wrong if it renames a binder and one of its uses keeps the old name, or if it gives a use the name of one binder while calling that use's owner something else.
- Only tested, with four more model students on 900 such terms, the let's among them: that each of those slips is put down to its own trap, and that just one binder needs renaming. That these terms catch the ordinary habit too is tested with the five above.

**A slip in a renaming is put right only by two flawless rounds on such terms.**
- Proved: the first answer in a round that's blamed on a bad renaming at a trap is entered as that, and the record then owes two terms. Until they're paid, only a flawless round on a term that was set for that slip takes one off, another slip at the trap sets them back to two, and the aim for that trap is such a term. After that it's an ordinary one.
- Only tested: which mistakes count as bad renamings, and that "Skip", "Try one" and a reload go by the record's aim.

**"Do it again" brings back exactly the same term, with nothing of the last go, and leaves the record alone.**
- Proved: a round that's made for another go has the same term and substitution, and no arrows, answer or slips yet. It never earns a clean mark, whatever you do in it. The step that starts it saves nothing.
- Only tested: that the button starts such a round, and is there only at the end of a term, that the screen and the answer field are cleared, that the keyboard works at once, and that the address stays.

**A slip steers the next terms.**
- Proved of the record: once a slip is recorded the next aim is that trap. The aim stays on unmended slips for as long as there are any, and never passes over a fresher one. Only a clean mark at a trap counts toward mending it, and traps are mixed just when all four are cleared. With nothing owed, the aim is the let's trap just when that's the only one left to clear.
- Proved of the generator: it puts no let in a term for another trap unless it's told that you know them.
- Proved of a round: once a check has found a wrong arrow or a wrong answer, or you've pressed "Show me", it earns no clean mark, whatever you do next. Arrows that you never have checked don't count. A term of your own earns none either. A generated term that's solved on your first go with no mistake earns a clean mark for each of its traps, and a check gives a slip for each trap that it blames for the first time.
- Proved of the page, under Stet's experimental model of pages: nothing is saved except by the step that saves marks, which only gets marks from a check, by "Forget my record" once you've confirmed it, and by the "Arrows first" switch.
- Only tested: which slip a mistake is put down to, that the page saves each check's marks just once, the order of slips that one check finds, that the switch leaves the record alone, that it sets the term that's aimed at, and when and how often lets turn up among the other terms.

The proofs are about calls that return, so they don't rule out a panic. The pictures, the worked steps, the wording, reading the record back, and all else that the handlers do are only tested.

## The code

| In site/src | |
|-|-|
| rules/ | Terms, substitution, marking, the generator and the record, with no vars or views. The main proofs are in the files that end in _laws.stet, and binding.stet has the meaning of scope that they use. The model students are in students.tests |
| diagram/ | A term's picture, laid out in ems so that nothing is measured |
| drill/ | The drill's state and its views |
| wording/ | The sentences that explain a mistake or a step |
| workbench.stet, worked.stet | "Your own term", and the worked pictures that it shares with the drill |

It uses Stet's look, tabs, dialog, shortcuts and icons. It leaves extra/code_view's `CodeField`, which is an editor for lines of code in a known language, where a term is one line of mathematics that Enter sends.

To check it, run `stet prove --thorough` and then `stet test --thorough --scripts`.
