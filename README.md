# Which Binder Owns It

This page is a drill for anyone who makes mistakes when substituting into lambda terms. It shows you a small term. You link each use of a name to the binder that owns it, and then you type the result of a substitution. If you go wrong, it names your slip, and sets terms that tempt you in just that way until you've put it right.

It looks for four traps: **shadowing overlooked**, **scope ended too soon**, **a free name captured** and **a let taken as recursive**.

## Running it

The page runs in the browser, with no server. It's written in Stet, whose pages are experimental, and it has only been tried in Chromium.

Run `stet run --watch` in this folder, and open http://127.0.0.1:8080. To publish it, run `stet release`, which writes the site to site/dist.

## An example

1. Open http://127.0.0.1:8080/?term=%CE%BBy.xy&name=x&with=y, which shows the term `λy. x y`.
2. The page asks which binder owns the `x`. Nothing does, so press "free". Then it asks about the `y`, so press the `λy`.
3. Press "Check arrows". The page says "Every arrow is right". Press "Now substitute", and it asks for `(λy. x y)[x := y]`.
4. Type `\y. y y`, where `\` turns into λ, and press Enter. That's wrong, and you get this note:

   > **Free name captured**
   >
   > What you put in for x has landed under λy, which now owns a name that was free. Rename that binder and its own uses first, and then substitute.

5. Change your answer to `\z. y z`, and press Enter. The page says "That’s right", and works the substitution through in pictures.
6. Press "Next term". The new term has the badge "Set for your slip: Free name captured".

## What's proved and what's only tested

"Proved" means for every term, and "only tested" means on examples. From here on, `x` is the name that's being replaced, a *binder* is a λ or a let, and a *check* is "Check arrows" or "Check answer".

These things are proved:

- **Answers that differ only by a consistent renaming of bound variables are equally right.** The page's own answer is the result of substituting without capture. It accepts that and every consistent renaming of it (α-equivalence, as a textbook defines it), and nothing else.
- **Every use has exactly one binder or is free.** Its one right arrow goes to the innermost binder of its name that has it in its body, or to "free" if there's none. So a let never owns a use in its own definition. Just the arrows that go elsewhere are marked wrong, and typed answers are marked by the same ownership.
- **A term that's set for capture always gives a wrong answer under careless substitution,** which means replacing the free uses without renaming anything.
- **A term that's set for shadowing or scope alone catches that habit.** For shadowing, it's wrong to replace every use of `x`, bound or free. For scope, it's wrong to spare only the first use after the dot of each `λx`, or the `in` of each `let x`.
- **The other mistakes give wrong answers too,** on the terms that are described under [the let's trap](#the-lets-trap), [slips in a renaming](#slips-in-a-renaming) and [find-and-replace](#find-and-replace).
- **Slips and clean marks are given as [your record](#your-record) describes,** once each mistake has been put down to a trap. The record then calls for [terms](#which-term-comes-next) on your latest slip that isn't put right, which are renaming terms if the slip was in a renaming. With none left, it calls for the let's trap and for mixed terms just when it should.
- **"Do it again" brings back the same term and substitution,** with no arrows, checked answer or slips, and saves nothing.
- **Nothing is saved except by a check, by "Forget my record" once you've confirmed it, and by the "Arrows first" switch.** This proof rests on Stet's experimental model of pages.

These things are only tested:

- The page reads what you type, and writes a term out so that it reads back the same.
- It puts each mistake down to the right trap, and knows whether it's a slip in a renaming.
- Each trap catches its habit in the arrows too, and in terms that have several traps. Five model students try that on over a thousand terms.
- Terms for the let's trap are small, and their `let x` owns a use. Renaming terms have only one binder to rename, and catch the ordinary slip too.
- The proof's find-and-replace is what an editor does to the text, and writing a longer replacement into the binders is wrong or can't be read.
- The number of clean terms needed is two. The order of the slips that one check finds, and when and how often other terms have a let, are as described below.
- The switch leaves the record alone, each check's marks are saved just once, and the record is read back after a reload.
- The page shows and scrolls to what it should, and its buttons, keys and drags do what's described below. That includes setting the term that your record calls for, and clearing the screen for "Do it again". Taps are tried at widths from 320 to 1,000 pixels, with Chromium's emulation of touch.
- The page never crashes, and its search for a new term ends.

## The detailed rules

### Writing terms

A name is one letter from a to z in either case, and then any digits or primes. So `xy` is `x` applied to `y`, and `λxy. x` has two binders. A character such as `α` or `₁` gets a typing error that names it, and says what a name may be. A typed term can have 200 characters.

`let` and `in` are keywords unless such a letter, a digit or a prime touches them, so `fin` is `f i n`. Their on-screen keys add the spaces that they need.

### Lets

A let, `let x = M in N`, goes wherever a term does, and binds one name. M is its definition, which ends at the matching `in`. N is its body, which runs as far right as it can, and is all that's shaded as its scope. Apart from [its own trap](#the-lets-trap), a let is judged as a λ is, with `in` for its dot.

Substitution always enters the definition, and enters the body unless the let binds that name. The page renames a let only if it would capture something in its body. That leaves the definition alone, and the new name is one that the definition doesn't have. `(λx. N) M` is a different answer.

Lets and λs are numbered together from the left. But a sentence counts a let only among the lets of its name, so `λx. let x = x in x` has "the λx" and "the let x".

### Playing a round

To draw an arrow, drag the use, press its owner, or use the keys: a digit for a binder, F for free, and ← and → to move. A tap on a use only selects it, even if it slides up to ten pixels. Turn off "Arrows first" to leave the arrows out.

A wrong answer is drawn with its own arrows, and you can try again. Once a term is solved or shown, the substitution is worked through in pictures, and Enter or "Next term" moves on. If the term has several λs of a name, or several lets, the step that renames one says which, counting from the left.

"Do it again" brings back a finished term with the same names, address and badge, as often as you like. Each go is a new round with nothing left of the last. It starts at the arrows if "Arrows first" is on, and else at the answer, and the keyboard works at once.

"Your own term" works through any substitution that you type, and can turn it into a drill with an address that you can share. The term can have nine binders, and its parts and its result each have to fit in 200 characters once they're spaced out.

### Scrolling

The use that you're asked about is scrolled wholly into view if it isn't already, but never during a drag.

Each reply is kept in sight. The page shows the first note's title along with your checked arrows, or with the field after a wrong answer, and if both don't fit, the title wins. In the same way it shows a typing error with the field, the field with its question, and the last verdict with its answer. A wrong answer leaves the field's text and the focus alone, and doesn't move a page that shows both already.

### Which trap a mistake is put down to

A mistake doesn't always show which slip is behind it, so the page goes by these rules:

- A bound use that's marked free is a slip at scope, and a free use that's linked to a binder of its name is a capture. An arrow to an outer binder of the right name is shadowing, even if you thought that the inner scope had ended.
- A bound `x` that's replaced is a slip at scope if you rightly left alone an earlier bound `x`, or one of another binder, and this one isn't the first use after its binder's dot. Otherwise it's shadowing.
- Parentheses that close a binder before the end of its body are a slip at scope, if the answer is right for the term as so misread, whatever the replacement is. With a second mistake, it may be just "A different term".
- An answer or an arrow that two habits share is put down to shadowing, as `(λn. (λn. s s s) s) s` is for `((λn. (λn. s n n) n) n)[n := s]`. That holds even if the round's arrows showed a short scope, and then both are drilled. So on a term of your own, a short scope can be reported as shadowing. The page avoids such terms when it sets its own.
- Other mistakes, such as missing parentheses, are explained but not blamed on a trap.

### Your record

Your record is kept in the browser. Only a check or "Forget my record" changes it, so typing errors, "Skip", "Show me" and pressing "Do it again" add nothing and take nothing away.

A check gives one **slip** for each trap that it blames for the first time in that round. That goes for your own terms and for a term that you're doing again. Only two clean marks at that trap put the slip right.

A first go at a term that the page set, solved with no mistake, earns a **clean mark** for each trap in the term. You get none after a wrong answer, a check that finds a wrong arrow, or "Show me". Arrows that were never checked don't count against you. You also get none, and the page says so, if you may have seen the answer: on a term that you're doing again, on your own term, or on a link from a teacher.

Older records still open, and keep their debts and their order. One from before there were lets has that trap not tried, and one from before slips in a renaming were told apart owes ordinary terms.

### Which term comes next

While any slip is still to be put right, the page sets terms with just that collision, from the latest slip back. Slips that one check finds are drilled in the order capture, scope, shadowing, let.

With nothing owed, you meet the let's trap once the other three have had two clean terms each, and "Try one" gives any trap at any time. Once all four have had two, the terms are mixed, and can have any of the traps.

Until the let's trap has had two clean terms, terms for the other traps have no let. After that, about half of those and of mixed terms have one, often as the binder that shadows, is cut short or captures.

### The let's trap

You've taken a let as recursive if you do any of these, whoever owns the use:

- You link a use of its name in its definition to that let.
- You leave a free `x` unreplaced in the definition of a `let x`.
- You rename the let, and give the new name to a use of the old one in its definition. That includes a use that you've just put in, as in `let z = z in z` for `(let y = x in y)[x := y]`, unless an outer binder has captured it.

A term that's set for this trap is small, and has no other trap. It has a `let x` that owns a use, and has a free `x` in its definition, so any answer that leaves that `x` there is wrong. In the terms that the page sets, a let has its own name in its definition only as a free use, and only if the term has this trap.

### Slips in a renaming

When you rename a binder, your answer is judged as its arrows would be. A slip in doing so has the note, the card and the place in the order of any slip at its trap, but it brings **renaming terms**. Each has just one binder that must be renamed, so careless substitution is wrong on it. It has that trap and capture alone, and tempts the ordinary slip too.

| Trap | The slip | The binder to rename | What's always wrong |
|-|-|-|-|
| Scope | A use keeps its old name. | It owns two uses or more. | One of them keeps the old name. |
| Shadowing | The renaming passes an inner binder, or lets one take a use. | A binder of its name inside it owns a use. | That use gets the new name, and the inner binder doesn't. |
| Let | The let's new name is in its definition. | It's a let that owns a use, and has a free use of its name in its definition. | That free use gets the new name. |

- Until the slip is put right, every term that's set for that trap is a renaming term, also after "Skip", "Try one" or a reload.
- Only clean marks on those terms count toward the two. Any other term still earns its marks.
- A slip of either kind at that trap in a later round starts the two over, still on renaming terms.
- A slip in a renaming brings those terms even if the trap has already counted in that round, though it then adds no mark and doesn't change the order.
- The page can't foresee which new name you'll choose. So a new name that captures a free one is an ordinary capture, and one that clashes with another binder brings the terms for shadowing, which may not tempt you to that name again.

### Find-and-replace

Changing every `x` to `y`, binders too, is never right on a term that the page sets, since it always makes two names collide, as in `((λx. x x y) x)[x := y]`. A longer replacement can't be a binder's name, and putting it for every use of `x` is wrong too. Such an answer is marked like any other, often as a capture. On a term of your own it can be a consistent renaming, and then it's right.

### Limits

- Unfinished work isn't kept. A reload loses the arrows, a half-typed answer and the fields of "Your own term". "Start from the term" replaces a typed answer, and "Try one" and "Drill this term" replace the round, with no undo.
- Missing parentheses can hide a slip until they're added. `λy. y y z` for `(λy. y x)[x := y z]` captures the `y`, but gets only "Check the parentheses".
- A term can come twice running, and the second counts as a first go.
- The on-screen keys can type past the field's edge, until you type a letter.

## The code

| In site/src | What it has |
|-|-|
| rules/ | Terms, substitution, marking, the generator and the record, with no vars or views. The main proofs are in the files that end in _laws.stet, and binding.stet has the meaning of scope that they use |
| diagram/ | A term's picture, laid out in ems so that nothing is measured |
| drill/ | The drill's state and its views, and the page's tests, which are filed by subject and share helpers.tests |
| wording/ | The sentences that explain a mistake or a step |
| workbench.stet, worked.stet | "Your own term", and the worked pictures that it shares with the drill |

The spec functions, the model students in rules/students.tests and the tests' own models look like copies of the code that they check. Keep them apart from it, or one slip would change both.

The page uses Stet's look, tabs, dialog, shortcuts and icons. It leaves extra/code_view's `CodeField`, which is an editor for lines of code in a known language, where a term is one line of mathematics that Enter sends.

To check it, run `stet prove --thorough` and then `stet test --thorough --scripts`.
