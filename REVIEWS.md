# Reviews

## 2027-01-09, at e78559e

One bug found. No right answer or arrow was marked wrong, no wrong one was marked right, and nothing panicked.

### Bug: parentheses that close a binder early aren't always "Scope ended too soon"

- **Input:** drill `(λx. x x x)[x := y z]` from "Your own term", and answer `(λx. x x) (y z)`.
- **Right answer:** the note "Scope ended too soon", a slip on that card, and terms that are set for it. She has closed the λx one use early, and replaced the use that this set free. README.md says: "Parentheses that close a λ before the end of its body are 'scope ended too soon'". The page does say so for `(λx. x) (y z) (y z)`, and for `(λx. x x) y` when the replacement is `y`.
- **What it did:** it said "A different term. Your answer isn't built like the term", and every card stayed at "Not tried yet". So one of the three slips that SPEC.md names is neither explained nor drilled.

These go the same way:

| Question | Answer |
|-|-|
| `((λx. x y x) x (λf. f))[x := f y]`, which the page set for this very trap | `(λx. x y) (f y) (f y) (λf. f)` |
| `((λx. x x) (λx. x x))[x := y z]` | `(λx. x x) ((λx. x) (y z))` |
| `(let x = z in x x x)[x := y z]` | `(let x = z in x x) (y z)` |

On 400 scope and mixed terms that the page set, I tried each way of closing one binder early. Of those 772 answers, 24 were missed, on 22 of the terms.

### For the owner to decide

1. **Should find-and-replace be able to put a slip right?** Changing every `x` to `y`, the one in `λx` too, is often a consistent renaming, so it's rightly accepted. `((λn. (λn. n) n) (z n))[n := z]` answered `(λz. (λz. z) z) (z z)` earns a clean mark. That worked on 349 of 400 terms that were set for shadowing, 347 for scope and 357 for the let's trap, and on none for capture. With "Arrows first" off, two such answers took "Shadowing overlooked" from a slip to "Solid", with no thought of binders.
2. **Should a slip count when parentheses are missing too?** `(λy. y x)[x := y z]` answered `λy. y y z` captures the `y`, but gets only "Check the parentheses", and no slip.
3. **Should the picture stay in view after "Check arrows"?** The page scrolls down to "Now substitute". At 390 by 664 pixels, two wrong arrows on `x (λx. x x)` put all but 13 pixels of their picture above the screen.
4. **Should ← and → move between uses after a press on the "Drill" tab?** They switch to "Your own term" then, though the hint says "move".

README.md already names these gaps. I tried each, and each could cost a student something:

- A short scope can be reported as shadowing on her own term, as `λx. z y` is for `(λx. z x)[x := y]`. She's then drilled on the wrong trap.
- A new name that clashes, as in `λz. λz. y z z` for `(λy. λz. x y z)[x := y]`, brings shadowing terms that needn't tempt her to it again.
- A reload loses a term that the page set, and a half-typed answer. Ctrl+Z doesn't bring back an answer that "Start from the term" replaced.
- A clean mark can be had without earning it. She can draw wrong arrows and turn "Arrows first" off before they're checked. Or, which README.md doesn't say, she can work the page's term through in "Your own term", and copy its result back.
- A term that's done again never counts as clean, even if she only pressed "Show me" by accident. That's README.md's open question.

### What I tried

All of it was on the built site in Chromium, with phones by emulation.

- **Marking,** against a separate model of binding and substitution: a new student's first 14 terms, 400 more that the page set, and 500 random terms of one's own, with lets, primes and replacements that contain the name. I also dropped each needed pair of parentheses from the 400 right answers, and wrote 35 odd answers by hand.
- **Doing things twice:** "Do it again" on those 500 terms, double clicks and taps, a held Enter, redrawn arrows, and "Arrows first" switched in mid-round.
- **The record:** two tabs, forgetting it, and storage that's full or blocked, of which the page warns.
- **Input:** shared and broken links, modifier keys, drags by mouse and by finger, and terms and answers at the 200-character limit, none of which took much over 0.1 s.
