# Reviews

The bugs in the two reviews below have been fixed, and the owner has settled their questions. README.md says what holds today.

## 2027-01-09, at e78559e

One bug found. No right answer or arrow was marked wrong, no wrong one was marked right, and nothing panicked.

### Bug: parentheses that close a binder early aren't always "Scope ended too soon"

- **Input:** drill `(λx. x x x)[x := y z]` from "Your own term", and answer `(λx. x x) (y z)`.
- **Right answer:** the note "Scope ended too soon", a slip on that card, and terms that are set for it. She has closed the λx one use early, and replaced the use that this set free. README.md says: "Parentheses that close a λ before the end of its body are 'scope ended too soon'". The page does say so for `(λx. x) (y z) (y z)`, and for `(λx. x x) y` when the replacement is `y`.
- **What it did:** it said "A different term. Your answer isn't built like the term", and every card stayed at "Not tried yet". So one of the three slips that SPEC.md names is neither explained nor drilled.

These go the same way:

| Question | Answer |
|-|-|
| `((λx. x y x) x (λf. f))[x := f y]`, which the page set for this very trap | `(λx. x y) (f y) (f y) (λf. f)` |
| `((λx. x x) (λx. x x))[x := y z]` | `(λx. x x) ((λx. x) (y z))` |
| `(let x = z in x x x)[x := y z]` | `(let x = z in x x) (y z)` |

On 400 scope and mixed terms that the page set, I tried each way of closing one binder early. Of those 772 answers, 24 were missed, on 22 of the terms.

### For the owner to decide

1. **Should find-and-replace be able to put a slip right?** Changing every `x` to `y`, the one in `λx` too, is often a consistent renaming, so it's rightly accepted. `((λn. (λn. n) n) (z n))[n := z]` answered `(λz. (λz. z) z) (z z)` earns a clean mark. That worked on 349 of 400 terms that were set for shadowing, 347 for scope and 357 for the let's trap, and on none for capture. With "Arrows first" off, two such answers took "Shadowing overlooked" from a slip to "Solid", with no thought of binders.
2. **Should a slip count when parentheses are missing too?** `(λy. y x)[x := y z]` answered `λy. y y z` captures the `y`, but gets only "Check the parentheses", and no slip.
3. **Should the picture stay in view after "Check arrows"?** The page scrolls down to "Now substitute". At 390 by 664 pixels, two wrong arrows on `x (λx. x x)` put all but 13 pixels of their picture above the screen.
4. **Should ← and → move between uses after a press on the "Drill" tab?** They switch to "Your own term" then, though the hint says "move".

README.md already names these gaps. I tried each, and each could cost a student something:

- A short scope can be reported as shadowing on her own term, as `λx. z y` is for `(λx. z x)[x := y]`. She's then drilled on the wrong trap.
- A new name that clashes, as in `λz. λz. y z z` for `(λy. λz. x y z)[x := y]`, brings shadowing terms that needn't tempt her to it again.
- A reload loses a term that the page set, and a half-typed answer. Ctrl+Z doesn't bring back an answer that "Start from the term" replaced.
- A clean mark can be had without earning it. She can draw wrong arrows and turn "Arrows first" off before they're checked. Or, which README.md doesn't say, she can work the page's term through in "Your own term", and copy its result back.
- A term that's done again never counts as clean, even if she only pressed "Show me" by accident. That's README.md's open question.

### What I tried

All of it was on the built site in Chromium, with phones by emulation.

- **Marking,** against a separate model of binding and substitution: a new student's first 14 terms, 400 more that the page set, and 500 random terms of one's own, with lets, primes and replacements that contain the name. I also dropped each needed pair of parentheses from the 400 right answers, and wrote 35 odd answers by hand.
- **Doing things twice:** "Do it again" on those 500 terms, double clicks and taps, a held Enter, redrawn arrows, and "Arrows first" switched in mid-round.
- **The record:** two tabs, forgetting it, and storage that's full or blocked, of which the page warns.
- **Input:** shared and broken links, modifier keys, drags by mouse and by finger, and terms and answers at the 200-character limit, none of which took much over 0.1 s.

## 2027-01-09, second review, at d1a16d2

Two bugs found, both on small screens. The code hasn't changed since the review above, so its bug is still open. No wrong answer was marked right, and nothing panicked.

### Bug: on a narrow screen, tapping a use can mark it free

- **Input:** on a touch screen of 320 by 568 pixels, drill `((λx. (λx. x) x) (x y))[x := y]` with "Arrows first" on. Tap the second λx, which rightly links the first `x`. Then tap that `x` again, and let the finger slide one pixel sideways before it lifts.
- **Right answer:** the `x` is selected and keeps its arrow. She neither dragged it to "free" nor pressed "free". That's what happens at 360 and 390 pixels, or if the finger is perfectly still.
- **What it did:** the term jumped up 27 pixels under her finger, her right arrow was replaced by "free", and the page moved on to the next use. If she links the rest and checks without noticing, she's told "You marked the first x free", and "Scope ended too soon" goes in her record.

It happens at 327 pixels too, which is the width of a 360-pixel phone at 110% zoom. On 25 of 25 terms that the page set for a new student, tapping "the second" use of a name and then another use in this way drew an arrow that she hadn't asked for. With a still finger, none did.

### Bug: on a short screen, a wrong answer seems to get no reply

- **Input:** in a window of 360 by 640 or 375 by 553 pixels, open the link for `(λy. x y)[x := y]`, and do its arrows. Type `λy. y y`, and press Enter or "Check answer".
- **Right answer:** some sign on the screen that the answer is wrong. Naming the slip is what SPEC.md asks of the page, and a button that changes nothing looks broken.
- **What it did:** screenshots from before and after Enter are identical, pixel for pixel. The note "Free name captured" is wholly below the screen, the page doesn't scroll, the field isn't marked, and the slip goes in her record. Pressing "Check answer" doesn't bring the note into view either.

The same happened on the next term that the page set. At 390 by 664, just the top 28 pixels of that term's note showed. All of this was with no phone keyboard taking up room.

### For the owner to decide

1. **Should the page avoid setting the same term twice running?** On the small terms for shadowing, scope and the let's trap, it's up to about 1 time in 350. After "Show me" on `((λf. f f) (x f))[f := x]`, "Next term" set it again, and the answer that she had just been shown counted toward putting her slip right. README.md rules that out for "Do it again".
2. **Should the on-screen keys keep the caret in view?** At 390 pixels, once an answer is about 30 characters long, what they type is past the edge of the field until she types a letter.

### What I tried

All of it was on the built site in Chromium, with phones by emulation. The widths at which text wraps will differ a little with a real phone's fonts.

- **Which slip is named:** some 4,000 wrong answers to 528 of the page's terms, made by a separate model. They replace a bound use, miss a free one, leave one behind, rename after substituting, rename outside the scope, or choose a name that's in use. Their notes fitted README.md's rules, apart from question 2 of the first review.
- **Setting terms:** some 13,500 terms, over 24 states of the record. The slowest took 0.7 s to appear.
- **The record:** all 24 orders of four slips, each played until it was put right, and Back to a page whose record had changed since. I also saved records from real builds of its three older layouts, and played them out on this one. No debt was lost, nor any order that the old record had kept.
- **Typing:** fast keys, an input method, the caret after `\`, pasted subscripts and other lookalikes, Caps Lock, the number pad, and keys after "Clear" or behind the dialog.
- **Looks:** each step of long terms from 320 to 1,280 pixels wide, none of which made the page scroll sideways. Also a phone on its side, dark mode, forced colors, and changing each field of "Your own term".
