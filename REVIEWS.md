# Reviews

## 2027-01-08, at cf19c92

Here " / " parts a ticket's lines. The shelf and tolerances are the usual ones, and nothing is taught.
Every result below was seen on the built page, in Chromium.

**Tried.** About 100 tickets by hand, including most of README.md's limits. Two fixes in a row, double
clicks, Undo and reload, two tabs, full and damaged storage, pasting onto a ticket's end, Copy all and
back, typing on the shelf, printing 80 rows, a phone's width, and 500 tickets (4 s). Outside the
browser, the rules ran on about 40,000 drawn tickets, whose fixes were searched for harm, on 60,000 with
and without phrases, and on 100,000 of odd text. Nothing panicked, and no phrase changed a stamp.

### Bugs, worst first

**1. A kept build-up is stripped, and the ticket is "Ready to cut", if it comes off by the name that its
`keep` line gives it.**

- Input: `keep L heel 3 cork / B heel off 3 cork + 5 on 5 rubber`. Also `keep L full 6 cork / L full off
  6 cork + 8 on 8 crepe / R full off 8 on 2 leather`.
- Right: neither passes. The customer's cork comes off, and nothing replaces it, which SPEC.md says is
  underlined. README.md lets a pair sink "unless that costs it a build-up". With `lift` for the `cork`
  that comes off, tickets like the first get "Ask the counter", and the second gets "Strips the
  build-up".
- Seen: both are "Ready to cut", with no mark. The first's only note is "Will stand with the left 3 mm
  taller at the heel (as asked), and level at the ball", though if only the left had cork, the pair ends
  level. Likewise `keep L heel 6 cork / B heel off 6 cork + 5 on 5 rubber` is offered 6 mm on both
  heels, and then passes. README.md did say that one shoe's build-up is "held only by the difference",
  but not that this follows.

**2. A fix takes the same tread off twice, and the ticket then passes.**

- Input: `L full off 4 on 6 rubber / R heel off 4 on 4 rubber / R sole off 4 on 4 rubber`. Accept the
  second fix.
- Right: it isn't offered. The right shoe's 4 mm already comes off, and can't come off again. README.md
  lets a change of side take a sound heel off, but not one that's already gone.
- Seen: `L` becomes `B`. The ticket is "Ready to cut" and "Will stand level", and the cutting list gives
  the right shoe a 6 mm full sole as well as its 4 mm heel and half sole. Cut that way, it's 4 mm taller
  than the left. For `L full off 3 on 6 rubber + 6 rubber / R sole off 3 on 3 rubber`, such a fix is the
  first on offer.

**3. After two fixes in a row, Undo fix can't take back the first.**

- Input: `#1 / B sole off 7 on 7 rubber / L heel off 6 on 6 rubber / R heel off 6 on 4 rubber`. Accept
  the first fix, and then the one that appears for the missing 7 mm rubber. Press Undo fix.
- Right: the first fix can be taken back too. SPEC.md says that a fix can be undone, and README.md that
  Undo fix lasts "until you next type on it". Nothing was typed.
- Seen: the second fix is undone, and the button goes. The page's Undo still gets there, but only by
  undoing all later work on the bench. After a reload nothing brings `on 4 rubber` back.

**4. With no space before `off`, the plain fix is lost, and sound places are raised instead.**

- Input: `L heel on8off5 / R heel on5off5`, or `L heel on 8off 5 / R heel on 5 off 5`.
- Right: `5 rubber` in place of the `8`, as is offered when the spaces are there. The lines read the same.
- Seen: both fixes put 3 mm on both soles and the right heel, and neither touches the wrong sheet.

### For the owner to decide

These are gaps that README.md names, or that the rules allow. Each could cost a pair or a sheet.

- **A wrong side that repeats a line passes.** `L heel off 5 on 5 rubber`, typed twice, is "Ready to
  cut", and the right heel isn't done. With `on 6`, the two fixes on offer look identical, and both
  leave two new heels on the left shoe.
- **A made-up stack can be far from its layer.** `B full off 25 on 25 leather` is offered 15 mm. The
  margin says that the pair sinks by 10 mm only after it's accepted.
- **A stack that would pass is held back,** even an exact one, as for `B full on 8 cork lift`. That's
  README.md's open question. For `want L full 4.5 / L full on 4.5 leather`, the margin blames the shelf.
- **A wish in other words is evened out.** `L full on 6 eva / note raise the bad leg` is offered `B`.
  `L heel on 6 rubber` is offered 1 mm, despite `note LH 6mm higher`, or `L heel 6mm higher` in its
  heading.
- **Two tickets can still pass as one.** `L full on 4 rubber / note paid #212 Roy / R full on 4 rubber`
  is "Ready to cut". A ticket that's pasted onto the end of a heading is merged with no query too.
- **A dropped lift may stay in, or its height come back.** `drop L heel 4 / B heel off 6` is offered a
  2 mm heel, and `drop L full 8 / R full on 8 crepe` is offered the lift off and 8 mm on.
- **Cork may meet the ground.** `B heel off 5 on 3 rubber + 2 cork` and `drop L heel 5 / L heel off 5
  rubber on 1 cork` pass.
- **A decimal comma on the shelf adds two sheets.** `2,5` adds 2 mm and 5 mm, and not 2.5.
- **A batch that's there twice is cut twice.** The cutting list doubles the pieces, and names each
  ticket once.
- **A replaced bench is gone after a reload,** since Undo isn't saved. Saved tickets that can't be read
  give way to the sample, with no message.

## 2027-01-08, a second review, at 05641f6

The code is as it was above, so bugs 1 to 4 stand, and these are numbered on from them. The notation and
settings are the same, and every result was seen on the built page, in Chromium.

**Tried.** 9,000 drawn tickets, each a sound job with at most one slip in a side, part or layer, to see
whether the fixes undo that slip, and about 80 by hand. Typing that splits a ticket, Ctrl+Z in dialogs and
panels, an input method, emoji, right-to-left text, tabs, a byte order mark, long ticket numbers, changing
and forgetting phrases, and dark and high-contrast colours. Nothing panicked, and each drawn "Don't cut"
ticket had a mark. A ticket of 200 lines took up to 3 s, and 60 tickets with a shelf of 500 sheets took 8 s.

### Bugs, worst first

**5. A fix evens out a difference that a `keep` line asks for.**

- Input: `keep L full 3 cork / B full off 8 on 8 crepe / L full off 3 cork on 5 cork`. Accept the second
  fix. Also `keep L full 10 eva / L full off 10 eva on 10 eva + 6 rubber`, and its second fix.
- Right: it isn't offered, and it isn't when the ticket says `off 3 lift`. Only the left shoe has cork to
  take off. SPEC.md and README.md both say that a suggestion never evens out an asked difference.
- Seen: `L` becomes `B`. The ticket is "Ready to cut", and "Will stand with the left 3 mm taller at heel
  and ball (as asked)". But each shoe is cut 8 mm of crepe and 5 mm of cork, so the pair ends level. The
  second ticket loses all of its 10 mm. Unlike bug 1, the ticket is rightly stopped, and the fix does the
  harm.

**6. A fix takes a dropped leather lift off twice, and the ticket passes with the lift put back.**

- Input: `drop L heel 4 leather / B heel off 5 on 5 rubber / L heel off 4 leather on 4 leather`. Accept
  the only fix.
- Right: no new removal. The `4 leather` that the `drop` names already comes off, and the slip is that
  it goes back on. README.md says that the new line "takes off the rest of the lift", and none is left.
  Its guard against this covers only cork and EVA.
- Seen: the fix adds `L heel off 4 lift`. The ticket is "Ready to cut" and "Will stand level", and the
  cutting list has the 4 mm leather heel. Cut that way, the left is still 4 mm taller. For `drop L heel 4
  leather / L heel off 4 leather + 5 rubber on 4 leather + 5 rubber`, this fix comes before the right one.

**7. A wanted lift with the wrong side stays there, and every fix builds the pair up round it.**

- Input: `want L heel 6 / B heel off 5 on 5 rubber / B heel on 6 eva lift`. Also `want L heel 6 / L heel
  off 5 on 5 rubber / R heel off 5 on 5 rubber / R heel on 6 eva lift`.
- Right: the last line's side is underlined, and `L` is offered, which makes either ticket exact. That's
  what the second gets if its two like-for-like lines are typed as one `B` line, for the same sums.
  README.md says that the search can miss a fix, but here the wrong word isn't even marked.
- Seen: no side is underlined. Both fixes leave the lift on the right heel, add 6 mm to both soles, and
  raise the left heel by 12 mm. The ticket is then "Ready to cut", with five 6 mm pieces where one was
  needed. The margin says that the whole pair rises only after the fix is accepted.

**8. A long ticket number is cut short without a sign, so different tickets get the same number.**

- Input: `#20270108-0011 / B heel off 5 on 5 rubber`, `#20270108-0012 / B heel off 5 on 9 rubber` and
  `#20270108-0013 / B heel off 5 on 5 rubber`. Open the cutting list.
- Right: the list names `#20270108-0011` and `#20270108-0013`, so that he knows which pairs to cut for.
  Neither the legend nor README.md limits a number's length.
- Seen: four heels for the one ticket `#20270108-001`, which doesn't exist. All three buttons above the
  tickets have that number too, including the one that's "Don't cut".

**9. In high-contrast colours, a mark shows only on a ticket's last line.**

- Input: the sample batch, with Chromium emulating `forced-colors: active`. A real high-contrast desktop
  wasn't tried.
- Right: #211's `off 6 lift + 5 on 5 rubber` is underlined, as it is in light and dark colours.
- Seen: #211 is "Don't cut" with no visible mark. #212's mark, on its last line, shows.

### For the owner to decide

- **A stray `#` parts a request from its work.** In `#301 / want L full 6 / #4 on the rack / L full on 6
  eva`, the second half says that "nobody asked", and is offered `B`. Typing `#` at the start of a line
  and then Backspace leaves the same split. Undo joins the halves.
- **Requests add up, even where one repeats or corrects another.** `want L heel 6`, typed twice, with `L
  heel on 6 eva lift`, is offered 12 mm and then passes "as asked". `keep L heel 6 / drop L heel 6 / L
  heel off 6 lift` passes as 6 mm taller, though a shoe that had one such lift ends level.
- **A `want` can be met by cutting the other shoe down.** `want L heel 3 / L heel off 5 on 5 rubber / R
  heel off 8 on 5 rubber` passes "as asked", with no remark, and the left isn't raised.
- **A request's material is never checked.** `keep L heel 6 cork / L heel off 6 lift + 5 on 6 cork lift +
  11 rubber` has a second fix that leaves out the cork lift, and keeps the 11 mm of rubber.
- **A request in a note is missed if a word comes before its thickness.** `note want L heel lift 6 / B
  heel off 5 on 5 rubber` is "Ready to cut" and level. Without `lift`, it's queried.
- **Forget can't be undone, and Ctrl+Z then undoes a ticket.** After accepting a fix and forgetting a
  phrase, Ctrl+Z leaves the phrase gone and takes back the fix. It does so on a tolerance's slider too.
