# Reviews

## 2027-01-08, at cf19c92

Here " / " parts a ticket's lines. The shelf and tolerances are the usual ones, and nothing is taught.
Every result below was seen on the built page, in Chromium.

**Tried.** About 100 tickets by hand, including most of README.md's limits. Two fixes in a row, double
clicks, Undo and reload, two tabs, full and damaged storage, pasting onto a ticket's end, Copy all and
back, typing on the shelf, printing 80 rows, a phone's width, and 500 tickets (4 s). Outside the
browser, the rules ran on about 40,000 drawn tickets, whose fixes were searched for harm, on 60,000 with
and without phrases, and on 100,000 of odd text. Nothing panicked, and no phrase changed a stamp.

### Bugs, worst first

**1. A kept build-up is stripped, and the ticket is "Ready to cut", if it comes off by the name that its
`keep` line gives it.**

- Input: `keep L heel 3 cork / B heel off 3 cork + 5 on 5 rubber`. Also `keep L full 6 cork / L full off
  6 cork + 8 on 8 crepe / R full off 8 on 2 leather`.
- Right: neither passes. The customer's cork comes off, and nothing replaces it, which SPEC.md says is
  underlined. README.md lets a pair sink "unless that costs it a build-up". With `lift` for the `cork`
  that comes off, tickets like the first get "Ask the counter", and the second gets "Strips the
  build-up".
- Seen: both are "Ready to cut", with no mark. The first's only note is "Will stand with the left 3 mm
  taller at the heel (as asked), and level at the ball", though if only the left had cork, the pair ends
  level. Likewise `keep L heel 6 cork / B heel off 6 cork + 5 on 5 rubber` is offered 6 mm on both
  heels, and then passes. README.md did say that one shoe's build-up is "held only by the difference",
  but not that this follows.

**2. A fix takes the same tread off twice, and the ticket then passes.**

- Input: `L full off 4 on 6 rubber / R heel off 4 on 4 rubber / R sole off 4 on 4 rubber`. Accept the
  second fix.
- Right: it isn't offered. The right shoe's 4 mm already comes off, and can't come off again. README.md
  lets a change of side take a sound heel off, but not one that's already gone.
- Seen: `L` becomes `B`. The ticket is "Ready to cut" and "Will stand level", and the cutting list gives
  the right shoe a 6 mm full sole as well as its 4 mm heel and half sole. Cut that way, it's 4 mm taller
  than the left. For `L full off 3 on 6 rubber + 6 rubber / R sole off 3 on 3 rubber`, such a fix is the
  first on offer.

**3. After two fixes in a row, Undo fix can't take back the first.**

- Input: `#1 / B sole off 7 on 7 rubber / L heel off 6 on 6 rubber / R heel off 6 on 4 rubber`. Accept
  the first fix, and then the one that appears for the missing 7 mm rubber. Press Undo fix.
- Right: the first fix can be taken back too. SPEC.md says that a fix can be undone, and README.md that
  Undo fix lasts "until you next type on it". Nothing was typed.
- Seen: the second fix is undone, and the button goes. The page's Undo still gets there, but only by
  undoing all later work on the bench. After a reload nothing brings `on 4 rubber` back.

**4. With no space before `off`, the plain fix is lost, and sound places are raised instead.**

- Input: `L heel on8off5 / R heel on5off5`, or `L heel on 8off 5 / R heel on 5 off 5`.
- Right: `5 rubber` in place of the `8`, as is offered when the spaces are there. The lines read the same.
- Seen: both fixes put 3 mm on both soles and the right heel, and neither touches the wrong sheet.

### For the owner to decide

These are gaps that README.md names, or that the rules allow. Each could cost a pair or a sheet.

- **A wrong side that repeats a line passes.** `L heel off 5 on 5 rubber`, typed twice, is "Ready to
  cut", and the right heel isn't done. With `on 6`, the two fixes on offer look identical, and both
  leave two new heels on the left shoe.
- **A made-up stack can be far from its layer.** `B full off 25 on 25 leather` is offered 15 mm. The
  margin says that the pair sinks by 10 mm only after it's accepted.
- **A stack that would pass is held back,** even an exact one, as for `B full on 8 cork lift`. That's
  README.md's open question. For `want L full 4.5 / L full on 4.5 leather`, the margin blames the shelf.
- **A wish in other words is evened out.** `L full on 6 eva / note raise the bad leg` is offered `B`.
  `L heel on 6 rubber` is offered 1 mm, despite `note LH 6mm higher`, or `L heel 6mm higher` in its
  heading.
- **Two tickets can still pass as one.** `L full on 4 rubber / note paid #212 Roy / R full on 4 rubber`
  is "Ready to cut". A ticket that's pasted onto the end of a heading is merged with no query too.
- **A dropped lift may stay in, or its height come back.** `drop L heel 4 / B heel off 6` is offered a
  2 mm heel, and `drop L full 8 / R full on 8 crepe` is offered the lift off and 8 mm on.
- **Cork may meet the ground.** `B heel off 5 on 3 rubber + 2 cork` and `drop L heel 5 / L heel off 5
  rubber on 1 cork` pass.
- **A decimal comma on the shelf adds two sheets.** `2,5` adds 2 mm and 5 mm, and not 2.5.
- **A batch that's there twice is cut twice.** The cutting list doubles the pieces, and names each
  ticket once.
- **A replaced bench is gone after a reload,** since Undo isn't saved. Saved tickets that can't be read
  give way to the sample, with no message.
