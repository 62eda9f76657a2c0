import ./drafts { Draft, line_from, loosest, ticket_from }
import ./helpers { marked_up, unmarked }
import ./shoe { Spot }

// Marks.

test "just the words that cause the trouble are marked" {
  expected = each(
    "B heel off 5 on 5",
    "L heel off 6 on 6\nR heel [off 6 on 4]",
    "B heel off 5 on 6\n[R] full [on 2]",
    "B full off 4 on 5\nB heel [off 5 on 9]\nB sole off 3 on 3",
    "B full on 4\nB heel [off 4]",
    "keep L heel 6\nL heel [off 6 lift + 5 on 5]\nR heel off 5 on 5",
    "[want L heel 6]\nB heel off 5 on 5",
    "want L heel 6\n[B] heel [on 6 cork]",
    "want L heel 6\nB heel [on 5.9 cork]",
    "[want B heel 6]\n[L] heel on 6 cork",
    "want L heel 6\nB heel off 5 on 5 rubber\n[B] heel [on 6 eva lift]",
    "keep L heel 6\n[L] heel [off 6 lift]\nB heel [on 6 eva]",
    "[want L heel 6]\n[R] heel [on 6 cork]",
    "want L heel 6\nL heel [off 5 on 5]\nR heel off 5 on 5",
    "keep L heel 6\nkeep R [heal] 6\nB heel off 6 lift on 6",
    "#1 Zoë\n[heel] on 9\nL [heal] on 2\nR heel on 9",
  )
  expect marked_up(unmarked(expected)) == expected
}

test "every fault has words to show for it" (drafts: List<Draft>, limits: Tolerances) {
  review = review_of(ticket_from(drafts), limits)
  expect review.verdict != :unread
  for fault in review.faults {
    expect not blame.marks_for(fault, review.ticket, review.pair).is_empty()
  }
}

// Tickets that aren't judged.

expect review_of(each("", "#1 Ito\nnote soon", "keep L heel 6"), Tolerances {}).verdict == :no_work

test "a line without its side stops any ticket" (
  before: List<Draft>,
  line: Draft,
  after: List<Draft>,
  limits: Tolerances,
) {
  text = "{ticket_from(before)}\n{line_from(line)[2..]}\n{ticket_from(after)}"
  expect review_of(text, limits).verdict == :unread
}

test "a stray word anywhere in a line stops any ticket" (
  others: List<Draft>,
  line: Draft,
  at: u8,
  limits: Tolerances,
) {
  var typed = line_from(line).words().list().map(word => Text(word))
  typed.insert(at % (typed.size + 1), each("ish", "?", "½"))
  expect review_of("{ticket_from(others)}\n{typed.join(" ")}", limits).verdict == :unread
}

test "a request in a heading or a note isn't hidden by the punctuation round it" {
  expected = each(
    "#1 Ito (want L [heel 6])\nB heel off 5 on 5",
    "#want L [heel 6]\nB heel off 5 on 5",
    "note want L [heel 6].\nB heel off 5 on 5",
    "#1 Ito (want L [full 6])\nL full on 6 eva",
  )

  text = unmarked(expected)
  expect review_of(text, Tolerances {}).verdict == :unread
  expect marked_up(text) == expected
}

test "a ticket that's pasted straight onto another's last word is never judged with it" (
  first: List<Draft>,
  last: Draft,
  ending: Char,
  second: List<Draft>,
  limits: Tolerances,
) {
  if ending.is_space() { return }
  line = each(line_from(last), "note paid{ending}", " Note: flat #4 {ending}", "note", "note:")
  expect review_of("{ticket_from(first)}\n{line}{ticket_from(second)}", limits).verdict == :unread
}

// A lift that isn't listed.

test "a lift that comes off where the ticket has none is a question for the counter" {
  expected = each(
    "keep L heel 6 cork\nB heel [off 6 lift + 5 on 5 rubber]",
    "keep L heel 6 cork\nR heel [off 6 lift + 5 on 6 eva + 5 rubber]",
    "drop L heel 4\nL full [off 4 lift]\nR heel on 9",
    "keep L heel 6\nwant R heel 6\nL heel off 6 lift on 6\nR heel [off 2 lift on 8]",
  )

  text = unmarked(expected)
  expect review_of(text, Tolerances {}).verdict.label == "Ask the counter"
  expect marked_up(text) == expected
}

test "more lift than the ticket lists is a question for the counter, at any tolerances" {
  expected = each(
    "keep L heel 2\nL heel [off 6 lift + 5 on 6 eva + 5 rubber]",
    "drop L heel 4\nL heel [off 6 lift]",
    "keep L heel 4\nL heel [off 4 lift on 4 eva]\nL heel [off 4 lift on 4 eva]",
    "keep L heel 2\nwant L heel 4\nL heel [off 6 lift on 10 eva]",
    "drop L full 4\nL heel off 4 lift\nL sole [off 4.1 lift]\nB sole off 3 on 3",
  )

  text = unmarked(expected)
  expect review_of(text, each(Tolerances {}, loosest)).verdict.label == "Ask the counter"
  expect marked_up(text) == expected
}

test "a lift may come off where it's kept, or on a ticket that lists none" {
  request = each("keep L heel 6 cork", "", "want R sole 1\nR sole on 1")
  text = "{request}\nL heel off 6 lift + 5 on 6 eva + 5 rubber"
  expect review_of(text, Tolerances {}).verdict == :passes
}

test "as much lift may come off as is kept and dropped together" {
  text = each(
    "keep L heel 2\ndrop L heel 4\nL heel off 6 lift + 5 on 2 eva + 5 rubber",
    "keep L heel 6\nL heel off 4 lift + 5 on 4 eva + 5 rubber",
  )
  expect review_of(text, Tolerances {}).verdict == :passes
}

// Build-ups that are kept or dropped.

test "a build-up that both shoes have can't be lost or overdone, at any tolerances" {
  text = each(
    "keep B full 6\nB full off 12 on 6 rubber",
    "keep B full 6\nB full off 6 on 12 rubber",
    "keep L full 6\nwant R full 6\nL full off 12 on 6 rubber",
  )
  expect review_of(text, each(Tolerances {}, loosest)).verdict == :faulty
}

test "the part of a lift that's dropped doesn't excuse losing the part that's kept" {
  text = each(
    "keep B full 2\ndrop B full 4\nB full off 6 lift",
    "keep B full 2\ndrop B full 4\nB full off 10.1 on 5",
    "keep L full 2\ndrop L full 4\nL full off 6 lift\nR full off 4 on 2",
  )
  expect review_of(text, each(Tolerances { build_up: 20 }, loosest)).verdict == :faulty
  expect review_of("keep B full 2\ndrop B full 4\nB full off 5 lift", loosest).verdict == :passes
}

test "a dropped build-up that stays on stops the ticket, at any tolerances" {
  text = each(
    "drop L full 8\nR full on 8 crepe",
    "drop L heel 4\nB heel off 6 on 6 rubber",
    "drop L heel 4\nB sole on 4 rubber\nR heel on 4 rubber\nB heel off 6 on 6 rubber",
    "drop L full 4\nL full off 3.9 lift\nB full on 2",
    "drop L heel 4\nL heel off 6 on 4.1",
  )
  expect review_of(text, each(Tolerances {}, loosest)).verdict == :faulty
}

test "a drop is carried out by taking the lift off, or by losing half its height" {
  text = each(
    "drop L heel 4\nL heel off 4 cork",
    "drop L full 2\nL full off 2 lift\nB full on 1.8 rubber",
  )
  expect review_of(text, Tolerances {}).verdict == :passes
  expect review_of("drop L heel 4\nL heel off 6 on 4", loosest).verdict == :passes
}

// Bare spots.

test "a bare heel or ball stops the ticket at any tolerances, and what comes off is marked" {
  expected = each(
    "B full [off 6]",
    "B heel [off 5]\nB sole [off 4]",
    "B full [off 1]\nB heel on 1",
    "drop L heel 4\nL heel [off 4.1 cork]",
  )

  text = unmarked(expected)
  expect review_of(text, each(Tolerances {}, loosest)).verdict == :faulty
  expect marked_up(text) == expected
}

test "another line may cover what one has taken off" {
  expect review_of("B full off 6\nB heel on 6 rubber\nB sole on 6 rubber", Tolerances {}).verdict
    == :passes
}

test "a lift's own line isn't blamed for a bare heel" {
  review = review_of("drop L heel 4\nL heel off 4 lift\nL heel off 5", loosest)
  found = blame.marks_for(:bare(Spot { side: :left, zone: :heel }), review.ticket, review.pair)
  expect found.map(mark => mark.span) == [review.ticket.jobs()[1].work_span]
}

test "a dropped lift doesn't excuse the tread that comes off with it" {
  text = each(
    "drop B full 10\nB full off 10 lift + 5 rubber",
    "drop L heel 6\nL heel off 6 lift\nL heel off 1 rubber",
  )
  expect review_of(text, loosest).verdict == :faulty
  expect review_of(text, each(Tolerances {}, loosest)).faults.any(fault => fault is :bare(_))
}

test "cork alone doesn't replace a tread at any tolerances, and is marked along with the tread" {
  expected = each(
    "B heel [off 5 rubber on 5 cork]",
    "B heel [off 5 on 5 cork]",
    "B heel [off 5]\nB heel [on 3 cork + 2 cork]",
    "keep L heel 5\nL heel [off 5 lift + 3 on 5 cork lift + 3 cork]",
  )

  text = unmarked(expected)
  expect review_of(text, each(Tolerances {}, loosest)).verdict == :faulty
  expect marked_up(text) == expected
}

test "cork may go on with another layer, or where no tread comes off, and EVA can be walked on" {
  text = each(
    "B full off 6 on 6 eva",
    "B heel off 5 on 3 cork\nB heel on 2 leather",
    "B heel off 5 rubber on 3 cork + 2",
    "want L heel 5\nL heel on 5 cork",
    "keep L heel 5\nL heel off 5 cork on 5 cork",
  )
  expect review_of(text, Tolerances {}).verdict == :passes
}
