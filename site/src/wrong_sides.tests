import ./helpers { fixed, fixes_of, read }
import ./marks { Kind }
import ./review { review_of }
import ./shelf { Shelf, usual }
import ./stance { Tolerances }

test "a side is marked for the gap that its line leaves, or else for the most serious fault" {
  cases: List<(Text, Text, Kind)> = [
    ("L sole off 3", "L", :uneven),
    ("want L heel 6\nR heel on 5", "R", :build_up),
    ("want L heel 6\nL heel on 6\nB sole off 3\nL sole on 3", "L", :uneven),
    ("want L heel 6\nL heel on 6\nR sole off 3\nB sole on 3", "B", :uneven),
    ("want L heel 6\nB heel on 6", "B", :build_up),
  ]

  for (text, side, kind) in cases {
    sides = read(text).pieces(usual()).filter(it => it.text == side and it.kind is not none)
    expect sides.map(it => it.kind) == [some(kind)]
  }
}

test "a repair to both shoes isn't narrowed to one, though that would pass" {
  (request, work) = ("want L heel 6", "heel off 5 on 6 eva + 5")
  expect review_of("{request}\nL {work}", Tolerances {}).verdict == :passes
  expect fixed("{request}\nB {work}", stock: Shelf { sheets: [] }) == []
}

test "a wanted lift on the wrong side is moved, before the pair is built up round it" {
  (lead, typed, meant, work) = each(
    ("want L heel 6\nB heel off 5 on 5 rubber", "B", "L", "heel on 6 eva lift"),
    (
      "want L heel 6\nL heel off 5 on 5 rubber\nR heel off 5 on 5 rubber",
      "R",
      "L",
      "heel on 6 eva lift",
    ),
    ("want L full 6", "B", "L", "full on 6 eva"),
    ("want B heel 6", "L", "B", "heel on 6 eva"),
  )
  expect fixed("{lead}\n{typed} {work}").first() == "{lead}\n{meant} {work}"
  expect review_of("{lead}\n{meant} {work}", Tolerances {}).verdict == :passes
}

test "a wrong side comes before another exact fix, which is still offered" {
  expect fixed("want B heel 6\nL heel on 6 eva")
    == ["want B heel 6\nB heel on 6 eva", "want B heel 6\nR heel on 6 eva\nL heel on 6 eva"]

  // A new tread that's like the old one would otherwise come first.
  lead = "want B heel 2\nR heel off 5 on 2 eva +"
  expect fixed("{lead} 3 rubber\nL heel on 2 eva")
    == ["{lead} 3 rubber\nB heel on 2 eva", "{lead} 5 rubber\nL heel on 2 eva"]
}

test "a wrong side is marked but not changed, if that would break a rule for every fix" {
  text = each(
    "want B heel 7\nL heel on 7 eva",
    "want L heel 6\nL sole on 3 cork lift\nL heel on 6 eva\nkeep R sole 3\nR sole off 3 lift",
  )
  review = review_of(text, Tolerances {})
  expect review.marks(usual()).any(mark => mark.span == review.ticket.jobs()[0].side_span)
  expect fixes_of(text, Tolerances {}, usual()).all(fix => not fix.proposal.sheets.is_empty())
}
