// A layer that comes off counts as a lift if a "keep" or "drop" line names it.
import ./drafts { Draft, Namesake, ticket_from, with_lifts_typed }
import ./helpers { fixed, fixes_of, marked_up, unmarked }
import ./marks { Kind }
import ./review { Review, review_of }
import ./shelf { usual }
import ./shoe { spots }
import ./stance { Tolerances }

test "a build-up that comes off both shoes by its thickness and material is queried" {
  expected = each(
    "keep L heel 3 cork\nB heel [off 3 cork + 5 on 5 rubber]",
    "keep L heel 6 cork\nB heel [off 6 cork + 5 on 5 rubber]",
    "keep L heel 6 cork\nL heel off 5 on 5\nR heel [off 6 cork on 6 eva]",
    "keep L heel 4 leather\nL full [off 4 leather on 4 leather]",
  )

  text = unmarked(expected)
  expect review_of(text, Tolerances {}).verdict.label == "Ask the counter"
  expect marked_up(text) == expected
}

test "a build-up may come off by name if it's put back or dropped, and other layers aren't it" {
  text = each(
    "keep L heel 3 cork\nL heel off 3 cork + 5 on 3 cork + 5 rubber\nR heel off 5 on 5 rubber",
    "drop L heel 4 leather\nL heel off 4 leather",
    "keep L full 10 eva\nB full off 6 eva on 6 eva",
    "keep L heel 4 leather\nB sole off 4 leather on 4 leather",
    "keep L heel 4 leather\nB heel off 4 rubber on 4 rubber",
    "keep L heel 4\nB heel off 4 on 4 rubber",
    "keep L heel 4 eva\nwant B heel 4 cork\nB heel off 4 cork on 8 eva",
  )
  expect review_of(text, Tolerances {}).verdict == :passes
}

test "a build-up isn't known by name unless both lines give its thickness and material" {
  text = each(
    "keep L heel 3 cork\nB heel off 3 + 5 on 5 rubber",
    "keep L heel 3\nB heel off 3 cork + 5 on 5 rubber",
    "keep L heel 3 cork\nB heel off 1.5 cork + 1.5 cork + 5 on 5 rubber",
  )
  expect review_of(text, Tolerances {}).verdict == :passes
}

test "a build-up that comes off by name is judged as a lift is, but for bare spots" (
  namesake: Namesake,
  others: List<Draft>,
  drawn: Tolerances,
) {
  drafts = namesake.drafts() + others.first_items(each(0, 2)).list()
  (text, twin) = (ticket_from(drafts), ticket_from(with_lifts_typed(drafts)))
  limits = each(Tolerances {}, drawn)
  (named, called) = (review_of(text, limits), review_of(twin, limits))
  expect named.verdict != :passes or called.verdict == :passes
  expect named.faults.filter(it => it is not :bare(_))
    == called.faults.filter(it => it is not :bare(_))
  if named.faults.any(it => it is :bare(_)) { return }

  expect named.verdict == called.verdict
  expect marked_words(text, named) == marked_words(twin, called)

  // Cork may be all that replaces a lift, but not a layer that's typed as a tread.
  offered = fixes_of(twin, limits, usual())
  treads = spots.filter(it => named.pair.at(it.side, it.zone).typed_tread_removed > 0)
  if offered.any(fix => treads.any(it => fix.pair.at(it.side, it.zone).gets_only_cork())) { return }
  expect fixed(text, limits: limits).map(it => it.replace(" lift", ""))
    == offered.map(fix => fix.text.replace(" lift", ""))
}

fn marked_words(text: Str, review: Review) -> List<(Text, Kind?)> {
  marks.cut(text, review.marks(usual())).map(piece => (piece.text.replace(" lift", ""), piece.kind))
}

test "a dropped lift that comes off by name isn't taken off again" {
  text = "drop L heel 4 leather\nB heel off 5 on 5 rubber\nL heel off 4 leather on 4 leather"
  expect review_of(text, Tolerances {}).verdict == :faulty
  expect fixed(text).filter(it => it.count("off") != 2) == []

  lead = "drop L heel 4 leather\nL heel off 4 leather + 5 rubber on"
  expect fixed("{lead} 4 leather + 5 rubber").first() == "{lead} 5 rubber"
  expect review_of("{lead} 5 rubber", Tolerances {}).verdict == :passes
}

test "a fix doesn't put only cork in place of a listed layer that may be the tread" {
  expect fixed("keep L full 3 rubber\nL full off 3 rubber on 3 cork + 3 lift")
      .filter(text => text.ends_with("on 3 cork"))
    == []
}
