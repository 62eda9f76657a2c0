import ./drafts { loosest }
import ./helpers { fixed }
import ./review { review_of }
import ./shelf { usual }

// Tickets that get no fix.

test "nothing is offered for a ticket that passes with no missing layer, or that can't be read" {
  expect fixed(each("B heel off 5 on 6", "L heel off 6 on 4\nwnt R heel 2")).is_empty()
}

test "nothing is offered when a lift comes off a shoe that has none" {
  work = each("B heel off 6 lift + 5 on 5 rubber", "R heel off 6 lift + 5 on 6 eva + 5 rubber")
  expect fixed("keep L heel 6 cork\n{work}") == []
}

// An unasked lift holds back every fix.

test "a lift isn't evened out just because its request was left off" {
  expect fixed(each("L full on 6 eva lift", "keep L full 4\nL full off 4 lift on 6 eva lift"))
    .is_empty()
}

test "a new lift isn't evened out when thinner soles go on, or when another build-up is wanted" {
  text = each(
    "B full off 10 on 4 rubber\nL full on 6 eva lift",
    "L heel off 8 on 3 cork lift + 5 rubber\nR heel off 8 on 5 rubber",
    "want L heel 6\nL heel on 6 eva lift\nL sole on 3 cork lift",
  )
  expect review_of(text, Tolerances {}).verdict == :faulty
  expect fixed(text) == []
}

test "a lift that grows, or that no keep covers, still holds back every fix" {
  text = each(
    "keep L heel 6\nL heel off 6 lift + 5 on 10 eva lift + 5 rubber",
    "L heel off 6 lift + 5 on 6 eva lift + 8 rubber",
    "keep R heel 6\ndrop L heel 6\nL heel off 6 lift + 5 on 6 eva lift + 5 rubber",
  )
  expect review_of(text, Tolerances {}).verdict == :faulty
  expect fixed(text) == []
}

test "a lift that's only put back, or that's on the wrong shoe, doesn't hold back a fix" {
  sound = "keep L heel 6\nL heel off 6 lift + 5 on 6 eva lift + 5"
  expect fixed("{sound}\nR heel off 5 on 3 rubber").first()
    == "{sound}\nR heel off 5 on 2 eva + 3 rubber"
  expect fixed("want L heel 6\nR heel on 6 eva lift").first()
    == "want L heel 6\nL heel on 6 eva lift"
}

test "a kept lift that's only put back doesn't stop a thick tread being mended" {
  (lead, rest) =
    ("keep L heel 6\nL heel off 6 lift + 5 on 6 eva lift +", "R heel off 5 on 5 rubber")
  expect fixed("{lead} {each(6, 9, 11)} rubber\n{rest}").first() == "{lead} 5 rubber\n{rest}"
  expect review_of("{lead} 5 rubber\n{rest}", Tolerances {}).verdict == :passes
}

// A wrong sheet.

test "a thin heel gets a thicker sheet, or a slip under it" {
  expect fixed("L heel off 6 on 6\nRt heel:  OFF 6mm, on 4 rubber, \nnote é") == [
    "L heel off 6 on 6\nRt heel:  OFF 6mm, on 6 rubber, \nnote é",
    "L heel off 6 on 6\nRt heel:  OFF 6mm, on 2 eva + 4 rubber, \nnote é",
  ]
}

test "one wrong sheet is mended by itself, though sound lines are marked too" {
  sound = "want L heel 6\nwant B full 4\nL heel on 6 eva\nB full on 4 eva"
  var small = Shelf { sheets: [] }
  small.restock(:eva, [40, 60])
  small.restock(:crepe, [30, 60])
  expect fixed("{sound}\nB heel off 3 on 6 crepe", stock: each(small, usual())).first()
    == "{sound}\nB heel off 3 on 3 crepe"
}

test "the wrong sheet in a stack is changed, and the build-up is left as it was asked for" {
  (lead, typed, mended, rest) = each(
    (
      "keep L heel 6\nL heel off 6 lift + 3 on 6 eva +",
      "6 rubber",
      "3 rubber",
      "R heel off 3 on 3 rubber",
    ),
    ("want L heel 6\nL heel off 5 on 6 eva +", "6 rubber", "5 rubber", "R heel off 5 on 5 rubber"),
    ("want L heel 6\nL heel off 4 on 6 eva +", "6 rubber", "4 rubber", ""),
    ("want L heel 6\nL heel off 5 on 6 eva +", "3 rubber", "5 rubber", ""),
    ("R sole off 2 eva + 8 crepe on 2 eva +", "5 crepe", "8 crepe", ""),
    ("keep L heel 2\nL heel off 2 lift + 4 on 2 eva lift +", "6 crepe", "4 rubber", ""),
    ("want L heel 2\nL heel off 5 on 2 eva +", "8 crepe", "5 rubber", ""),
  )
  expect fixed("{lead} {typed}\n{rest}").first() == "{lead} {mended}\n{rest}"
  expect review_of("{lead} {mended}\n{rest}", Tolerances {}).verdict == :passes
}

test "a stack is mended along with a slip on another line" {
  lead = "want L heel 6\nL heel off 3 on 6 eva +"
  expect fixed("{lead} 6 rubber\nR heel off 3 on 6 rubber").first()
    == "{lead} 3 rubber\nR heel off 3 on 3 rubber"
}

// A build-up that's stripped or missed.

test "a stripped build-up goes back on, in its own material first" {
  expect fixed("keep L heel 6 cork\nL heel off 6 lift + 5 on 5 rubber") == [
    "keep L heel 6 cork\nL heel off 6 lift + 5 on 3 cork + 3 cork + 5 rubber",
    "keep L heel 6 cork\nL heel off 6 lift + 5 on 6 eva + 5 rubber",
  ]
}

test "a lift with no keep line is still replaced" {
  expect fixed("L heel off 6 lift + 5 on 5 rubber\nR heel off 5 on 5 rubber").first()
    == "L heel off 6 lift + 5 on 6 eva + 5 rubber\nR heel off 5 on 5 rubber"
}

test "a lift that's resized is still called a lift" {
  expect fixed("want L heel 8\nL heel on 12 eva lift").first()
    == "want L heel 8\nL heel on 4 eva lift + 4 eva lift"
}

test "a fix doesn't cut the other shoe down to make up for a lost build-up" {
  expect fixed("keep L full 2\nL full off 2", stock: Shelf { sheets: [] }).is_empty()
}

// A dropped lift that stays on.

test "a dropped lift that stays on gets a line to take it off" {
  text = "drop L heel 4\nB heel off 6 on 6 rubber"
  expect fixed(text, limits: each(Tolerances {}, loosest))
    == ["drop L heel 4\nL heel off 4 lift\nB heel off 6 on 6 rubber"]
}

test "the new line takes off just what's left of the lift, and comes before any way round it" {
  (request, work, expected) = each(
    ("drop B full 4", "B heel off 6 on 6", "B full off 4 lift\nB heel off 6 on 6"),
    ("drop L full 4", "L heel off 4 lift", "L sole off 4 lift\nL heel off 4 lift"),
    ("drop L heel 4", "L heel off 1 lift", "L heel off 3 lift\nL heel off 1 lift"),
    ("drop L heel 4", "keep L heel 2", "L heel off 4 lift\nkeep L heel 2"),
    ("drop L heel 4", "drop R heel 6", "L heel off 4 lift\ndrop R heel 6\nR heel off 6 lift"),
    (
      "drop L heel 4",
      "L heel off 6 on 5\nR heel off 6 on 5",
      "L heel off 4 lift\nL heel off 6 on 6 rubber\nR heel off 6 on 6 rubber",
    ),
  )
  expect fixed("{request}\n{work}").first() == "{request}\n{expected}"
}

// A bare spot.

test "a bare heel or ball is offered a sheet" {
  limits = each(Tolerances {}, loosest)
  expect fixed("B full off 6", limits: limits).first() == "B full off 6 on 6 rubber"
  expect fixed("B heel off 5\nB sole off 4", limits: limits).first()
    == "B heel off 5 on 5 rubber\nB sole off 4 on 4 rubber"
}

test "a spot that gets only cork is offered a tread like the old one, and keeps its build-up" {
  (lead, typed, mended) = each(
    ("B heel off 5 rubber on", "5 cork", "5 rubber"),
    ("B heel off 5 leather on", "3 cork", "5 leather"),
    ("B heel off 5 on", "5 cork + 5 cork", "5 rubber"),
    ("B heel off 5\nB heel on", "5 cork", "5 rubber"),
    ("want L heel 5\nL heel off 4 on", "5 cork + 5 cork", "5 cork + 4 rubber"),
    ("keep L heel 6\nL heel off 6 lift + 5 on", "6 cork lift", "6 cork lift + 5 rubber"),
  )
  expect fixed("{lead} {typed}").first() == "{lead} {mended}"
}
