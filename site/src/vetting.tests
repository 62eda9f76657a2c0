import ./drafts { Draft, Gauge, Plies, Ply, Stock, loosest, shelf_for, shelf_from, ticket_from }
import ./helpers { fixed, fixes_of, read }
import ./marks { Rewording }
import ./pair { measure }
import ./search { proposals_for }
import ./shelf { usual }
import ./shoe { Material, Place, Shoes, height }
import ./ticket { Ticket, read_ticket }

// Puts new words in place of some marked ones.
fn proposed(text: Str, marked: Str, words: Str, sheets: [Sheet]) -> Proposal {
  piece = read(text).pieces(usual()).first_where(it => it.kind is not none and it.text == marked)
    else panic("those words aren't marked")
  Proposal { rewordings: [Rewording { span: piece.span, words }], sheets }
}

// What such a proposal comes to, if it gets through.
fn vetted(text: Str, marked: Str, words: Str, sheets: [Sheet] = []) -> Text? {
  vet(proposed(text, marked, words, sheets), read(text), Tolerances {}, usual())?.text
}

fn rules_broken(text: Str, marked: Str, words: Str) -> List<Rule> {
  before = read(text)
  pieces = marks.reword(before.pieces(usual()), proposed(text, marked, words, []).rewordings)
  (after, shelf) = (review_of(pieces.join(""), Tolerances {}), usual())
  Rule.all.filter(rule => not Trial { before, after, sheets: [], shelf }.keeps(rule))
}

// A fix's text in two parts: the lines that were there before, and the lines that it adds.
fn old_and_new_lines(fix: Fix, text: Str, limits: Tolerances, stock: Shelf) -> (Ticket, Ticket) {
  var old_lines = "", new_lines = ""
  for at, piece in marks.cut(text, review_of(text, limits).marks(stock)) {
    (first, rest) = fix.pieces[at].cut('\n')
    old_lines.add(if piece.kind is none { fix.pieces[at][..] } else { first })
    if piece.kind is not none and rest is some(lines) { new_lines.add("{lines}\n") }
  }

  (read_ticket(old_lines), read_ticket(new_lines))
}

fn request_rows(text: Str) -> List<Str> {
  text.lines().filter(row => row.contains("keep") or row.contains("want") or row.contains("drop"))
}

// The sides of a ticket's lines that take something off.
fn stripped_sides(text: Str) -> List<Shoes> {
  read_ticket(text).jobs().filter(job => not job.removed.is_empty()).map(job => job.place.shoes)
}

fn six_of(material: Material) -> Sheet { Sheet { material, thickness: 60 } }

// Several rules at once.

test "a fix uses sheets from the shelf, keeps the requests, and only takes off a dropped lift" (
  drafts: List<Draft>,
  limits: Tolerances,
  drawn: Stock,
) {
  stock = each(usual(), shelf_from(drawn))
  text = ticket_from(drafts.first_items(5))
  before = read_ticket(text)
  for fix in fixes_of(text, limits, stock) {
    after = read_ticket(fix.text)
    expect after.requests().map(it => (it.wish, it.place, it.layer))
      == before.requests().map(it => (it.wish, it.place, it.layer))

    (old_lines, new_lines) = old_and_new_lines(fix, text, limits, stock)
    expect old_lines.jobs().map(job => job.removed) == before.jobs().map(job => job.removed)
    for spot in spots {
      tally = measure(before).at(spot.side, spot.zone)
      removed = new_lines.jobs().filter(job => job.place.covers(spot)).flat_map(job => job.removed)
      expect removed.all(layer => layer.is_typed_lift)
      expect removed.is_empty() or height(removed) == tally.dropped - tally.lift_removed
    }

    typed = before.jobs().flat_map(job => job.added)
    for layer in after.jobs().flat_map(job => job.added).filter(it => not typed.has(it)) {
      sheet = Sheet {
        material: layer.material else panic("a fix names its material"),
        thickness: layer.thickness,
      }

      expect fix.proposal.sheets.has(sheet) and stock.sheets.has(sheet)
    }
  }
}

// `vet` drops a bad proposal without a word, so a slip in the search would only cost a fix.
test "no proposal has to be dropped for its sheets or for touching a request" (
  drafts: List<Draft>,
  limits: Tolerances,
  drawn: Stock,
) {
  stock = each(usual(), shelf_from(drawn))
  text = ticket_from(drafts.first_items(5))
  before = read(text, limits: limits)
  if before.review.verdict != :faulty { return }

  for proposal in proposals_for(text, before.review, stock) {
    reworded = marks.reword(before.spelled_pieces(stock), proposal.rewordings).join("")
    expect request_rows(reworded) == request_rows(text)
    after = review_of(reworded, limits)
    trial = Trial { before, after, sheets: proposal.sheets, shelf: stock }
    expect trial.keeps(:is_from_shelf)
  }
}

// What the customer asked for.

test "a proposal that passes by changing a request is turned down" {
  work = "B heel off 6 on 6 rubber"
  text = "drop L heel 4\n{work}"
  honest = "drop L heel 4\nL heel off 4 lift"
  expect vetted(text, "drop L heel 4", honest) == "{honest}\n{work}"

  words = each(
    "",
    "drop L heel 2\nL heel off 2 lift",
    "drop R heel 4\nR heel off 4 cork",
    "{honest}\nkeep B full 3",
  )
  expect review_of("{words}\n{work}", Tolerances {}).verdict == :passes
  expect vetted(text, "drop L heel 4", words) is none
}

test "a loose tolerance doesn't let a fix eat into a difference that was exact" {
  stock = Shelf { sheets: [Sheet { material: :rubber, thickness: 50 }] }
  text = "want L heel 6\nL heel off 5 on 16\nR heel off 5 on 10"

  // Heels of 5 + 5 and 5 would pass too, but would differ by only 5 mm.
  expect fixed(text, limits: Tolerances { build_up: 100 }, stock: stock)
    == ["{text}\nB sole on 5 rubber"]
}

// What comes off.

test "each of the four rules on what comes off stops a proposal that no other rule does" {
  cases: List<(Rule, Text, Text, Text)> = [
    (:takes_off_what_was_typed, "keep L full 10\nL full off 10 eva on 10 eva + 6", "L", "B"),
    (:strips_nothing_twice, "L full off 4 on 6\nR heel off 4 on 4", "L", "B"),
    (:invents_no_lift, "L heel off 4 lift on 6", "L", "B"),
    (
      :repeats_no_removal,
      "drop L heel 4\nL heel off 4 cork + 5 on 9",
      "drop L heel 4",
      "drop L heel 4\nL heel off 4 lift",
    ),
  ]

  for (rule, text, marked, words) in cases {
    expect rules_broken(text, marked, words) == [rule]
    expect vetted(text, marked, words) is none
  }
}

// A ticket that lists a build-up takes off what was typed.

test "a kept build-up isn't taken off the other shoe too, to even out a thick sheet" {
  lead = "keep L full 3{each(" cork", "")}\nB full off 8 on 8 crepe\nL full off 3 cork on"
  expect review_of("{lead} 5 cork", Tolerances {}).verdict == :faulty
  offered = fixed("{lead} 5 cork")
  expect offered.first() == "{lead} 3 cork"
  expect review_of("{lead} 3 cork", Tolerances {}).verdict == :passes
  expect offered.filter(text => stripped_sides(text) != [:both, :left]) == []
}

test "a kept build-up isn't taken off the other shoe too, to even out an extra layer" {
  offered = fixed("keep L full 10{each(" eva", "")}\nL full off 10 eva on 10 eva + 6 rubber")
  expect not offered.is_empty()
  expect offered.filter(text => stripped_sides(text) != [:left]) == []
}

// One shoe gets too much, so that doing the same to the other would often pass.
test "on a ticket that lists a build-up, a line that takes anything off keeps its side" (
  place: Place,
  build_up: Ply,
  worn: Plies,
  extra: Ply,
  others: List<Draft>,
) {
  request = Draft.ask(place, each(:keep, :drop), build_up)
  work = Draft.swap(place, worn, worn.first_items(3).list() + [extra], false)
  text = ticket_from([request, work] + others.first_items(each(0, 2)).list())
  stock = shelf_for(text)
  for fix in fixes_of(text, loosest, stock) {
    (old_lines, _) = old_and_new_lines(fix, text, loosest, stock)
    for at, job in read_ticket(text).jobs() {
      expect job.removed.is_empty() or old_lines.jobs()[at].place == job.place
    }
  }
}

// Nothing is stripped twice.

test "a change of side doesn't take off a tread that another line already takes off" {
  rest = "R heel off 4 on 4 rubber\nR sole off 4 on 4 rubber"
  offered = fixed("L full off 4 on 6 rubber\n{rest}")
  expect offered.first() == "L full off 4 on 4 rubber\n{rest}"
  expect offered.filter(text => stripped_sides(text) != [:left, :right, :right]) == []
  expect fixed("L full off 3 on 6 rubber + 6 rubber\nR sole off 3 on 3 rubber")
      .filter(text => stripped_sides(text) != [:left, :right])
    == []
}

test "a change of side may still take a tread off a spot that loses nothing else" {
  rest = each("", "\nR sole off 4 on 4 rubber")
  expect fixed("L heel off 4 on 6 rubber{rest}").has("B heel off 4 on 6 rubber{rest}")
}

// The first line puts on too much, so that doing the same to the other shoe would often pass.
test "a change of side takes nothing off a spot that another line takes something off" (
  place: Place,
  worn: Plies,
  extra: Ply,
  renewals: List<(Place, Plies)>,
) {
  work = Draft.swap(place, worn, worn.first_items(3).list() + [extra], false)
  others = renewals.first_items(each(1, 2)).map(it => Draft.swap(it.0, it.1, it.1, false))
  text = ticket_from([work] + others)
  (stock, typed) = (shelf_for(text), read_ticket(text).jobs())
  for fix in fixes_of(text, loosest, stock) {
    (old_lines, _) = old_and_new_lines(fix, text, loosest, stock)
    for at, job in old_lines.jobs() {
      reached = spots.filter(spot => job.place.covers(spot) and not typed[at].place.covers(spot))
      expect not reached.any(spot => typed.any(other => other.place.covers(spot)))
    }
  }
}

test "a change of side takes neither a tread nor a lift off where cork comes off" {
  lead = "B full off 2 cork on 2 eva"
  expect review_of("{lead}\nB heel off 4 on 6 rubber", Tolerances {}).verdict == :passes
  expect vetted("{lead}\nL heel off 4 on 6 rubber", "L", "B") is none

  work = "heel off {each("4 lift", "4 cork")} on 6 rubber"
  asked = "{lead}\nkeep B heel 4\nwant L heel 2"
  expect review_of("{asked}\nL {work}", Tolerances {}).verdict == :passes
  expect vetted("{asked}\nR {work}", "R", "L") is none
}

// No lift is invented.

test "a fix doesn't take a lift off the other shoe" {
  offered = fixed("R full off 10 eva lift on 4 crepe + 8 cork")
  expect not offered.is_empty()
  expect offered.filter(text => not text.starts_with("R full off 10 eva lift")) == []
}

// A lift isn't taken off again by another name.

test "a lift isn't taken off where cork or EVA already comes off" {
  lead = "drop L heel 4\nL heel off {each("4 cork + 5", "3 eva + 6")} on"
  offered = fixed("{lead} 9 rubber")
  expect offered.first() == "{lead} 5 rubber"
  expect offered.all(text => text.count("off") == 1)
}

test "a lift that comes off by another name isn't taken off again to make up for a thick heel" {
  expect fixed("drop L heel 4\nL heel off 4 cork\nB heel off 5 on 9 rubber")
    == ["drop L heel 4\nL heel off 4 cork\nB heel off 5 on 5 rubber"]
}

test "a lift is still taken off a spot that loses no cork or EVA" {
  (request, removal, work) = each(
    ("drop L heel 4", "L heel off 4 lift", "L heel off 4 rubber on 4 rubber"),
    ("drop L heel 4", "L heel off 3 lift", "L heel off 1 cork lift"),
    ("drop L full 4", "L sole off 4 lift", "L heel off 4 cork + 5 on 5 rubber"),
  )
  expect fixed("{request}\n{work}").first() == "{request}\n{removal}\n{work}"
}

test "one fix takes the lift off one heel, and thins the other where cork comes off" {
  expect fixed("drop B heel 4\nL heel off 4 cork + 5 on 9 rubber").first()
    == "drop B heel 4\nR heel off 4 lift\nL heel off 4 cork + 5 on 5 rubber"
}

// Cork doesn't spread.

test "a fix doesn't make cork all that goes on a spot with no build-up" {
  expect not fixed("L heel on 1.5 cork").has("B heel on 1.5 cork")
  expect fixed("B heel off 5 cork").first() == "B heel off 5 cork on 5 rubber"

  var stock = Shelf { sheets: [] }
  stock.restock(:cork, [40])
  expect fixed("B heel off 5 on 9", stock: stock) == []
  stock.restock(:eva, [20])
  expect fixed("B heel off 5 on 9", stock: stock) == ["B heel off 5 on 9\nB sole on 2 eva + 2 eva"]
}

test "cork alone is still offered as a build-up, or in place of cork that was typed" {
  expect fixed("want L heel 5 cork").first() == "want L heel 5 cork\nL heel on 5 cork"
  expect fixed("keep L heel 5\nL heel off 5 cork").first()
    == "keep L heel 5\nL heel off 5 cork on 5 cork"
  expect fixed("B heel off 5 cork on 9 cork").first() == "B heel off 5 cork on 5 cork"
}

// A bare spot is given a tread.

test "a bare heel isn't given only cork to walk on" {
  lead = "keep L heel 6 cork\nL heel off 6 lift"
  offered = fixed("{lead}\nB heel off 5 rubber")
  expect not offered.has("{lead} on 6 rubber + 5 rubber\nB heel off 5 rubber\nR heel on 5 cork")
  expect offered.has("{lead} on 3 cork + 3 cork\nB heel off 5 rubber on 5 rubber")
  expect fixed("B full off 6 eva").first() == "B full off 6 eva on 6 eva"
}

test "where a tread comes off and leaves a spot bare, every fix gives it a tread" (
  others: List<Draft>,
  place: Place,
  gauge: Gauge,
  limits: Tolerances,
) {
  tread = each(Ply.plain(gauge), Ply.named(gauge, :leather))
  text = ticket_from(others.first_items(2).list() + [Draft.peel(place, [tread])])
  faults = review_of(text, limits).faults
  for fix in fixes_of(text, limits, usual()) {
    for spot in spots.filter(it => place.covers(it) and faults.has(:bare(it))) {
      jobs = read_ticket(fix.text).jobs().filter(job => job.place.covers(spot))

      // A fix that changes the line's side leaves the old tread where it is.
      if not jobs.any(job => job.removed.has(tread.layer())) { continue }
      expect jobs.flat_map(job => job.added).any(it => it.material is not some(:cork | :eva))
    }
  }
}

// Sheets come from the shelf.

test "nothing is offered that the shelf can't supply" {
  stock = Shelf { sheets: [Sheet { material: :rubber, thickness: 100 }] }
  expect fixed("L heel off 6 on 4 rubber\nR heel off 6 on 6", stock: stock).is_empty()
}

test "a proposal is turned down unless it names just the sheets it uses, and they're in stock" {
  lead = "L heel off 6 on 6\nR heel"
  (marked, text) = ("off 6 on 2.9 eva", "{lead} off 6 on 2.9 eva")
  (rubber, crepe, leather) = (six_of(:rubber), six_of(:crepe), six_of(:leather))
  expect vetted(text, marked, "off 6 on 6 rubber", sheets: [rubber]) == "{lead} off 6 on 6 rubber"

  cases: List<(Text, List<Sheet>)> = [
    ("6 leather", [leather]),
    ("6 leather", [rubber]),
    ("6 rubber", []),
    ("6 rubber", [rubber, crepe]),
    ("6", []),
    ("2.9 eva + 2.9 eva", []),
  ]

  for (layers, sheets) in cases {
    expect review_of("{lead} off 6 on {layers}", Tolerances {}).verdict == :passes
    expect vetted(text, marked, "off 6 on {layers}", sheets: sheets) is none
  }
}

test "work is only copied to the other shoe if its sheets are on the shelf" {
  expect not fixed("L full on 7.3 eva").has("B full on 7.3 eva")
  expect fixed("L full on 6 eva", stock: Shelf { sheets: [] }) == []
  expect fixed("L full on 6").has("B full on 6")

  // This asks for no more of the sheet than the counter did.
  expect fixed("want L heel 7\nR heel on 7 eva").first() == "want L heel 7\nL heel on 7 eva"
}
