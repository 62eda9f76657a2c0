// Puts a review into words, for the margin.
import ./blame { kind_of }
import ./glossary { refusal_of_phrase }
import ./marks { Kind, Piece }
import ./missing { missing_layers }
import ./mm
import ./pair { Pair }
import ./reading { Reading }
import ./review { Review, Verdict }
import ./shelf { Shelf }
import ./shoe { Side, Spot, Zone, spots }
import ./shorthand { Doubt }
import ./side_words { may_be_uneven_by_wish, side_remarks }
import ./stance { Fault }
import ./ticket { Ticket }

// `teachable` is a word that couldn't be read, and that could be a phrase.
pub data Note { kind: Kind, text: Text, teachable: Text? = none }

pub fn notes_on(reading: Reading, shelf: Shelf) -> List<Note> {
  (text, review) = (reading.spelling.typed, reading.review)
  var notes = reading.doubts().map(doubt => note_on(doubt, text))
  for (removed, listed), alike in review.queried_spots().group_by(it => lifts_at(it, review.pair)) {
    notes.push(Note { kind: :unread, text: query_lift(removed, listed, alike) })
  }

  may_be_wished = may_be_uneven_by_wish(reading)
  for fault in review.faults {
    // A fault that's the same at heel and ball, or on both shoes, has one sentence for the two.
    note = Note { kind: kind_of(fault), text: describe(fault, review, may_be_wished) }
    if not notes.has(note) { notes.push(note) }
  }

  if may_be_wished {
    notes.push(Note { kind: :uneven, text: query_remarks(reading) })
  }

  for sheet in Set.of(missing_layers(review, shelf).map(it => it.sheet)) {
    name = "{mm.plain(sheet.thickness)} mm {sheet.material.name}"
    notes.push(Note { kind: :missing, text: "{name} isn't on the shelf." })
  }

  notes
}

fn note_on(doubt: Doubt, text: Str) -> Note {
  var note = Note { kind: :unread, text: query(doubt, text) }
  word = text[doubt.span.start..doubt.span.end]
  if doubt.reason == :unknown_word and (refusal_of_phrase(word) is none) { note.teachable = word }
  note
}

fn query(doubt: Doubt, text: Str) -> Text {
  words = "“{text[doubt.span.start..doubt.span.end]}”"
  match doubt.reason {
    :no_side => "{words} has no side. Is it L, R or B?"
    :no_part => "{words} has no part. Is it heel, sole or full?"
    :no_work => "{words} doesn't say what comes off or goes on."
    :no_thickness => "{words} needs a thickness next, as in “off 6 lift” or “on 4 rubber”."
    :unknown_word => "Can't read {words}."
    :misplaced_word =>
      "{words} is out of place. Write one side and one part to a line, with + between layers."
    :buried_work => "{words} looks like shorthand. Give it a line of its own, or reword it."
    :hidden_line => "{words} comes after an odd line break. Give it a line of its own."
    :buried_heading => "{words} has no space before it. A new ticket needs its own line. If it isn't one, add a space."
    :shared_line => "{words} has no height, so it needs its own line."
  }
}

// How much lift comes off a spot, and how much the ticket lists there.
fn lifts_at(spot: Spot, pair: Pair) -> (Int, Int) {
  tally = pair.at(spot.side, spot.zone)
  (tally.lift_removed, tally.had)
}

fn query_lift(removed: Int, listed: Int, queried: [Spot]) -> Text {
  removal = "{mm.plain(removed)} mm of lift comes off the {list_of(queried)}"
  if listed == 0 { return "{removal}, where no “keep” or “drop” line has one." }
  "{removal}, where “keep” and “drop” lines list only {mm.plain(listed)} mm."
}

fn query_remarks(reading: Reading) -> Text {
  remarks = side_remarks(reading).map(remark => "“{remark}”").join(" and ")
  "A side is named in {remarks}. If the customer asked for a difference, add a “want” line."
}

fn describe(fault: Fault, review: Review, may_be_wished: Bool) -> Text {
  pair = review.pair
  match fault {
    :stripped(spot) => {
      short = mm.plain(pair.at(spot.side, spot.zone).drift())
      "Strips the build-up, and leaves the {spot_name(spot, pair)} {short} mm short."
    }
    :left_on(_) => {
      names = list_of(spots.filter(spot => review.faults.has(:left_on(spot))))
      "The build-up stays on the {names}, though the customer wants it gone."
    }
    :height_missed(spot) => {
      drift = pair.at(spot.side, spot.zone).drift()
      way = if drift > 0 { "higher" } else { "lower" }
      "The {spot_name(spot, pair)} ends up {mm.plain(drift)} mm {way} than asked."
    }
    :bare(spot) => {
      has_cork = pair.at(spot.side, spot.zone).gets_only_cork()
      alike = spots.filter(it => pair.at(it.side, it.zone).gets_only_cork() == has_cork)
      names = list_of(alike.filter(it => review.faults.has(:bare(it))))
      cause = if has_cork { "since only cork goes on" } else { "with nothing to walk on" }
      "The {names} would be left bare, {cause}."
    }
    :gap_missed(zone) => {
      (asked, gap) = (taller(pair.asked_gap(zone)), taller(pair.gap(zone)))
      "Asked for {asked} {zone_name(zone, pair)}, but gets {gap}."
    }
    :uneven(zone) => {
      unasked = if may_be_wished { "" } else { ", which nobody asked for" }
      "Leaves {taller(pair.gap(zone))} {zone_name(zone, pair)}{unasked}."
    }
    :tipped(side) => {
      shoes = if pair.tip(:left) == pair.tip(:right) {
        "both shoes"
      } else {
        "the {side.name} shoe"
      }

      way = if pair.tip(side) > 0 { "forward" } else { "back" }
      "Tips {shoes} {way} by {mm.plain(pair.tip(side))} mm."
    }
  }
}

// How the margin ends.
pub type Advice =
  | nothing_to_do
  | no_fix(Text)
  | fixes_or(Text)  // The list of fixes, which says this if it's empty.

// `pieces` are the reading's own, cut at its marks.
pub fn advice_on(reading: Reading, pieces: [Piece]) -> Advice {
  review = reading.review
  match review.verdict {
    :no_work => :no_fix("Add a line of work, such as “B heel off 5 on 5 rubber”.")
    :unread => :no_fix("The sums leave out each marked line, so this pair hasn't been checked.")
    :queried => :no_fix(
      "Ask what lifts the pair has. Then correct the marked words, or the “keep” and “drop” lines."
    )
    :passes if pieces.all(piece => piece.kind is none) => :nothing_to_do
    :faulty if may_be_uneven_by_wish(reading) =>
      :no_fix("No fix is offered, since it could even out what the customer wants.")
    :faulty | :passes if review.has_unasked_lift() => advice_on_unasked_lift(review.verdict)
    :faulty =>
      :fixes_or("No fix was found with the sheets on your shelf. Correct the marked words by hand.")
    :passes => :fixes_or("No fix can be offered from your shelf. Choose the sheets by hand.")
  }
}

// On a ticket that passes, all that the lift holds back is the fix for its missing layers.
fn advice_on_unasked_lift(verdict: Verdict) -> Advice {
  if verdict == :passes {
    :fixes_or(
      "No fix is offered, since a lift goes on with no “want” line. Choose the sheets by hand."
    )
  } else {
    :no_fix(
      "The customer may have asked for this lift, so no fix is offered. If so, add a “want” line."
    )
  }
}

// How a pair that passes will stand.
pub fn outcome(pair: Pair) -> Text {
  zones: List<Zone> = if differs_evenly(pair) { [:heel] } else { [:heel, :ball] }
  parts = zones.map(zone => {
    (gap, asked) = (pair.gap(zone), pair.asked_gap(zone))
    stance = if gap == 0 { "level" } else { "with {taller(gap)}" }
    reason = if gap != asked {
      " (within tolerance)"
    } else if asked != 0 {
      " (as asked)"
    } else {
      ""
    }

    "{stance} {zone_name(zone, pair)}{reason}"
  })

  "Will stand {parts.join(", and ")}.{shared_drift(pair)}"
}

// A pair that rises or sinks as a whole still stands true, but the cobbler should know about it.
fn shared_drift(pair: Pair) -> Text {
  drifts = spots.map(spot => pair.at(spot.side, spot.zone).drift()).sorted()
  (lowest, highest) = (drifts[0], drifts[drifts.size - 1])
  if lowest > 0 {
    return " The whole pair also rises by {mm.plain(lowest)} mm."
  }

  if highest < 0 {
    return " The whole pair also sinks by {mm.plain(highest)} mm."
  }

  ""
}

// The layers at a spot as the terms of a sum, such as "−6 −5 +5".
pub fn terms_at(spot: Spot, ticket: Ticket) -> Text {
  jobs = ticket.jobs().filter(job => job.place.covers(spot))
  terms = jobs.flat_map(job => {
    job.removed.map(layer => mm.signed(-layer.thickness))
      + job.added.map(layer => mm.signed(layer.thickness))
  })

  terms.join(" ")
}

fn taller(gap: Int) -> Text {
  if gap == 0 { return "a level pair" }
  "the {if gap > 0 { "left" } else { "right" }} {mm.plain(gap)} mm taller"
}

// Words to follow "the", such as "left heel and ball" or "heel of each shoe".
fn list_of(named: [Spot]) -> Text {
  (left, right) = (zones_on(:left, named), zones_on(:right, named))
  if left == right { return "{left} of each shoe" }
  if right.is_empty() { return "left {left}" }
  if left.is_empty() { return "right {right}" }
  "left {left} and the right {right}"
}

fn zones_on(side: Side, named: [Spot]) -> Text {
  named.filter(spot => spot.side == side).map(spot => spot.zone.name).join(" and ")
}

fn spot_name(spot: Spot, pair: Pair) -> Text {
  (heel, ball) = (pair.at(spot.side, :heel), pair.at(spot.side, :ball))
  is_whole_shoe = (heel.had, heel.asked, heel.change, heel.lift_removed)
    == (ball.had, ball.asked, ball.change, ball.lift_removed)
  "{spot.side.name} {if is_whole_shoe { "shoe" } else { spot.zone.name }}"
}

fn zone_name(zone: Zone, pair: Pair) -> Text {
  if differs_evenly(pair) { "at heel and ball" } else { "at the {zone.name}" }
}

fn differs_evenly(pair: Pair) -> Bool {
  pair.gap(:heel) == pair.gap(:ball) and pair.asked_gap(:heel) == pair.asked_gap(:ball)
}
