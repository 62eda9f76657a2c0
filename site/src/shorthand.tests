import ./drafts { Draft, Ply, line_from }

fn job_in(text: Str) -> Job {
  :job(job) = read_line(text, 0) else panic("the line isn't a job")
  job
}

// The reason for the doubt, and the words that it points at.
fn doubt_in(text: Str) -> (Reason, Text) {
  :doubtful(doubt) = read_line(text, 0) else panic("the line was read")
  (doubt.reason, text[doubt.span.start..doubt.span.end])
}

test "a job has its place, its layers and where its words are" {
  job = job_in("L heel off 6 cork lift + 5 on 1.5 rubber")
  expect job.place == Place { shoes: :left, part: :heel }
  expect job.removed
    == [Layer { thickness: 60, material: :cork, is_typed_lift: true }, Layer { thickness: 50 }]
  expect job.added == [Layer { thickness: 15, material: :rubber }]
  expect job.change() == -95
  expect job.side_span == Span { start: 0, end: 1 }
  expect job.work_span == Span { start: 7, end: 40 }
  expect job.added_span() == Span { start: 30, end: 40 }
}

test "each layer that goes on has its own words" {
  text = "L heel on7mm, cork lift+2 + 1.5 rub, off 5 + 3"
  expect job_in(text).added_spans.map(span => Text(text[span.start..span.end]))
    == ["7mm, cork lift", "2", "1.5 rub"]
  expect job_in("L heel off 5").added_span() is none
}

test "the counter staff's spellings all mean the same" {
  job = job_in(
    each(
      "R heel off 5 on 6 rubber",
      "  RIGHT HEEL: OFF 5, ON 6 RUBBER\r",
      "hl rt off5mm on6mm rub",
      "r\u{a0}heels on 6.0 rub; off 5",
    )
  )
  expect job.place == Place { shoes: :right, part: :heel }
  expect job.removed == [Layer { thickness: 50 }]
  expect job.added == [Layer { thickness: 60, material: :rubber }]
}

test "a request's span counts from the start of the ticket" {
  expect read_line("keep B full 8 eva", 100) == :request(Request {
    wish: :keep,
    place: Place { shoes: :both, part: :full },
    layer: Layer { thickness: 80, material: :eva },
    span: Span { start: 100, end: 117 },
  })
}

expect read_line(" \t", 0) == :blank
expect read_line("Note: L heel squeaks, ring at 5", 0) == :note

expect read_line(each("#12 Zoë, 3 inch heels", "#9 wants heels by 5", " # ready on 12 May"), 0)
  == :heading

expect doubt_in("heel off 5 on 5") == (:no_side, "heel")
expect doubt_in("keep heel 6") == (:no_side, "keep heel")
expect doubt_in("on 5") == (:no_side, "on")
expect doubt_in("L off 5") == (:no_part, "L")
expect doubt_in("L heel") == (:no_work, "L heel")
expect doubt_in("L heel 5") == (:no_work, "L heel 5")
expect doubt_in("L heel off lift on 5") == (:no_thickness, "off lift")
expect doubt_in("L heel on 5 +") == (:no_thickness, "+")
expect doubt_in("want L heel") == (:no_thickness, "heel")
expect doubt_in("L héél on 5") == (:unknown_word, "héél")
expect doubt_in("L heel on 1.25") == (:unknown_word, "1.25")
expect doubt_in("L heel on -5") == (:unknown_word, "-")
expect doubt_in("L heel on 5?") == (:unknown_word, "?")
expect doubt_in("L heel on 4,5") == (:misplaced_word, "5")
expect doubt_in("L R heel on 5") == (:misplaced_word, "R")
expect doubt_in("L heel on 5, sole on 3") == (:misplaced_word, "sole")
expect doubt_in("keep L heel 6 off 5") == (:misplaced_word, "off")
expect doubt_in("#12 Ito L heel off 5 on 9") == (:buried_work, "heel off 5 on 9")
expect doubt_in("#12 Ito keep L heel 6") == (:buried_work, "heel 6")
expect doubt_in("note L heel keep 6") == (:buried_work, "heel keep 6")
expect doubt_in("Note: L heel on 99") == (:buried_work, "heel on 99")
expect read_line("note flat{each(" ", "\t", "\u{a0}")}#4", 0) == :note
expect read_line("#12 Ito, flat#4", 0) == :heading

expect doubt_in(each("note Zoë#212 Roy", "note#212", "note flat #4,#212", "note (#4) L heel on 9"))
  == (:buried_heading, "#")

const vocabulary: List<Text> = [
  "L", "B", "heel", "keep", "off", "on", "+", "5", "mm", "cork", "lift", "é", "#",
]

test "any run of words can be read, and a doubt points at some of them" (picks: List<u8>) {
  text = picks.map(pick => vocabulary[pick % vocabulary.size]).join(" ")
  if read_line(text, 0) is :doubtful(doubt) {
    expect not text[doubt.span.start..doubt.span.end].is_blank()
  }
}

fn layers_of(plies: [Ply]) -> List<Layer> { plies.map(ply => ply.layer()) }

test "a drawn line is read as just the place and the layers that were drawn" (draft: Draft) {
  text = line_from(draft)
  expected: (Place, List<Layer>, List<Layer>) = match draft {
    :swap(place, removed, added, _) => (place, layers_of(removed), layers_of(added))
    :add(place, added) => (place, [], layers_of(added))
    :peel(place, removed) => (place, layers_of(removed), [])
    :ask(place, wish, ply) => {
      span = Span { start: 0, end: text.size }
      expect read_line(text, 0) == :request(Request { wish, place, layer: ply.layer(), span })
      return
    }
  }

  job = job_in(text)
  expect (job.place, job.removed, job.added) == expected
}

const punctuation: List<Text> = [
  " ", ",", ".", "...", "(", ")", "\"", "'", "“", "’", "-", "—", "/", "#", "*", "_", "!", "?", "+",
  "\u{2009}", "\u{200b}",
]

test "any line of shorthand is queried in a remark, whatever marks are round its words" (
  draft: Draft,
  picks: (u8, u8, u8),
) {
  before = punctuation[picks.0 % punctuation.size]
  between = punctuation[picks.1 % punctuation.size]
  after = punctuation[picks.2 % punctuation.size]
  buried = "{before}{line_from(draft).replace(" ", between)}{after}"
  expect doubt_in("{each("#", "#12 Zoë")}{buried}").0 == :buried_work

  in_note: Reason = if buried.has('#') { :buried_heading } else { :buried_work }
  expect doubt_in("note paid{buried}").0 == in_note
}
