// Reads one line of a ticket. Every word has to fit, since a skipped word could be a skipped layer.
//
//     #214 Okafor, brown brogues
//     keep L heel 6 cork
//     B heel off 5 rubber on 3 + 2 rubber
//     note collecting Friday
import unicode
import ./shoe { Layer, Part, Place, Shoes, height }
import ./words { Meaning, Span, Wish, Word }

// Work on one place. `work_span` runs from the first "off" or "on" to the line's last word.
pub data Job {
  place: Place,
  removed: List<Layer>,
  added: List<Layer>,
  side_span: Span,
  work_span: Span,
  added_spans: List<Span>,  // One for each of `added`.
}

pub fn Job.added_span(self) -> Span? {
  Span { start: (try @added_spans.first()).start, end: (try @added_spans.last()).end }
}

pub fn Job.change(self) -> Int { height(@added) - height(@removed) }

pub fn Job.has_stack(self) -> Bool { @added.size > 1 }

pub data Request { wish: Wish, place: Place, layer: Layer, span: Span }

pub type Reason =
  | no_side
  | no_part
  | no_work
  | no_thickness
  | unknown_word
  | misplaced_word
  | buried_work
  | hidden_line
  | buried_heading
  | shared_line

// Why a line can't be relied on, and the words to look at.
pub data Doubt { reason: Reason, span: Span }

pub type Line = blank | heading | note | job(Job) | request(Request) | doubtful(Doubt)

pub fn is_heading(line: Str) -> Bool { line.trim_start().starts_with("#") }

pub fn is_remark(line: Str) -> Bool {
  is_heading(line) or words.split(line, 0).first()?.meaning == :note
}

// Word processors and old files have line breaks of their own.
pub fn is_line_break(character: Char) -> Bool {
  character is '\n' | '\r' | '\u{b}' | '\u{c}' | '\u{85}' | '\u{2028}' | '\u{2029}'
}

// `offset` is where the line starts in its ticket.
pub fn read_line(text: Str, offset: Int) -> Line {
  claim is_spelled_out(result, words.split(text, offset))
  claim has_every_thickness(result, words.split(text, offset))
  claim if result is :heading { is_heading(text) }
  claim is_legible(text, offset) or result is :doubtful(_)

  found = words.split(text, offset)
  first = found.first() else return :blank
  if hidden_line(text, offset) is some(doubt) { return :doubtful(doubt) }
  if is_heading(text) { return buried_work(text, offset) else :heading }
  if buried_heading(text, offset) is some(doubt) { return :doubtful(doubt) }
  if first.meaning == :note { return buried_work(text, offset) else :note }

  read_instruction(found) catch doubt { :doubtful(doubt) }
}

// A side is never assumed, and an unknown word is never skipped.
spec fn is_spelled_out(line: Line, found: [Word]) -> Bool {
  match line {
    :job(job) => states_side(found, job.place) and is_all_known(found)
    :request(request) => states_side(found, request.place) and is_all_known(found)
    :blank => found.is_empty()
    :note => found.first()?.meaning == :note
    :heading | :doubtful(_) => true
  }
}

// A row is blank, a heading or a note, or else its words are all known and one of them is a side.
pub spec fn is_legible(text: Str, offset: Int) -> Bool {
  opaque
  found = words.split(text, offset)
  found.is_empty()
    or is_heading(text)
    or found[0].meaning == :note
    or (is_all_known(found) and (any word in found { word.meaning is :shoes(_) }))
}

spec fn states_side(found: [Word], place: Place) -> Bool {
  any word in found { word.meaning == :shoes(place.shoes) }
}

spec fn is_all_known(found: [Word]) -> Bool {
  every word in found { word.meaning != :unknown }
}

// The layers that are read come to just as much as the thicknesses that were typed.
spec fn has_every_thickness(line: Line, found: [Word]) -> Bool {
  opaque
  match line {
    :job(job) => read_total(job.removed) + read_total(job.added) == typed_total(found)
    :request(request) => request.layer.thickness == typed_total(found)
    else => true
  }
}

spec fn read_total(layers: [Layer]) -> Int { layers.sum(layer => Int(layer.thickness)) }

spec fn typed_total(found: [Word]) -> Int {
  found.sum(word => if word.meaning is :thickness(thickness) { Int(thickness) } else { 0 })
}

// A ticket's rows end in LF, so whatever follows another kind of break would be read with this one.
pub fn hidden_line(text: Str, offset: Int) -> Doubt? {
  (_, from_break) = unicode.split_prefix_where(text.trim_start(), it => not is_line_break(it))
  (_, rest) = unicode.split_prefix_where(from_break, it => it.is_space())
  if rest.is_empty() { return none }

  start = offset + text.size - rest.size
  Doubt { reason: :hidden_line, span: Span { start, end: start + rest.trim_end().size } }
}

// A ticket that's pasted onto the end of a note would be added up with this one.
fn buried_heading(text: Str, offset: Int) -> Doubt? {
  for at, byte in text.bytes {
    if byte != '#' { continue }
    var before = text[..at]
    if before.next_back() is some(character) and character.is_space() { continue }
    if words.split(text[..at], offset).first()?.meaning != :note { return none }
    return Doubt {
      reason: :buried_heading,
      span: Span { start: offset + at, end: offset + at + 1 },
    }
  }

  none
}

// Headings and notes are free text, but shorthand that has run on into one would go unchecked.
fn buried_work(text: Str, offset: Int) -> Line? {
  found = words.split_remark(text, offset)
  start = try found.find_where(word => word.meaning is :part(_))
  for at in start + 1..found.size {
    if found[at].meaning is not :thickness(_) { continue }
    is_job = found[at - 1].meaning is :comes_off | :goes_on
    follows_opening = found[at - 1].meaning is :shoes(_) | :part(_) | :wish(_)
    is_request = follows_opening and found[..at].any(word => word.meaning is :wish(_))
    if is_job or is_request {
      return :doubtful(Doubt { reason: :buried_work, span: span_of(found[start..]) })
    }
  }

  none
}

fn span_of(found: [Word]) -> Span {
  Span { start: found[0].span.start, end: found[found.size - 1].span.end }
}

fn read_instruction(found: [Word]) -> Line {
  claim if succeeds {
    (result is :job(_) | :request(_)) and is_spelled_out(result, found)
  }

  claim if succeeds { has_every_thickness(result, found) }

  if found.first_where(word => word.meaning == :unknown) is some(word) {
    fail Doubt { reason: :unknown_word, span: word.span }
  }

  var reader = Reader { found }
  opening = reader.opening()
  line: Line = if opening.wish is some(wish) {
    :request(Request { wish, place: opening.place, layer: reader.layer(), span: span_of(found) })
  } else {
    :job(reader.job(opening))
  }

  if found.get(reader.at) is some(word) { fail Doubt { reason: :misplaced_word, span: word.span } }
  line
}

type Reader { found: [Word], at: Int = 0 }
  claim 0 <= @at <= @found.size

// The reader has moved on through the same words, past thicknesses that come to `total`.
spec fn has_read(before: Reader, after: Reader, total: Int) -> Bool {
  identical(after.found, before.found)
    and typed_total(after.found[..after.at]) == typed_total(before.found[..before.at]) + total
}

// The words that begin a line, which may come in any order.
type Opening { place: Place, side_span: Span, wish: Wish? }

fn Reader.opening(edit self) -> Opening {
  require @at == 0
  claim if succeeds {
    states_side(old @found, result.place) and has_read(old self, self, 0)
  }

  var side: (Shoes, Span)? = none, part: Part? = none, wish: Wish? = none
  for word in @found {
    match word.meaning {
      :shoes(stated) if side is none => side = (stated, word.span)
      :part(stated) if part is none => part = stated
      :wish(stated) if wish is none => wish = stated
      else => break
    }

    @at += 1
  }

  stray = @found[@at..].first_where(word => word.meaning is :shoes(_) | :part(_) | :wish(_))
  if stray is some(word) { fail Doubt { reason: :misplaced_word, span: word.span } }

  span = span_of(@found[..max(@at, 1)])
  (shoes, side_span) = side else fail Doubt { reason: :no_side, span }
  place = Place { shoes, part: part else fail Doubt { reason: :no_part, span } }
  Opening { place, side_span, wish }
}

fn Reader.job(edit self, opening: Opening) -> Job {
  claim if succeeds { result.place == opening.place }
  claim if succeeds {
    has_read(old self, self, read_total(result.removed) + read_total(result.added))
  }

  start = @at
  var removed = @layers_after(:comes_off)
  added_start = @at + 1
  added = @layers_after(:goes_on)
  added_spans: List<Span> = if added.is_empty() {
    []
  } else {
    layer_spans(@found[added_start..@at])
  }

  if removed.is_empty() { removed = @layers_after(:comes_off) }
  if @at == start { fail Doubt { reason: :no_work, span: span_of(@found) } }

  work_span = span_of(@found[start..@at])
  Job { place: opening.place, removed, added, side_span: opening.side_span, work_span, added_spans }
}

// Where each layer is, in words that have been read as layers.
fn layer_spans(found: [Word]) -> List<Span> {
  var spans = List<Span>(), start = 0
  for at, word in found {
    if word.meaning != :plus { continue }
    spans.push(span_of(found[start..at]))
    start = at + 1
  }

  spans.push(span_of(found[start..]))
  spans
}

// Reads "off 6 cork + 5 rubber". There are no layers if the next word isn't the verb.
fn Reader.layers_after(edit self, verb: Meaning) -> List<Layer> {
  require verb is :comes_off | :goes_on
  claim if succeeds { has_read(old self, self, read_total(result)) }

  if not @skip(verb) { return [] }
  var layers: List<Layer> = [@layer()]
  while @skip(:plus) { layers.push(@layer()) }
  layers
}

fn Reader.layer(edit self) -> Layer {
  claim if succeeds { has_read(old self, self, result.thickness) }

  some(:thickness(thickness)) = @upcoming() else fail Doubt {
    reason: :no_thickness,
    span: span_of(@found[@at - 1..min(@at + 1, @found.size)]),
  }

  @at += 1
  _ = @skip(:unit)

  var layer = Layer { thickness }
  if @upcoming() is some(:material(material)) {
    layer.material = material
    @at += 1
  }

  layer.is_typed_lift = @skip(:lift)
  layer
}

fn Reader.upcoming(self) -> Meaning? { @found.get(@at)?.meaning }

fn Reader.skip(edit self, meaning: Meaning) -> Bool {
  if @upcoming() != meaning { return false }
  @at += 1
  true
}
