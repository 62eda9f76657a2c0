// A ticket is the lines about one pair of shoes.
import unicode
import ./shoe { Layer, Part, Zone, reaches }
import ./shorthand { Doubt, Job, Line, Request, is_heading, is_legible, is_line_break, read_line }

// `build_ups` are the "keep" and "drop" lines, which list what the pair came in with.
pub type Ticket { pub readonly lines: List<Line>, build_ups: List<Request> }
  claim are_build_ups_of(@build_ups, @lines)

spec fn are_build_ups_of(build_ups: [Request], lines: [Line]) -> Bool {
  opaque
  every request: Request {
    build_ups.has(request) == (lines.has(:request(request)) and (request.wish is :keep | :drop))
  }
}

pub fn read_ticket(text: Str) -> Ticket {
  claim has_every_row(result, text)
  claim is_all_legible(text) or (any line in result.lines { line is :doubtful(_) })

  var lines = List<Line>(), offset = 0
  rows = text.split_inclusive('\n')
  for at, row in rows {
    invariant lines.size == at and offset == start_of(rows, at)
    invariant every done in 0..at { lines[done] == read_line(rows[done], start_of(rows, done)) }

    lines.push(read_line(row, offset))
    offset += row.size
  }

  build_ups = build_ups_in(lines)
  Ticket { lines, build_ups }
}

fn build_ups_in(lines: [Line]) -> List<Request> {
  claim are_build_ups_of(result, lines)

  lines.filter_map(line => match line {
    :request(request) if request.wish != :want => some(request)
    else => none
  })
}

// Each row that was typed is read, once and in its place.
pub spec fn has_every_row(ticket: Ticket, text: Str) -> Bool {
  opaque
  rows = text.split_inclusive('\n')
  ticket.lines.size == rows.size
    and (every at, row in rows { ticket.lines[at] == read_line(row, start_of(rows, at)) })
}

// In terms of the text alone, no row has an unknown word or leaves out its side.
pub spec fn is_all_legible(text: Str) -> Bool {
  opaque
  rows = text.split_inclusive('\n')
  every at, row in rows { is_legible(row, start_of(rows, at)) }
}

spec fn start_of(rows: [Str], at: Int) -> Int { rows[..at].sum(row => row.size) }

pub fn Ticket.jobs(self) -> List<Job> {
  claim every job: Job { result.has(job) == @lines.has(:job(job)) }

  @lines.filter_map(line => if line is :job(job) { some(job) } else { none })
}

pub fn Ticket.requests(self) -> List<Request> {
  claim every request: Request { result.has(request) == @lines.has(:request(request)) }

  @lines.filter_map(line => if line is :request(request) { some(request) } else { none })
}

pub fn Ticket.doubts(self) -> List<Doubt> {
  @lines.filter_map(line => if line is :doubtful(doubt) { some(doubt) } else { none })
}

// How many times a layer has to be cut, which is once for each shoe that it goes on.
pub fn Ticket.pieces_of(self, layer: Layer) -> Int {
  @lines.sum(line => match line {
    :job(job) if job.place.shoes == :both => 2 * job.added.count(it => it == layer)
    :job(job) => job.added.count(it => it == layer)
    else => 0
  })
}

pub fn Ticket.lists_a_build_up(self) -> Bool { not @build_ups.is_empty() }

// Whether a layer that `job` takes off is judged to be a lift. It is if it's typed as one, or if it
// comes off by name. A layer going on is only ever a lift by being typed as one.
pub fn Ticket.counts_as_lift(self, layer: Layer, job: Job) -> Bool {
  layer.is_typed_lift or @build_ups.any(build_up => names(build_up, layer, job.place.part))
}

pub fn Ticket.counts_as_tread(self, layer: Layer, job: Job) -> Bool {
  not layer.is_packing() and not @counts_as_lift(layer, job)
}

// Either shoe will do, so that a build-up which comes off the wrong one is queried.
fn names(build_up: Request, layer: Layer, part: Part) -> Bool {
  build_up.layer.thickness == layer.thickness
    and (layer.material is not none and build_up.layer.material == layer.material)
    and Zone.all.any(zone => reaches(build_up.place.part, zone) and reaches(part, zone))
}

// Cuts pasted text into tickets, with a new one at each heading.
pub fn split_batch(text: Str) -> List<Text> {
  var tickets: List<Text> = [""]
  for row in unicode.split_where(text.replace("\r\n", "\n"), is_line_break) {
    if is_heading(row) { tickets.push("") }
    tickets[tickets.size - 1].add("{row}\n")
  }

  tickets.filter(ticket => not ticket.is_blank()).map(ticket => Text(ticket.trim()))
}

// A ticket with no heading is given one, or it would be read back as part of the ticket above.
pub fn join_batch(tickets: [Text]) -> Text {
  written = tickets.filter(ticket => not ticket.is_blank())
  written
    .map(ticket => if is_heading(ticket) { "{ticket.trim()}" } else { "#\n{ticket.trim()}" })
    .join("\n\n")
}

// The "#214" that a ticket's heading starts with.
pub fn number_of(text: Str) -> Text? {
  heading = text.trim_start().cut('\n').0
  number = try (try heading.strip_prefix("#")).words().list().first()
  "#{number.trim_suffix(",").first_chars(12)}"
}

expect split_batch("L heel on 1\r\n\r\n#1 Ito\r\nnote a\r\n #2\n\nnote b\n\n")
  == ["L heel on 1", "#1 Ito\nnote a", "#2\n\nnote b"]

expect read_ticket("B heel on 2 + 2\nL sole off 2 on 2 + 3").pieces_of(Layer { thickness: 20 }) == 5
expect split_batch(" \n\n").is_empty()
expect join_batch(["#1\nnote a\n", " ", "note b"]) == "#1\nnote a\n\n#\nnote b"
expect number_of(each("#214 Okafor", "\n # 214, Okafor\nnote")) == "#214"
expect number_of(each("", "#\nL heel on 5", "L heel on 5")) is none
expect read_ticket("#1 Zoë\n\nheel on 5").doubts().map(doubt => doubt.span.start) == [9]
