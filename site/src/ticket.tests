import ./drafts { Draft, line_from }

type Row = heading | note | gibberish | blank | drawn(Draft)

table Ending | text: Str {
  unix       | "\n"
  windows    | "\r\n"
  old_mac    | "\r"
  soft_break | "\u{b}"
  page_break | "\u{c}"
  next_line  | "\u{85}"
  line       | "\u{2028}"
  paragraph  | "\u{2029}"
}

fn row_text(row: Row, at: Int) -> Text {
  match row {
    :heading => "#{at} Zoë"
    :note => "note call {at}"
    :gibberish => "wnt {at}"
    :blank => ""
    :drawn(draft) => line_from(draft)
  }
}

test "every pasted line lands on its own ticket, as a line of its own" (rows: List<(Row, Ending)>) {
  var pasted = "", expected = List<List<Text>>()
  for at, (row, ending) in rows {
    pasted.add("{row_text(row, at)}{ending.text}")
    if row is :blank { continue }
    if (row is :heading) or expected.is_empty() { expected.push([]) }
    expected[expected.size - 1].push(row_text(row, at))
  }

  found = split_batch(pasted).map(ticket => {
    ticket.split('\n').list().filter(row => not row.is_empty()).map(row => Text(row))
  })

  expect found == expected
}

test "an unreadable line is doubted, however the lines round it end" (
  before: List<(Row, Ending)>,
  after: List<(Row, Ending)>,
) {
  var text = ""
  for at, (row, ending) in before { text.add("{row_text(row, at)}{ending.text}") }
  text.add(each("wnt 1", "heel 5", "?"))
  for at, (row, ending) in after { text.add("{ending.text}{row_text(row, at)}") }

  expect not read_ticket(text).doubts().is_empty()
}
