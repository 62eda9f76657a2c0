import ./drafts { Draft, line_from }

type Row = heading | note | gibberish | blank | drawn(Draft)

table Ending | text: Str {
  unix       | "\n"
  windows    | "\r\n"
  old_mac    | "\r"
}

fn row_text(row: Row, at: Int) -> Text {
  match row {
    :heading => "#{at} Zoë"
    :note => "note call {at}"
    :gibberish => "wnt {at}"
    :blank => ""
    :drawn(draft) => line_from(draft)
  }
}

test "every pasted line lands on its own ticket, as a line of its own" (rows: List<(Row, Ending)>) {
  var pasted = "", expected = List<List<Text>>()
  for at, (row, ending) in rows {
    pasted.add("{row_text(row, at)}{ending.text}")
    if row is :blank { continue }
    if (row is :heading) or expected.is_empty() { expected.push([]) }
    expected[expected.size - 1].push(row_text(row, at))
  }

  found = split_batch(pasted).map(ticket => {
    ticket.split('\n').list().filter(row => not row.is_empty()).map(row => Text(row))
  })

  expect found == expected
}
