// The side-word rule. With no request to go by, a remark that names a side could be the customer
// asking for a difference between the shoes. So that difference is held, and no fix changes it.
import ./glossary { Entry }
import ./reading { Reading }
import ./shorthand { Line }
import ./words { Span }

pub fn may_hide_a_wish(reading: Reading) -> Bool {
  reading.review.ticket.requests().is_empty() and not side_remarks(reading).is_empty()
}

pub fn may_be_uneven_by_wish(reading: Reading) -> Bool {
  reading.review.faults.any(fault => fault is :uneven(_)) and may_hide_a_wish(reading)
}

// The heading and the notes that name a side, as they were typed. The spelled-out words aren't
// enough, since they hide the sides in "note L/R differ", and make "lft" in a heading an initial.
pub fn side_remarks(reading: Reading) -> List<Text> {
  claim if spells_out_a_side(reading) { not result.is_empty() }

  spelling = reading.spelling
  sided = spelling.sightings.filter(it => it.setting == :remark and means_one_shoe(it.phrase.entry))
  sided_rows = Set.of(sided.map(it => it.row.start))
  var remarks = List<Text>(), offset = 0
  for at, spelled in spelling.spelled.split_inclusive('\n') {
    line = reading.review.ticket.lines[at]
    if line is :heading | :note {
      row = spelling.source_of(Span { start: offset, end: offset + spelled.size }).typed
      typed = spelling.typed[row.start..row.end]
      if names_a_side(line, spelled) or names_a_side(line, typed) or sided_rows.has(row.start) {
        remarks.push(typed.trim())
      }
    }

    offset += spelled.size
  }

  remarks
}

// Some heading or note of the spelled-out ticket names a side.
spec fn spells_out_a_side(reading: Reading) -> Bool {
  any at, row in reading.spelling.spelled.split_inclusive('\n') {
    reading.review.ticket.lines.get(at) is some(line)
      and (line is :heading | :note)
      and names_a_side(line, row)
  }
}

// A lone L or R in a heading is likely to be the customer's initial.
fn names_a_side(remark: Line, text: Str) -> Bool {
  words.prose_words(text).any(word => match word {
    "left" | "right" | "lt" | "rt" => true
    "l" | "r" => remark is :note
    else => false
  })
}

fn means_one_shoe(entry: Entry) -> Bool {
  entry.meaning is some(meaning) and (words.meanings(meaning) is [:shoes(:left | :right)])
}
