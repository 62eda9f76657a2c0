// Describes a fix, so that the cobbler sees just what it will do before he accepts it.
import ./marks { Piece, Rewording }
import ./mm
import ./proposal { Fix }

// One line of the ticket, with the words that go and the words that come.
pub data Revision {
  lead: Text = "",
  removed: Text = "",
  added: Text,
  rest: Text = "",
  is_new_line: Bool = false,
}

pub fn title_of(fix: Fix) -> Text {
  if fix.proposal.sheets.is_empty() { return "Reword it, with no new sheet" }

  // Two shoes that get the same sheet are each listed, since that's two pieces to cut.
  groups = fix.proposal.sheets.group_by(sheet => sheet.material).map((material, sheets) => {
    "{sheets.map(sheet => mm.plain(sheet.thickness)).join(" + ")} mm {material.name}"
  })

  "From the shelf: {groups.join(" and ")}"
}

// A line is shown once, however many of its pieces change.
pub fn revisions_of(fix: Fix, text: Str, pieces: [Piece]) -> List<Revision> {
  var changes = List<Rewording>()
  for at, piece in pieces {
    if fix.pieces[at] == piece.text { continue }
    changes.push(Rewording { span: piece.span, words: fix.pieces[at] })
  }

  by_line = changes.group_by(it => (text[..it.span.start].find_last('\n') else -1) + 1)
  var found = List<Revision>()
  for line_start, in_line in by_line {
    var revised = "", new_lines = List<Revision>(), done = line_start
    for change in in_line {
      rows = change.words.lines()
      revised.add("{text[done..change.span.start]}{rows[0]}")
      new_lines += rows[1..].map(row => Revision { added: row, is_new_line: true })
      done = change.span.end
    }

    (typed, rest) = (text[line_start..done], text[done..].cut('\n').0)
    if revised != typed { found.push(compare("{typed}{rest}", "{revised}{rest}")) }
    found += new_lines
  }

  found
}

fn compare(before: Str, after: Str) -> Revision {
  (old_words, new_words) = (before.words().list(), after.words().list())
  lead = old_words.common_prefix(new_words).size
  rest = old_words[lead..].common_suffix(new_words[lead..]).size
  Revision {
    lead: old_words[..lead].join(" "),
    removed: old_words[lead..old_words.size - rest].join(" "),
    added: new_words[lead..new_words.size - rest].join(" "),
    rest: old_words.last_items(rest).join(" "),
  }
}
