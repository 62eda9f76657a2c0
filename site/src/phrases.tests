import ./glossaries { glossary_of }

fn book() -> Phrasebook {
  Phrasebook(glossary_of([
    ("topy", "1.8"),
    ("topy heavy", "4"),
    ("heavy wax coat", none),
    ("épais", "6"),
    ("L/R", "B"),
    ("@", "on"),
  ]))
}

fn typed(line: Str, found: [Phrase]) -> Text {
  found.map(phrase => line[phrase.span.start..phrase.span.end]).join("|")
}

test "a phrase is whole words in any case and spacing, and the first and longest wins" {
  (line, expected) = each(
    ("on TOPY + ÉPAIS + e\u{301}pais", "TOPY|ÉPAIS|e\u{301}pais"),
    ("topy \t\u{a0}Heavy topy, heavy", "topy \t\u{a0}Heavy|topy, heavy"),
    ("topy heavy wax coat", "topy heavy"),
    ("topy+heavy wax coat", "topy|heavy wax coat"),
    ("l/r 3topy", "l/r|topy"),
    ("topys atopy (topy) heavy wax L / R", ""),
  )
  expect typed(line, book().find_in_work(line)) == expected
}

test "in a remark a phrase may have any punctuation round it, and needs its own" {
  (line, expected) = each(
    ("(topy)? “L/R”—épais.", "topy|L/R|épais"),
    ("topy-heavy, (topy) (heavy)", "topy-heavy|topy) (heavy"),
    ("heel@5", "@"),
    ("topy#heavy topy 2 heavy", "topy|topy"),
    ("L. R. Holt, topys, all/r, L / R, L(/)R", ""),
  )
  expect typed(line, book().find_in_remark(line)) == expected
}
