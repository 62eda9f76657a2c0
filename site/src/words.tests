test "each spelling has its one meaning, in either case" {
  spellings: List<(Text, Meaning)> = [
    ("l lt left", :shoes(:left)),
    ("r rt right", :shoes(:right)),
    ("b both pr pair", :shoes(:both)),
    ("heel heels hl", :part(:heel)),
    ("sole soles ball", :part(:sole)),
    ("full thru", :part(:full)),
    ("keep", :wish(:keep)),
    ("want wants", :wish(:want)),
    ("drop", :wish(:drop)),
    ("rubber rub", :material(:rubber)),
    ("leather lthr", :material(:leather)),
  ]

  for (typed, meaning) in spellings {
    for word in "{typed} {typed.upper_ascii()}".words() {
      expect split(word, 0).map(it => it.meaning) == [meaning]
    }
  }
}

test "only spaces, commas, colons and semicolons are left out of a line's words" (
  line: Text,
  offset: u8,
) {
  var expected = copy line
  for gap in [" ", "\t", "\r", "\n", "\u{a0}", ",", ":", ";"] {
    expected = expected.replace(gap, "")
  }

  found = split(line, offset).map(word => line[word.span.start - offset..word.span.end - offset])
  expect found.join("") == expected
}

test "no other mark on the keyboard is skipped between two numbers" {
  for mark in "!\"#$%&'()*-/<=>?@[\\]^_`\{|}~".chars {
    expect split("3{mark}4", 0).map(it => it.meaning) == [:thickness(30), :unknown, :thickness(40)]
  }
}
