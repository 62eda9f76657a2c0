import ./glossaries { counter_words, full_glossary, glossary_of }

test "what breaks a rule is refused for that rule, and the list is unchanged" {
  cases: List<(Text, Text?, Refusal)> = [
    ("heel", "sole", :nothing_new),
    ("full sole", "full", :nothing_new),
    ("o\u{fb00}", "on", :nothing_new),
    ("TOPY", "2 rubber", :already_taught),
    (" Half,  sole ", "sole", :already_taught),
    ("no5", "5 rubber", :reserved_sign),
    ("no\u{665}", "5 rubber", :reserved_sign),
    ("h.s", "sole", :reserved_sign),
    ("s+h", "full", :reserved_sign),
    ("#x", none, :reserved_sign),
    ("resole", "B sole off 4 on 4", :side_not_alone),
    ("left top", "heel", :side_not_alone),
    ("pr tips", "heel", :side_not_alone),
    ("right away", none, :side_not_alone),
    ("each", "L R", :side_not_alone),
    ("grip", "topy", :not_built_in("topy")),
    ("thin", "1.85", :not_built_in("1.85")),
    ("fyi", "note", :has_note),
    ("see NOTE", none, :has_note),
    ("thin", "", :no_meaning),
    ("thin", " , ", :no_meaning),
    (" ", "heel", :word_count),
    ("a very thin one", "1", :word_count),
  ]

  for (phrase, meaning, expected) in cases {
    var taught = counter_words(), refused: Refusal? = none
    taught.teach(Entry(phrase, meaning)) catch refusal { refused = refusal }
    expect refused == expected and taught == counter_words()
  }
}

test "the list is alphabetical in any case, and keeps each phrase's spelling" {
  taught = glossary_of([
    ("Zip", none),
    ("left  shoe", " L, "),
    ("Épais", "6mm"),
    ("new top piece", "heel on 1 + 2 eva lift"),
    ("and", "+"),
  ])
  expect taught.entries.map(it => "{it.phrase}={it.meaning_label()}") == [
    "and=+",
    "Épais=6mm",
    "left shoe=L",
    "new top piece=heel on 1 + 2 eva lift",
    "Zip=No height",
  ]
}

test "a phrase can be changed or forgotten, but not changed into another that's taught" {
  var taught = glossary_of([("topy", "1.8"), ("wax", none)])
  taught.teach(Entry("TOPY", "5 rubber"), replacing: "topy")
  expect taught.teach(Entry("Wax", "5 rubber"), replacing: "TOPY") fails Refusal.already_taught
  expect taught == glossary_of([("TOPY", "5 rubber"), ("wax", none)])

  taught.forget("TOPY")
  expect taught == glossary_of([("wax", none)])
}

test "a 201st phrase is refused, but a full list can be changed" {
  var taught = full_glossary()
  expect taught.teach(Entry("wax", none)) fails Refusal.full
  taught.teach(Entry("wax", none), replacing: "grade aa")
  expect taught.entries.size == 200 and taught.entries[199].phrase == "wax"
}

test "a saved list reads back, unless it has been altered to break a rule" {
  saved = json.encode(counter_words())
  expect json.try_decode<Glossary>(saved) == counter_words()
  expect json.try_decode<Glossary>(saved.replace("heel off", "B heel off")) is none
}
