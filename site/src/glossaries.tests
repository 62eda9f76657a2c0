// Lists of taught phrases, for the tests to share.
import ./glossary { Entry, Glossary }

pub fn glossary_of(lessons: [(Text, Text?)]) -> Glossary {
  var taught = Glossary()
  for (phrase, meaning) in lessons {
    taught.teach(Entry(phrase, meaning)) catch _ { panic("the phrase was refused") }
  }

  taught
}

// A phrase of each sort: for a side, a part, a layer, a whole job, a request, and no height.
pub fn counter_words() -> Glossary {
  glossary_of([
    ("half sole", "sole"),
    ("topy", "1.8 rubber"),
    ("topy heavy", "4 rubber"),
    ("reheel", "heel off 5 on 5 rubber"),
    ("L/R", "B"),
    ("lft", "L"),
    ("raise", "want"),
    ("polish", none),
    ("restitch", none),
  ])
}

// The phrases are "grade aa" to "grade tj".
pub fn full_glossary() -> Glossary {
  letters = "abcdefghijklmnopqrst"
  glossary_of(List.filled_by(200, at => {
    ("grade {Char(letters[at / 10])}{Char(letters[at % 10])}", some("{1 + at % 8} rubber"))
  }))
}
