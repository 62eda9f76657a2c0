// The phrases that the cobbler has taught, and the rules on what he may teach.
import json { Json }
import unicode
import ./words { Meaning, Word }

pub const max_entries = 200
const max_phrase_words = 3

pub type Refusal =
  | word_count
  | reserved_sign
  | has_note
  | nothing_new
  | no_meaning
  | not_built_in(word: Text)
  | side_not_alone
  | already_taught
  | full

pub fn Refusal.reason(self) -> Text {
  match self {
    :word_count => "A phrase is one to three words."
    :reserved_sign => "A phrase can't have a digit, “.”, “+” or “#”."
    :has_note => "Neither a phrase nor its meaning can have the word “note”."
    :nothing_new => "At least one word of a phrase must be new to the shorthand."
    :no_meaning => "Give a meaning, or choose “No height”."
    :not_built_in(word) =>
      "“{word}” isn't a built-in word, or a thickness from 0.1 to 99.9 mm in tenths."
    :side_not_alone =>
      "If a phrase or its meaning has a side word, the meaning must be one side word alone."
    :already_taught => "That phrase is already taught."
    :full => "The list holds {max_entries} phrases. Forget one to make room."
  }
}

// A phrase that has no meaning is "No height".
pub type Entry { pub readonly phrase: Text, pub readonly meaning: Text? }
  where refusal_of(phrase, meaning) is none

pub Entry is Json

pub fn Entry.new(typed_phrase: Str, typed_meaning: Text?) -> Entry {
  (phrase, meaning) = (tidy(typed_phrase), typed_meaning.map(it => tidy(it)))
  if refusal_of(phrase, meaning) is some(refusal) { fail refusal }
  Entry { phrase, meaning }
}

pub fn Entry.meaning_label(self) -> Text { @meaning else "No height" }

fn tidy(text: Str) -> Text {
  found = words.split(text, 0)
  if found.is_empty() { return "" }
  text[found[0].span.start..found[found.size - 1].span.end].words().list().join(" ")
}

fn refusal_of(phrase: Str, meaning: Text?) -> Refusal? {
  claim if (result is none) and meaning is some(text) { is_safe_meaning(words.split(text, 0)) }

  if refusal_of_phrase(phrase) is some(refusal) { return refusal }
  if meaning is some(text) and refusal_of_meaning(text) is some(refusal) { return refusal }

  // A job never brings its own side, and never swallows one that was typed.
  meant = words.meanings(meaning else "")
  has_side = (built_in_meanings(phrase) + meant).any(it => it is :shoes(_))
  if has_side and meant is not [:shoes(_)] { return :side_not_alone }
  none
}

// Its words are all known, it starts no note, and it has a side only by itself.
spec fn is_safe_meaning(found: [Word]) -> Bool {
  not found.is_empty()
    and (every word in found {
      (word.meaning is not :unknown | :note) and (if word.meaning is :shoes(_) { found.size == 1 })
    })
}

pub fn refusal_of_phrase(phrase: Str) -> Refusal? {
  if phrase.chars.any(it => unicode.is_digit(it) or (it is '.' | '+' | '#')) {
    return :reserved_sign
  }

  found = built_in_meanings(phrase)
  if not 1 <= found.size <= max_phrase_words { return :word_count }
  if found.has(:note) { return :has_note }
  if not found.has(:unknown) { return :nothing_new }
  none
}

// Every phrase has a new word, so a meaning of built-in words can't use one.
fn refusal_of_meaning(meaning: Str) -> Refusal? {
  found = words.split(meaning, 0)
  if found.is_empty() { return :no_meaning }
  if found.any(word => word.meaning == :note) { return :has_note }
  unknown = try found.first_where(word => word.meaning == :unknown)
  :not_built_in(meaning[unknown.span.start..unknown.span.end])
}

// These go by the key, since that's what is matched: "oﬀ", with its ligature, would match "off".
fn built_in_meanings(phrase: Str) -> List<Meaning> { words.meanings(key_of(phrase)) }

// The same for every case of a word, however its accents are encoded.
pub fn fold(word: Str) -> Text { unicode.nfd(unicode.fold_full(word)) }

// The same for every case and spacing of a phrase.
pub fn key_of(phrase: Str) -> Text {
  words.split(phrase, 0).map(word => fold(phrase[word.span.start..word.span.end])).join(" ")
}

pub type Glossary { pub readonly entries: List<Entry> } where entries.size <= max_entries
pub Glossary is Json

pub fn Glossary.new() -> Glossary { Glossary { entries: [] } }

// Adds an entry, in place of the phrase `replacing` if that's given.
pub fn Glossary.teach(edit self, entry: Entry, replacing: Text? = none) {
  claim if fails { identical(self, old self) } else { @entries.has(entry) }
  claim every other in old @entries { other.phrase == replacing or @entries.has(other) }

  var entries = @entries.filter(other => other.phrase != replacing)
  key = key_of(entry.phrase)
  if entries.any(other => key_of(other.phrase) == key) { fail Refusal.already_taught }
  if entries.size == max_entries { fail Refusal.full }

  entries.push(entry)
  @entries = entries.sorted_by(it => key_of(it.phrase))
}

pub fn Glossary.forget(edit self, phrase: Str) { @entries.retain(it => it.phrase != phrase) }
