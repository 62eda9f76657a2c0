// Cuts a line into words, and says what each one means.
import unicode
import ./mm { Thickness }
import ./shoe { Material, Part, Shoes }

// A stretch of a ticket's text, in bytes.
pub data Span { start: Int, end: Int }

pub fn Span.holds(self, other: Span) -> Bool { @start <= other.start and other.end <= @end }

// What a customer can ask about a build-up: to keep one, to have one added or to have one removed.
pub type Wish = keep | want | drop

pub type Meaning =
  | shoes(Shoes)
  | part(Part)
  | wish(Wish)
  | comes_off
  | goes_on
  | plus
  | thickness(Thickness)
  | unit
  | material(Material)
  | lift
  | note
  | unknown

pub data Word { meaning: Meaning, span: Span }

table listed_meaning(word: Str) -> Meaning {
  "l" or "lt" or "left"           => :shoes(:left)
  "r" or "rt" or "right"          => :shoes(:right)
  "b" or "both" or "pr" or "pair" => :shoes(:both)
  "heel" or "heels" or "hl"       => :part(:heel)
  "sole" or "soles" or "ball"     => :part(:sole)
  "full" or "thru"                => :part(:full)
  "keep"                          => :wish(:keep)
  "want" or "wants"               => :wish(:want)
  "drop"                          => :wish(:drop)
  "off"                           => :comes_off
  "on"                            => :goes_on
  "+"                             => :plus
  "mm"                            => :unit
  "rubber" or "rub"               => :material(:rubber)
  "leather" or "lthr"             => :material(:leather)
  "crepe"                         => :material(:crepe)
  "eva"                           => :material(:eva)
  "cork"                          => :material(:cork)
  "lift"                          => :lift
  "note"                          => :note
  else                            => :unknown
}

fn meaning_of(word: Str) -> Meaning {
  if mm.parse(word) is some(thickness) { return :thickness(thickness) }
  listed_meaning(word.lower_ascii())
}

// A word ends where the sort of character changes, so "on6mm" is three words.
type Sort = gap | number | sign | other

table sort_of(character: Char) -> Sort {
  ' ' or '\t' or '\r' or '\n' or '\u{a0}' or ',' or ';' or ':' => :gap
  '0'..='9' or '.' => :number
  '+'              => :sign
  else             => :other
}

// `offset` is where the line starts in its ticket.
pub fn split(line: Str, offset: Int) -> List<Word> {
  var found = List<Word>(), start = 0, end = 0, sort = Sort.gap

  // The added space ends the last word.
  for character in "{line} ".chars {
    if sort_of(character) != sort {
      if sort != :gap {
        span = Span { start: offset + start, end: offset + end }
        found.push(Word { meaning: meaning_of(line[start..end]), span })
      }

      (start, sort) = (end, sort_of(character))
    }

    end += character.utf8_size()
  }

  found
}

pub fn meanings(text: Str) -> List<Meaning> { split(text, 0).map(word => word.meaning) }

// In a heading or a note, punctuation only parts the words, unless it's a decimal point.
pub fn split_remark(line: Str, offset: Int) -> List<Word> {
  var spaced = ""
  for character in line.chars {
    if unicode.is_word_char(character) or is_decimal_point(line, spaced.size) {
      spaced.push_char(character)
    } else {
      spaced.add(" ".repeat(character.utf8_size()))
    }
  }

  split(spaced, offset)
}

fn is_decimal_point(line: Str, at: Int) -> Bool {
  0 < at < line.size - 1 and line[at] == '.' and line[at - 1].is_digit() and line[at + 1].is_digit()
}

// The whole words of free text, in lower case. Anything but a letter or its accent ends one.
pub fn prose_words(text: Str) -> List<Text> {
  parts = unicode.split_where(text, it => it.is_digit() or not unicode.is_word_char(it))
  parts.filter(part => not part.is_empty()).map(part => part.lower_ascii())
}
