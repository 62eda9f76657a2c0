// Finds the taught phrases in a line.
import unicode
import ./glossary { Entry, Glossary, fold }
import ./words { Span }

pub data Phrase { span: Span, entry: Entry }

// A glossary, arranged for looking up. Each map goes by a phrase's first token.
pub type Phrasebook { in_work: Map<Text, List<Pattern>>, in_remarks: Map<Text, List<Pattern>> }

type Pattern { tokens: List<Token>, entry: Entry }

// A filler is punctuation that may come between the words of a phrase.
type Token { span: Span, key: Text, is_filler: Bool }

pub fn Phrasebook.new(taught: Glossary) -> Phrasebook {
  Phrasebook { in_work: index(taught, work_tokens), in_remarks: index(taught, remark_tokens) }
}

fn index(taught: Glossary, tokens_of: fn(Str) -> List<Token>) -> Map<Text, List<Pattern>> {
  var patterns = Map<Text, List<Pattern>>()
  for entry in taught.entries {
    tokens = tokens_of(entry.phrase)
    patterns.get_or_insert(tokens[0].key, []).push(Pattern { tokens, entry })
  }

  patterns
}

pub fn Phrasebook.is_empty(self) -> Bool { @in_work.is_empty() }

pub fn Phrasebook.find_in_work(self, line: Str) -> List<Phrase> {
  find(work_tokens(line), @in_work)
}

pub fn Phrasebook.find_in_remark(self, line: Str) -> List<Phrase> {
  find(remark_tokens(line), @in_remarks)
}

fn work_tokens(line: Str) -> List<Token> {
  words.split(line, 0).map(word => token_of(line, word.span.start, word.span.end))
}

// Each mark is a token of its own, so "L/R" is found in "(L/R)", but not in "L. R. Holt".
fn remark_tokens(line: Str) -> List<Token> {
  var tokens = List<Token>()
  for word in words.split(line, 0) {
    var start = word.span.start, at = word.span.start
    for character in line[word.span.start..word.span.end].chars {
      end = at + character.utf8_size()
      if not unicode.is_word_char(character) {
        if start < at { tokens.push(token_of(line, start, at)) }

        // A "#" may be the next ticket, so no phrase swallows one.
        tokens.push(token_of(line, at, end, is_filler: character != '#'))
        start = end
      }

      at = end
    }

    if start < at { tokens.push(token_of(line, start, at)) }
  }

  tokens
}

fn token_of(line: Str, start: Int, end: Int, is_filler: Bool = false) -> Token {
  Token { span: Span { start, end }, key: fold(line[start..end]), is_filler }
}

// Goes from left to right, and takes the longest phrase at each point.
fn find(tokens: [Token], patterns: Map<Text, List<Pattern>>) -> List<Phrase> {
  var found = List<Phrase>(), done = 0
  for at, token in tokens {
    if token.span.start < done { continue }
    candidates = patterns.get(token.key) else continue
    matching = candidates.filter_map(it => end_of_match(it, tokens[at..]).map(end => (end, it)))
    (end, longest) = matching.max_by(it => (it.0, it.1.tokens.size)) else continue
    found.push(Phrase { span: Span { start: token.span.start, end }, entry: longest.entry })
    done = end
  }

  found
}

fn end_of_match(pattern: Pattern, tokens: [Token]) -> Int? {
  var matched = 0
  for at, token in tokens {
    is_mid_word = is_joined(pattern.tokens, matched)
    if token.key == pattern.tokens[matched].key and (not is_mid_word or is_joined(tokens, at)) {
      matched += 1
      if matched == pattern.tokens.size { return token.span.end }
    } else if is_mid_word or not token.is_filler {
      break
    }
  }

  none
}

fn is_joined(tokens: [Token], at: Int) -> Bool {
  at > 0 and tokens[at - 1].span.end == tokens[at].span.start
}
