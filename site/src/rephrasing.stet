// Finds which phrases a change to some spelled-out words leaves alone, so that they stay as typed.
import ./marks { Rewording }
import ./spelling { Replacement, Spelling }
import ./words { Meaning, Span }

// New spelled-out `words` for the typed ones at `span`. Each of `kept` puts a phrase back in them.
pub data Rephrasing { span: Span, words: Text, kept: List<Rewording> }

pub fn Rephrasing.new(spelling: Spelling, changed: Span, new_words: Str) -> Rephrasing {
  (spelled, source) = (spelling.spelled[..], spelling.source_of(changed))
  (start, end) = (source.spelled.start, source.spelled.end)
  whole = "{spelled[start..changed.start]}{new_words}{spelled[changed.end..end]}"
  (before, after) = (terms_of(spelled[start..end], start), terms_of(whole.cut('\n').0, 0))
  phrases = spelling.replacements.filter(it => source.spelled.holds(it.spelled))

  // A fix changes one run of layers. Where words repeat, there's a choice of where that run is.
  (were, are) = (before.map(it => it.meaning), after.map(it => it.meaning))
  (prefix, suffix) = (were.common_prefix(are).size, were.common_suffix(are).size)
  shared = min(prefix + suffix, min(were.size, are.size))
  var choices = List<(Bool, List<Rewording>)>()
  for lead in reverse shared - suffix..=prefix {
    change = Change { before, after, lead, rest: shared - lead }
    choices.push((change.cuts_a_layer(), phrases.filter_map(it => change.restore(it, spelling))))
  }

  best = choices.min_by(it => (it.0, -it.1.size)) else panic("there's at least one choice")
  Rephrasing { span: source.typed, words: whole, kept: best.1 }
}

// Takes in a later change that starts in this one's last phrase, and so spells that phrase out.
pub fn Rephrasing.extend(edit self, spelling: Spelling, changed: Span, new_words: Str) {
  next = Rephrasing(spelling, changed, new_words)
  shared = spelling.source_of(Span { start: changed.start, end: changed.start + 1 }).spelled

  // These words end with the shared phrase's meaning, and the next ones begin with it.
  (shift, lead) = (@words.size - (shared.end - shared.start), changed.start - shared.start)
  @span.end = next.span.end
  @words = "{@words[..shift + lead]}{next.words[lead..]}"
  @kept.retain(it => it.span.end <= shift + lead)
  @kept += next.kept.map(it => Rewording {
    ..it,
    span: Span { start: shift + it.span.start, end: shift + it.span.end },
  })
}

pub fn Rephrasing.rewording(self) -> Rewording {
  var written = "", done = 0
  for phrase in @kept {
    written.add("{@words[done..phrase.span.start]}{phrase.words}")
    done = phrase.span.end
  }

  Rewording { span: @span, words: "{written}{@words[done..]}" }
}

// A word, with any "mm" that follows it, since a fix drops those from layers that it doesn't
// change.
type Term { meaning: Meaning, span: Span, end_of_unit: Int }

fn terms_of(line: Str, offset: Int) -> List<Term> {
  var terms = List<Term>()
  for word in words.split(line, offset) {
    // A phrase such as "mm on 7" starts with the unit of a thickness that's outside these words.
    if word.meaning != :unit {
      terms.push(Term { meaning: word.meaning, span: word.span, end_of_unit: word.span.end })
    } else if edit terms.last() is some(term) {
      term.end_of_unit = word.span.end
    }
  }

  terms
}

// The first `lead` terms and the last `rest` are the same before and after.
type Change { before: [Term], after: [Term], lead: Int, rest: Int }

fn Change.cuts_a_layer(self) -> Bool {
  [@before, @after].any(terms => terms.get(@lead)?.meaning is some(:material(_) | :lift))
}

// Where a phrase goes in the new words, unless its meaning is changed.
fn Change.restore(self, phrase: Replacement, spelling: Spelling) -> Rewording? {
  from = @before.partition_point(term => term.span.start < phrase.spelled.start)
  to = @before.partition_point(term => term.span.start < phrase.spelled.end)
  if to > @lead and from < @before.size - @rest { return none }

  shift = if to <= @lead { 0 } else { @after.size - @before.size }
  typed = spelling.typed[phrase.typed.start..phrase.typed.end]
  meant = words.meanings(spelling.spelled[phrase.spelled.start..phrase.spelled.end])
  last = @after[to - 1 + shift]
  end = if meant.last() == :unit { last.end_of_unit } else { last.span.end }
  if meant[0] != :unit {
    return Rewording { span: Span { start: @after[from + shift].span.start, end }, words: typed }
  }

  // A phrase that starts with "mm" needs its own thickness before it, or a new one in its place.
  figure = @after[from - 1 + shift]
  if (figure.meaning is not :thickness(_)) or (to > @lead and from + shift <= @lead) { return none }
  gap = spelling.spelled[@before[from - 1].span.end..phrase.spelled.start]
  Rewording { span: Span { start: figure.span.end, end }, words: "{gap}{typed}" }
}
