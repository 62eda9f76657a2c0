// The panel where phrases are taught, changed and forgotten.
import icons { Icon }
import ./glossary { Entry, Refusal, max_entries }
import ./workshop

// What's in the form. `replacing` is the phrase that's being changed.
data Lesson {
  phrase: Text = "",
  meaning: Text = "",
  has_no_height: Bool = false,
  replacing: Text? = none,
  refusal: Refusal? = none,
}

// This outlasts the panel, so a look at the legend doesn't lose any typing.
var lesson = Lesson {}

fn begin(next: Lesson) {
  @lesson = next
  Window.focus(if next.phrase.is_empty() or next.has_no_height { "phrase" } else { "meaning" })
}

pub fn fill_in(word: Str) { begin(Lesson { phrase: word }) }

fn change(entry: Entry) {
  begin(Lesson {
    phrase: entry.phrase,
    meaning: entry.meaning else "",
    has_no_height: entry.meaning is none,
    replacing: entry.phrase,
  })
}

fn save() {
  meaning = if @lesson.has_no_height { none } else { some(@lesson.meaning) }
  workshop.teach(Entry(@lesson.phrase, meaning), @lesson.replacing) catch refusal {
    @lesson.refusal = refusal
    return
  }

  begin(Lesson {})
}

fn forget(phrase: Str) {
  workshop.forget(phrase)
  if @lesson.replacing == phrase { @lesson.replacing = none }
  @lesson.refusal = none
}

pub view WordsPanel() {
  entries = workshop.taught.entries

  <div class="stack" tabindex="-1">
    <LessonForm/>
    if entries.is_empty() {
      <p class="muted">"Nothing is taught yet."</p>
    } else {
      <p class="muted">"{entries.size} of {max_entries} phrases"</p>
      <ul class="list taught" aria-label="Taught phrases">
        for entry in entries key entry.phrase { <TaughtPhrase entry={entry}/> }
      </ul>
    }
  </div>
}

view LessonForm() {
  <form on.submit={save()}>
    <label>
      "Phrase"
      <WordField id="phrase" aria-label="Phrase" text={edit @lesson.phrase}/>
      <small>"One to three of the counter's words, such as “topy”."</small>
    </label>
    <label>
      "Meaning"
      <WordField
        id="meaning"
        aria-label="Meaning"
        disabled={@lesson.has_no_height}
        text={edit @lesson.meaning}
      />
      <small>"In the legend's words, such as “1.8 rubber”."</small>
    </label>
    <label><input type="checkbox" checked={edit @lesson.has_no_height}/>"No height"</label>
    if @lesson.refusal is some(refusal) {
      <small class="danger" role="alert">{refusal.reason()}</small>
    }
    <div class="row">
      if @lesson.replacing is none {
        <button>"Add phrase"</button>
      } else {
        <button>"Save change"</button>
        <button type="button" class="ghost" on.click={begin(Lesson {})}>"Cancel"</button>
      }
    </div>
  </form>
}

view WordField(edit text: Text, ...input) {
  <input autocomplete="off" autocapitalize="off" spellcheck="false" value={edit @text} .../>
}

view TaughtPhrase(entry: Entry) {
  <li>
    <div><b>{entry.phrase}</b>" "<small>{entry.meaning_label()}</small></div>
    <button
      class="ghost small icon"
      title="Change"
      aria-label="Change {entry.phrase}"
      on.click={change(entry)}
    >
      <Icon name={icons.pencil}/>
    </button>
    <button
      class="ghost small icon"
      title="Forget"
      aria-label="Forget {entry.phrase}"
      on.click={forget(entry.phrase)}
    >
      <Icon name={icons.trash}/>
    </button>
  </li>
}
