// Writes tickets and shelves from generated values, since random text would hardly ever read.
import ./glossary { Entry, Glossary }
import ./mm { Thickness }
import ./phrases { Phrasebook }
import ./shelf { Sheet, Shelf }
import ./shoe { Layer, Material, Place }
import ./stance { Tolerances }
import ./ticket { read_ticket }
import ./words { Wish }

pub const loosest = Tolerances { level: 100, forward: 100, back: 100, build_up: 100 }

pub type Millimetres = Int where 1 <= it <= 8
pub type Tenths = Int where 1 <= it <= 80

// Most sizes are small, and many are whole, so that lines often cancel out or can be mended.
pub type Gauge = whole(Millimetres) | fine(Tenths) | wide(Thickness)

pub fn Gauge.thickness(self) -> Thickness {
  match self {
    :whole(millimetres) => millimetres * 10
    :fine(tenths) => tenths
    :wide(thickness) => thickness
  }
}

// Only one layer in three is a lift, since a lift often rules out every fix.
pub type Ply = plain(Gauge) | named(Gauge, Material) | lift(Gauge, Material?)

pub fn Ply.layer(self) -> Layer {
  match self {
    :plain(gauge) => Layer { thickness: gauge.thickness() }
    :named(gauge, material) => Layer { thickness: gauge.thickness(), material }
    :lift(gauge, material) => Layer { thickness: gauge.thickness(), material, is_typed_lift: true }
  }
}

pub type Plies = List<Ply> where 1 <= it.size <= 4

pub type Draft =
  | swap(place: Place, removed: Plies, added: Plies, is_on_first: Bool)
  | add(Place, Plies)
  | peel(Place, Plies)
  | ask(Place, Wish, Ply)

pub fn ticket_from(drafts: [Draft]) -> Text {
  "#1 Zoë\n" + drafts.map(draft => line_from(draft)).join("\n")
}

pub fn line_from(draft: Draft) -> Text {
  match draft {
    :swap(place, removed, added, false) => "{name(place)} off {typed(removed)} on {typed(added)}"
    :swap(place, removed, added, true) => "{name(place)} on {typed(added)} off {typed(removed)}"
    :add(place, added) => "{name(place)} on {typed(added)}"
    :peel(place, removed) => "{name(place)} off {typed(removed)}"
    :ask(place, wish, ply) => "{name(place)} {wish.name} {typed([ply])}"
  }
}

fn name(place: Place) -> Text { "{place.shoes.letter} {place.part.name}" }

// This doesn't use the program's own way of writing a layer, so that the two check each other.
fn typed(plies: [Ply]) -> Text {
  plies
    .map(ply => {
      layer = ply.layer()
      var words = "{layer.thickness / 10}"
      if layer.thickness % 10 != 0 { words.add(".{layer.thickness % 10}") }
      if layer.material is some(material) { words.add(" {material.name}") }
      if layer.is_typed_lift { words.add(" lift") }
      words
    })
    .join(" + ")
}

// Lines that put back just what they take off, so that most such tickets are ready to cut.
pub fn like_for_like(repairs: [(Place, Plies)]) -> Text {
  ticket_from(repairs.first_items(3).map(it => Draft.swap(it.0, it.1, it.1, false)))
}

// The owner's rule for a build-up that comes off by name, as a change to what's typed.
pub fn with_lifts_typed(drafts: [Draft]) -> List<Draft> {
  drafts.map(draft => match draft {
    :swap(place, removed, added, is_on_first) =>
      Draft.swap(place, removed.map(ply => as_listed(ply, place, drafts)), added, is_on_first)
    :peel(place, removed) => Draft.peel(place, removed.map(ply => as_listed(ply, place, drafts)))
    else => draft
  })
}

fn as_listed(ply: Ply, place: Place, drafts: [Draft]) -> Ply {
  :named(gauge, material) = ply else return ply
  for draft in drafts {
    :ask(listed_at, :keep | :drop, listed) = draft else continue
    if (listed_at.part, place.part) is (:heel, :sole) | (:sole, :heel) { continue }
    if listed.layer().thickness == gauge.thickness() and listed.layer().material == material {
      return :lift(gauge, material)
    }
  }

  ply
}

// A request, and work that takes off a layer just like it. Drawn lines would seldom match by
// chance.
pub data Namesake {
  wish: Wish,
  listed_at: Place,
  elsewhere: Place?,
  gauge: Gauge,
  material: Material,
  tread: Ply?,
  added: Plies?,
}

pub fn Namesake.drafts(self) -> List<Draft> {
  (layer, place) = (Ply.named(@gauge, @material), @elsewhere else @listed_at)
  removed: Plies = if @tread is some(tread) { [layer, tread] } else { [layer] }
  work: Draft = match @added {
    some(added) => :swap(place, removed, added, false)
    none => :peel(place, removed)
  }

  [:ask(@listed_at, @wish, layer), work]
}

pub type Stock = List<(Material, Gauge)> where it.size <= 30

pub fn shelf_from(stock: Stock) -> Shelf {
  var stocked = Shelf { sheets: [] }
  for material in Material.all {
    stocked.restock(material, stock.filter(it => it.0 == material).map(it => it.1.thickness()))
  }

  stocked
}

// A shelf on which none of a ticket's layers is missing.
pub fn shelf_for(text: Str) -> Shelf {
  layers = read_ticket(text).jobs().flat_map(job => job.added)
  Shelf {
    sheets: layers.filter_map(it => Sheet { material: try it.material, thickness: it.thickness }),
  }
}

pub type Run = Int where 1 <= it <= 7

// What the counter does with the next few words of a line.
pub type Habit = types(Run) | shortens(Run) | shouts(Run)

// Goes the other way from the program: it makes up a phrase for some runs of a ticket's words, and
// teaches it. Returns the ticket with those phrases in it, and a last line of no height.
pub fn in_counter_words(text: Str, habits: [Habit]) -> (Text, Phrasebook) {
  var taught = Glossary(), rows = List<Text>(), turn = 0
  taught.teach(Entry("wax", none))
  for row in text.split('\n') {
    if habits.is_empty() or row.starts_with("#") {
      rows.push(row)
      continue
    }

    var left = row.words().list(), written = List<Text>()
    while not left.is_empty() {
      habit = habits[turn % habits.size]
      turn += 1
      most = match habit {
        :types(run) | :shortens(run) | :shouts(run) => run
      }

      size = if left[0] is "L" | "R" | "B" { 1 } else { min(most, left.size) }
      meaning = left[..size].join(" ")
      left.remove_range(0, size)
      phrase = "é {"x".repeat(taught.entries.size)}"
      if habit is not :types(_) { taught.teach(Entry(phrase, meaning)) }
      written.push(match habit {
        :types(_) => meaning
        :shortens(_) => phrase
        :shouts(_) => phrase.upper_ascii().replace("é", "É ")
      })
    }

    rows.push(written.join(" "))
  }

  ("{rows.join("\n")}\nL wax", Phrasebook(taught))
}
