// Writes tickets from generated values, since random text would hardly ever read.
import ./shoe { Material, Place }
import ./stance { Tolerances }
import ./words { Wish }

pub const loosest = Tolerances { level: 100, forward: 100, back: 100, build_up: 100 }

pub type Millimetres = Int where 1 <= it <= 8

pub type Draft =
  | swap(Place, Millimetres, Millimetres, Material)
  | add(Place, Millimetres)
  | peel(Place, Millimetres)
  | strip(Place, Millimetres)
  | ask(Place, Wish, Millimetres)

pub fn ticket_from(drafts: [Draft]) -> Text {
  "#1 Zoë\n" + drafts.map(draft => line_from(draft)).join("\n")
}

pub fn line_from(draft: Draft) -> Text {
  match draft {
    :swap(place, removed, added, material) =>
      "{name(place)} off {removed} on {added} {material.name}"
    :add(place, added) => "{name(place)} on {added}"
    :peel(place, removed) => "{name(place)} off {removed}"
    :strip(place, removed) => "{name(place)} off {removed} lift"
    :ask(place, wish, size) => "{name(place)} {wish.name} {size}"
  }
}

fn name(place: Place) -> Text { "{place.shoes.letter} {place.part.name}" }
