// The spots on a pair of shoes, and the layers that are found there.
import json { Json }
import ./mm { Thickness }

pub type Side = left | right

// The two points where a shoe meets the ground.
pub type Zone = heel | ball

// One heel or ball.
pub data Spot { side: Side, zone: Zone }

pub const spots: List<Spot> = [
  Spot { side: :left, zone: :heel },
  Spot { side: :left, zone: :ball },
  Spot { side: :right, zone: :heel },
  Spot { side: :right, zone: :ball },
]

// Which shoes a line of a ticket is about.
pub table Shoes | letter: Str {
  left          | "L"
  right         | "R"
  both          | "B"
}

pub table includes(shoes: Shoes, side: Side) -> Bool {
  :left or :both  | :left  => true
  :right or :both | :right => true
  _               | _      => false
}

// A sole is a half sole, under the ball. A full one runs from toe to heel.
pub type Part = heel | sole | full

pub table reaches(part: Part, zone: Zone) -> Bool {
  :heel or :full | :heel => true
  :sole or :full | :ball => true
  _              | _     => false
}

// The side and the part that a line names, which cover one, two or four spots.
pub data Place { shoes: Shoes, part: Part }

pub fn Place.covers(self, spot: Spot) -> Bool {
  includes(@shoes, spot.side) and reaches(@part, spot.zone)
}

pub table Material | label: Str {
  rubber           | "Rubber"
  leather          | "Leather"
  crepe            | "Crepe"
  eva              | "EVA"
  cork             | "Cork"
}

pub Material is Json

// A layer as it's typed. A lift belongs to a customer's build-up, and a tread takes the wear. One
// that comes off may be judged a lift without the word, which `Ticket.counts_as_lift` decides.
pub data Layer { thickness: Thickness, material: Material? = none, is_typed_lift: Bool = false }

pub fn Layer.is_packing(self) -> Bool { @material is some(:cork | :eva) }

pub fn Layer.is_typed_tread(self) -> Bool { not @is_typed_lift and not @is_packing() }

pub fn height(layers: [Layer]) -> Int { layers.sum(layer => Int(layer.thickness)) }
