// A way to reword a ticket, and the fix that it becomes if it keeps every rule.
import ./marks { Rewording }
import ./mm
import ./pair { Pair }
import ./shelf { Sheet }
import ./shoe { Layer }

// `rewordings` are of the spelled-out ticket. The fields after `sheets` are only for ranking.
pub data Proposal {
  rewordings: List<Rewording> = [],
  sheets: List<Sheet> = [],
  stack_swaps: List<Swap> = [],
  edits: Int = 0,
  is_exact_side: Bool = false,  // It changes a side, and leaves every spot just as asked.
}

// Other sheets in place of a job's new layer number `at`.
pub data Swap {
  at: Int,
  sheets: List<Sheet>,
  changes_material: Bool,
  recuts_build_up: Bool,    // The typed layer was just the build-up that has to go on.
  matches_old_layer: Bool,  // The one new sheet is as thick as a layer that comes off.
}

pub data Fix {
  proposal: Proposal,
  text: Text,          // The whole ticket, as it will be.
  pieces: List<Text>,  // The same, piece for piece with the marked-up ticket.
  pair: Pair,
}

pub fn layers_from(stack: [Sheet], is_typed_lift: Bool) -> List<Layer> {
  stack.map(sheet => Layer { thickness: sheet.thickness, material: sheet.material, is_typed_lift })
}

// The layers in shorthand, as a proposal writes them.
pub fn written(layers: [Layer]) -> Text {
  layers
    .map(layer => {
      material = layer.material.map(it => " {it.name}") else ""
      "{mm.plain(layer.thickness)}{material}{if layer.is_typed_lift { " lift" } else { "" }}"
    })
    .join(" + ")
}
