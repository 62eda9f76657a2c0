// Finds the layers that the shelf has no sheet for, and makes them up from those that it has.
import ./marks { Rewording }
import ./proposal { Proposal, layers_from, written }
import ./review { Review }
import ./shelf { Sheet, Shelf }
import ./ticket { Ticket }
import ./words { Span }

// A layer going on, and the sheet that it would be cut from.
pub data Missing { span: Span, sheet: Sheet, is_typed_lift: Bool }

// They're in the order that they're written. Only a ticket that's ready to cut has any.
pub fn missing_layers(review: Review, shelf: Shelf) -> List<Missing> {
  claim result.is_empty() == (review.verdict != :passes or is_all_stocked(review.ticket, shelf))
  claim every layer in result { not shelf.sheets.has(layer.sheet) }

  if review.verdict != :passes { return [] }

  var found = List<Missing>()
  for job in review.ticket.jobs() {
    for at, layer in job.added {
      sheet = Sheet { material: layer.material else continue, thickness: layer.thickness }
      if shelf.sheets.has(sheet) { continue }
      found.push(Missing { span: job.added_spans[at], sheet, is_typed_lift: layer.is_typed_lift })
    }
  }

  found
}

pub spec fn can_be_cut(review: Review, shelf: Shelf) -> Bool {
  opaque
  review.verdict == :passes and is_all_stocked(review.ticket, shelf)
}

// Each layer that goes on names no material, or else the shelf has that thickness of it.
pub spec fn is_all_stocked(ticket: Ticket, shelf: Shelf) -> Bool {
  opaque
  every job in ticket.jobs() {
    every layer in job.added {
      if layer.material is some(material) {
        shelf.sheets.has(Sheet { material, thickness: layer.thickness })
      }
    }
  }
}

// Puts the nearest stack in place of each layer. That takes some sheet of each one's material.
pub fn make_up(layers: [Missing], shelf: Shelf) -> Proposal? {
  if layers.is_empty() { return none }

  // A large shelf is slow to search, so that's done once for each sheet.
  var stacks = Map<Sheet, List<Sheet>>()
  for sheet in Set.of(layers.map(layer => layer.sheet)) {
    stacks[sheet] = try shelf.nearest_stack([sheet.material], sheet.thickness)
  }

  var proposal = Proposal { edits: layers.size }
  for layer in layers {
    stack = stacks.get(layer.sheet) else panic("each sheet has its stack")
    words = written(layers_from(stack, layer.is_typed_lift))
    proposal.rewordings.push(Rewording { span: layer.span, words })
    proposal.sheets.extend(stack)
  }

  proposal
}
