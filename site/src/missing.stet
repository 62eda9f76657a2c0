// Finds the layers that the shelf has no sheet for.
import ./review { Review }
import ./shelf { Sheet, Shelf }
import ./words { Span }

// A layer going on, and the sheet that it would be cut from.
pub data Missing { span: Span, sheet: Sheet, is_lift: Bool }

// They're in the order that they're written. Only a ticket that's ready to cut has any.
pub fn missing_layers(review: Review, shelf: Shelf) -> List<Missing> {
  if review.verdict != :passes { return [] }

  var found = List<Missing>()
  for job in review.ticket.jobs() {
    for at, layer in job.added {
      sheet = Sheet { material: layer.material else continue, thickness: layer.thickness }
      if shelf.sheets.has(sheet) { continue }
      found.push(Missing { span: job.added_spans[at], sheet, is_lift: layer.is_lift })
    }
  }

  found
}
