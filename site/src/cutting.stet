// Gathers what has to be cut for the tickets that pass.
import ./mm { Thickness }
import ./review { Review }
import ./shoe { Material, Part }

pub data Checked { name: Text, review: Review }

// All that's cut from one sort of sheet. `pieces` has an entry for each shoe.
pub data Cut {
  material: Material?,
  thickness: Thickness,
  pieces: List<Part> = [],
  tickets: List<Text> = [],
}

pub fn cuts_for(tickets: [Checked]) -> List<Cut> {
  var cuts = Map<(Material?, Thickness), Cut>()
  for ticket in tickets.filter(it => it.review.verdict == :passes) {
    for job in ticket.review.ticket.jobs() {
      for layer in job.added {
        (material, thickness) = (layer.material, layer.thickness)
        edit cut = cuts.get_or_insert((material, thickness), Cut { material, thickness })
        cut.pieces.grow_by(if job.place.shoes == :both { 2 } else { 1 }, job.place.part)
        if not cut.tickets.has(ticket.name) { cut.tickets.push(ticket.name) }
      }
    }
  }

  cuts.values()
    .sorted_by(cut => (cut.material.map(it => Int(it)) else Material.all.size, cut.thickness))
}
