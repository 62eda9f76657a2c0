// The sheets in stock, and how to stack them to a thickness.
import json { Json }
import ./mm { Thickness }
import ./shoe { Layer, Material }

pub const max_sheets_in_stack = 3

pub data Sheet { material: Material, thickness: Thickness }
pub Sheet is Json

pub fn Sheet.makes(self, layer: Layer) -> Bool {
  layer.material == @material and layer.thickness == @thickness
}

pub data Shelf { sheets: List<Sheet> }
pub Shelf is Json

pub fn usual() -> Shelf {
  var shelf = Shelf { sheets: [] }
  shelf.restock(:rubber, [10, 18, 30, 40, 50, 60])
  shelf.restock(:leather, [20, 30, 40, 50])
  shelf.restock(:crepe, [30, 60, 80])
  shelf.restock(:eva, [20, 40, 60, 100])
  shelf.restock(:cork, [15, 30, 50])
  shelf
}

pub fn Shelf.thicknesses(self, material: Material) -> List<Thickness> {
  @sheets.filter(sheet => sheet.material == material).map(sheet => sheet.thickness).sorted()
}

// Where no material is named, any will do.
pub fn Shelf.has_sheet(self, material: Material?, thickness: Thickness) -> Bool {
  @sheets.any(sheet => {
    sheet.thickness == thickness and (material is none or material == sheet.material)
  })
}

// Replaces all the sheets of one material.
pub fn Shelf.restock(edit self, material: Material, thicknesses: [Thickness]) {
  @sheets.retain(sheet => sheet.material != material)
  for thickness in thicknesses {
    sheet = Sheet { material, thickness }
    if not @sheets.has(sheet) { @sheets.push(sheet) }
  }
}

// Of two sheets that are as close to `target`, the one whose material is listed first wins.
pub fn Shelf.nearest_sheet(self, materials: [Material], target: Int) -> Sheet? {
  stocked = materials.flat_map(material => @sheets.filter(sheet => sheet.material == material))
  stocked.min_by(sheet => (sheet.thickness - target).abs())
}

// The stack of one material that comes closest to `target`, thickest sheet first. Of two that are
// as close, the one with fewer glue lines wins, and then the one whose material is listed first.
// Within a material, it's then the one with the thickest last sheet.
pub fn Shelf.nearest_stack(self, materials: [Material], target: Int) -> List<Sheet>? {
  stacks = materials.filter_map(material => @nearest_stack_of(material, target))
  stacks.min_by(stack => ((total(stack) - target).abs(), stack.size))
}

// A large shelf has too many stacks to list, so this keeps only those with room for another sheet.
fn Shelf.nearest_stack_of(self, material: Material, target: Int) -> List<Sheet>? {
  var bases: List<List<Sheet>> = [[]]
  var best: List<Sheet>? = none, best_rank = (Int.max_value(), 0)
  for thickness in @thicknesses(material).reversed() {
    sheet = Sheet { material, thickness }
    for at in 0..bases.size {
      for count in 1..=max_sheets_in_stack - bases[at].size {
        size = bases[at].size + count
        rank = ((total(bases[at]) + count * thickness - target).abs(), size)
        if rank < best_rank {
          best = bases[at] + List.filled(count, sheet)
          best_rank = rank
        }

        if size < max_sheets_in_stack { bases.push(bases[at] + List.filled(count, sheet)) }
      }
    }
  }

  best
}

pub fn total(stack: [Sheet]) -> Int { stack.sum(sheet => Int(sheet.thickness)) }
