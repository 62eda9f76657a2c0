fn stacked(material: Material, target: Int) -> List<Thickness>? {
  (try usual().nearest_stack([material], target)).map(sheet => sheet.thickness)
}

expect stacked(:rubber, 60) == some([60])
expect stacked(:cork, 80) == some([50, 30])
expect stacked(:cork, 31) == some([30])
expect stacked(:cork, 900) == some([50, 50, 50])

expect usual().nearest_stack([:cork, :eva, :rubber], 40)
  == some([Sheet { material: :eva, thickness: 40 }])

expect Shelf { sheets: [] }.nearest_stack(Material.all, 40) is none

test "a stack is from the shelf, and no one, two or three sheets come closer" (
  a: Thickness,
  b: Thickness,
  c: Thickness,
  d: Thickness,
  target: Thickness,
) {
  var shelf = usual()
  shelf.restock(:eva, [a, b, c, d])
  stack = shelf.nearest_stack([:eva], target) else panic("there's EVA on the shelf")
  expect 1 <= stack.size <= 3
  expect stack.all(sheet => sheet.material == :eva and shelf.sheets.has(sheet))

  choices: List<Int> = [0, a, b, c, d]
  for first in choices[1..] {
    for second in choices {
      for third in choices {
        expect (first + second + third - target).abs() >= (total(stack) - target).abs()
      }
    }
  }
}

test "a shelf with hundreds of thicknesses is still searched in good time" {
  var shelf = usual()
  shelf.restock(:eva, List.filled_by(400, at => Thickness(2 * at + 1)))
  expect shelf.nearest_stack([:eva], 2001).map(stack => total(stack)) == 2001
}
