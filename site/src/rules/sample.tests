import ./plan { Plan }
import ./shelf
import ./keys

test "the sample has namesakes, and no letter that its alphabet lacks" {
  archive = ministry()
  plan = Plan(archive)
  expect plan.folders.size == 137
  expect shelf.namesakes(plan.folders).map(group => plan.folders[group[0]].new_title)
    == ["Eltai auyly", "Gauhar kenışı", "Jihaz tızımı"]
  order = keys.Order(archive.new_alphabet)
  expect plan.folders.flat_map(folder => order.lacking(folder.new_title)) == []
}
