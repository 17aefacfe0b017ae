import ./helpers { own_study }
import ./salvage { read_shelf }
import ./species { Species }

test "there's room for twelve populations, however many species have been changed" {
  var shelf = Shelf { studies: Species.all.map(species => Study(species).with_adults(77)) }

  for id in 0..12 { shelf.add(own_study(id, "Beach {id}")) }
  expect shelf.add(own_study(12, "Beach 12")) fails Refusal { .. }
  expect shelf.populations().map(it => it.id) == List.filled_by(12, id => id)
  expect read_shelf(json.encode(shelf)) == shelf
}

test "a population can't take another's name, but can respell its own, and keeps its place" {
  var shelf = Shelf { studies: [own_study(1, "Île Verte"), own_study(2, "Cove")] }
  expect shelf.add(own_study(3, "île verte")) fails Refusal { .. }
  expect shelf.update(own_study(2, "ÎLE VERTE")) fails Refusal { .. }
  shelf.update(own_study(1, "ÎLE VERTE"))
  expect shelf.populations().map(it => it.name) == ["ÎLE VERTE", "Cove"]
}

test "a late save doesn't bring back a population that has been deleted" {
  var shelf = Shelf {}
  expect shelf.update(own_study(1, "Cove")) fails Refusal { .. }
  expect shelf.studies.is_empty()
}
