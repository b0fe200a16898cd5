const stud = Material { id: "stud", unit: "piece", pack: 1 }
const paint = Material { id: "paint", unit: "L", pack: 2.5 }

fn studs_every(spacing: Amount) -> Recipe {
  Recipe {
    id: "{spacing}",
    uses: [Use { material: "stud", amount: 1, per: spacing, of: :framing_length }],
  }
}

fn shown(catalog: Catalog, parts: [(Name, Measures)]) -> List<Text> {
  var takeoff = Takeoff()
  for (recipe, measures) in parts { takeoff.add(recipe, measures) }
  catalog.quantities(takeoff).map(each => "{each.material} {each.millionths} {each.packs}")
}

test "rates that have no exact decimal add up across recipes" {
  wide = studs_every(0.6)
  narrow = studs_every(0.3)
  catalog = Catalog([stud, paint], [wide, narrow])
  meter = Measures { framing_length: 1000 }
  expect shown(catalog, [(wide.id, meter)]) == ["stud 1666667 2"]
  expect shown(catalog, [(narrow.id, meter)]) == ["stud 3333334 4"]
  expect shown(catalog, [(wide.id, meter), (narrow.id, meter)]) == ["stud 5000000 5"]
}

test "one material may go by a length and by an area" {
  uses: List<Use> = [
    Use { material: "paint", amount: 2, per: 12, of: :finish_area },
    Use { material: "paint", amount: 0.05, of: :baseboard },
  ]
  catalog = Catalog([paint], [Recipe { id: "plain", uses }])
  room = Measures { finish_area: 27_000_000, baseboard: 10_000 }
  expect shown(catalog, [("plain", room)]) == ["paint 5000000 2"]
  expect shown(catalog, [("plain", room), ("plain", Measures { finish_area: 1 })])
    == ["paint 5000001 3"]
  expect shown(catalog, [("plain", Measures { floor_area: 5 })]) == []
}

test "a catalog that's ambiguous or incomplete is refused" {
  recipe = studs_every(0.6)
  expect Catalog([stud, stud], []) fails Refusal { code: :bad_recipe, .. }
  expect Catalog([stud], [recipe, recipe]) fails Refusal { code: :bad_recipe, .. }
  expect Catalog([paint], [recipe]) fails Refusal { code: :bad_recipe, .. }
}

test "a catalog that's one over a limit is refused" {
  recipe = studs_every(0.6)
  materials = List.filled_by(1001, at => Material { ..stud, id: "{at}" })
  recipes = List.filled_by(201, at => Recipe { ..recipe, id: "{at}" })
  long = Recipe { ..recipe, uses: List.filled(21, recipe.uses[0]) }
  expect Catalog(materials, []) fails Refusal { code: :over_limit, .. }
  expect Catalog([stud], recipes) fails Refusal { code: :over_limit, .. }
  expect Catalog([stud], [long]) fails Refusal { code: :over_limit, .. }
}
