// How much of each material the recipes ask for. All of this is for proofs, and none of it runs.
part of recipes

// A recipe's id, and the measures that have it.
type Job = MapEntry<Name, Measures>

spec fn Catalog.uses_of(self, recipe: Name) -> [Use] {
  if @recipes.get(recipe) is some(found) { found.uses } else { [] }
}

// Every `per` in the catalog divides it, so each use takes a whole number of its parts.
spec fn Catalog.has_denominator(self, common: Int) -> Bool {
  common > 0 and every _, recipe in @recipes { all_divide(recipe.uses, common) }
}

spec fn all_divide(uses: [Use], common: Int) -> Bool {
  every use in uses { common % use.per.units == 0 }
}

// It's the measure times `amount` over `per`, where `common` parts make a millionth of a unit.
spec fn Use.parts(self, measures: Measures, common: Int) -> Int {
  millionths = measures.of(@of) * if @of is :baseboard | :framing_length { 1000 } else { 1 }
  millionths * @amount.units * (common / @per.units)
}

spec fn parts_used(material: Name, uses: [Use], measures: Measures, common: Int) -> Int {
  uses.sum(use => if use.material == material { use.parts(measures, common) } else { 0 })
}

spec fn Catalog.parts_needed(self, material: Name, jobs: [Job], common: Int) -> Int {
  jobs.sum(job => parts_used(material, @uses_of(job.key), job.value, common))
}

spec fn is_used(material: Name, uses: [Use], measures: Measures) -> Bool {
  uses.any(use => use.material == material and measures.of(use.of) > 0)
}

spec fn Catalog.needs(self, material: Name, jobs: [Job]) -> Bool {
  jobs.any(job => is_used(material, @uses_of(job.key), job.value))
}

spec fn Catalog.is_just_enough(self, quantity: Quantity, takeoff: Takeoff) -> Bool {
  material = @materials.get(quantity.material) else return false
  quantity.unit == material.unit and every common: Denominator {
    if @has_denominator(common.value) {
      needed = @parts_needed(quantity.material, takeoff.by_recipe.entry_list(), common.value)
      are_fewest(quantity.millionths.value(), common.value, needed)
        and are_fewest(quantity.packs.value(), material.pack.units * common.value, needed)
    }
  }
}

// ## Gathering the terms

spec fn terms_of(terms: Terms, material: Name) -> [Term] {
  if terms.get(material) is some(found) { found } else { [] }
}

spec fn Catalog.are_terms_for(self, terms: Terms, jobs: [Job]) -> Bool {
  (every id: Name { terms.has(id) == @needs(id, jobs) }) and every id: Name, common: Denominator {
    if @has_denominator(common.value) {
      exact.is_common_to(terms_of(terms, id), common.value)
        and exact.parts(terms_of(terms, id), common.value) == @parts_needed(id, jobs, common.value)
    }
  }
}

spec fn gained(before: Terms, after: Terms, uses: [Use], measures: Measures) -> Bool {
  (every id: Name {
    after.has(id) == (before.has(id) or is_used(id, uses, measures))
  })
    and (every id: Name, common: Denominator {
      exact.parts(terms_of(after, id), common.value)
        == exact.parts(terms_of(before, id), common.value)
          + parts_used(id, uses, measures, common.value)
    })
    and every id: Name, common: Denominator {
      if all_divide(uses, common.value) and exact.is_common_to(terms_of(before, id), common.value) {
        exact.is_common_to(terms_of(after, id), common.value)
      }
    }
}
