// Turns measures into quantities of materials.
part recipe_sums

import big { Nat }
import ./exact { Denominator, Term, are_fewest, hold_sum }
import ./measures { Basis, Measure, Measures, Takeoff }
import ./names { Name }
import ./refusal { Refusal }

const max_materials = 1_000
const max_recipes = 200
const max_uses_in_a_recipe = 20

pub const places = 6  // of an Amount, and of a quantity as it's shown

pub type Millionths = Decimal(6)
pub type Amount = Millionths where 0 < it <= 1_000_000

// `pack` is how much is bought at a time, in the material's unit.
pub data Material { id: Name, unit: Name, pack: Amount }

// It takes `amount` of the material for every `per` meters, or square meters, of a measure.
pub data Use { material: Name, amount: Amount, per: Amount = 1, of: Basis }

pub data Recipe { id: Name, uses: List<Use> }

// What a recipe is given to.
pub type Target = room | wall

// Every material that a recipe uses is in the catalog.
pub type Catalog { materials: Map<Name, Material> = Map(), recipes: Map<Name, Recipe> = Map() }

pub fn Catalog.new(materials: [Material], recipes: [Recipe]) -> Catalog {
  // It has the materials and recipes just as they were sent.
  claim if succeeds {
    materials.all(material => result.materials.get(material.id) == material)
      and recipes.all(recipe => result.recipes.get(recipe.id) == recipe)
  }

  if materials.size > max_materials or recipes.size > max_recipes {
    fail Refusal(:over_limit, "a plan may have {max_materials} materials and {max_recipes} recipes")
  }

  var catalog = Catalog.empty()
  for material in materials {
    if catalog.has_material(material.id) {
      fail Refusal(:bad_recipe, "two materials have the id {material.id}")
    }

    catalog.materials[material.id] = material
  }

  for recipe in recipes { catalog.add_recipe(recipe) }
  catalog
}

pub fn Catalog.empty() -> Catalog { Catalog {} }

fn Catalog.add_recipe(edit self, recipe: Recipe) {
  if @recipes.has(recipe.id) {
    fail Refusal(:bad_recipe, "two recipes have the id {recipe.id}")
  }

  if recipe.uses.size > max_uses_in_a_recipe {
    fail Refusal(:over_limit, "a recipe may have {max_uses_in_a_recipe} uses")
  }

  if recipe.uses.first_where(use => not @has_material(use.material)) is some(use) {
    fail Refusal(:bad_recipe, "recipe {recipe.id} uses {use.material}, which isn't a material")
  }

  @recipes[recipe.id] = recipe
}

pub fn Catalog.has_material(self, id: Name) -> Bool { @materials.has(id) }

pub fn Catalog.recipes_using(self, material: Name) -> Set<Name> {
  using = @recipes.values().filter(recipe => recipe.uses.any(use => use.material == material))
  Set.of(using.map(recipe => copy recipe.id))
}

// Refuses a recipe that's missing, or that goes by a measure which its target doesn't have. Either
// would quietly leave materials out.
pub fn Catalog.check_recipe(self, id: Name, target: Target, floor: Name) {
  recipe = @recipes.get(id)
    else fail Refusal(:bad_recipe, "floor {floor} needs recipe {id}, which isn't there")
  if recipe.uses.first_where(use => use.of.is_framing != (target is :wall)) is some(use) {
    fail Refusal(
      :bad_recipe,
      "floor {floor} gives recipe {id} to a {target.name}, which has no {use.of.name}",
    )
  }
}

// ## Quantities

type Terms = Map<Name, List<Term>>  // by material

// Both numbers are rounded up from the exact quantity.
pub data Quantity { material: Name, unit: Name, millionths: Nat, packs: Nat }

// Returns the materials that are needed, in the order of their ids. It calls `pause` often.
pub fn Catalog.quantities(self, takeoff: Takeoff, pause: fn() = exact.no_pause) -> List<Quantity> {
  // Each material that's needed is listed once, and no other is.
  claim every id: Name {
    result.any(each => each.material == id) == @needs(id, takeoff.by_recipe.entry_list())
  }

  claim every j in 0..result.size {
    every i in 0..j { result[i].material != result[j].material }
  }

  // I'm never short, and never buy a pack that I don't need.
  claim every quantity in result { @is_just_enough(quantity, takeoff) }

  terms = @terms_by_material(takeoff)
  terms.keys().sorted().map(id => @round_up(id, terms[id], pause))
}

fn Catalog.round_up(self, id: Name, terms: [Term], pause: fn()) -> Quantity {
  claim result.material == id and hold_sum(result.millionths, 1, terms)
  claim @materials.get(id) is some(sold)
    and result.unit == sold.unit
    and hold_sum(result.packs, sold.pack.units, terms)

  material = @materials[id]
  total = exact.sum(terms, pause)
  (millionths, packs) = (total.packs_of(1), total.packs_of(material.pack.units))

  // The quantity that's shown is rounded as if it were sold in packs of a millionth.
  proof exact.packs_hold_sum(millionths, 1, terms, total)
  proof exact.packs_hold_sum(packs, material.pack.units, terms, total)
  Quantity { material: id, unit: material.unit, millionths, packs }
}

fn Catalog.terms_by_material(self, takeoff: Takeoff) -> Terms {
  claim @are_terms_for(result, takeoff.by_recipe.entry_list())

  var terms = Terms()
  for id, measures in takeoff.by_recipe { add_terms(edit terms, @recipes[id].uses, measures) }
  terms
}

fn add_terms(edit terms: Terms, uses: [Use], measures: Measures) {
  claim gained(old terms, terms, uses, measures)

  for at, use in uses {
    invariant gained(old terms, terms, uses[..at], measures)

    if measures.of(use.of) > 0 {
      terms.get_or_insert(use.material, []).push(use.term(measures))
    }
  }
}

// Returns how many millionths of its unit the material is needed for these measures.
fn Use.term(self, measures: Measures) -> Term {
  claim result.amount == @amount.units and result.per == @per.units
  claim result.measure.value()
    == measures.of(@of) * if @of is :baseboard | :framing_length { 1000 } else { 1 }

  scale = Nat.from_u64(u64(Int(10).pow(places - @of.places)))
  measure = Nat.from_u64(u64(measures.of(@of))).mul(scale)
  Term { measure, amount: @amount.units, per: @per.units }
}
