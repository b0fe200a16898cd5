// Turns measures into quantities of materials.
import big { Nat }
import ./exact { Term }
import ./measures { Basis, Measure, Measures, Takeoff }
import ./names { Name }
import ./refusal { Refusal }

const max_materials = 1_000
const max_recipes = 200
const max_uses_in_a_recipe = 20

pub const places = 6  // of an Amount, and of a quantity as it's shown

pub type Millionths = Decimal(6)
pub type Amount = Millionths where 0 < it <= 1_000_000

// `pack` is how much is bought at a time, in the material's unit.
pub data Material { id: Name, unit: Name, pack: Amount }

// It takes `amount` of the material for every `per` meters, or square meters, of a measure.
pub data Use { material: Name, amount: Amount, per: Amount = 1, of: Basis }

pub data Recipe { id: Name, uses: List<Use> }

// What a recipe is given to.
pub type Target = room | wall

// Every material that a recipe uses is in the catalog.
pub type Catalog { materials: Map<Name, Material> = Map(), recipes: Map<Name, Recipe> = Map() }

pub fn Catalog.new(materials: [Material], recipes: [Recipe]) -> Catalog {
  if materials.size > max_materials or recipes.size > max_recipes {
    fail Refusal(:over_limit, "a plan may have {max_materials} materials and {max_recipes} recipes")
  }

  var catalog = Catalog.empty()
  for material in materials {
    if catalog.has_material(material.id) {
      fail Refusal(:bad_recipe, "two materials have the id {material.id}")
    }

    catalog.materials[material.id] = material
  }

  for recipe in recipes { catalog.add_recipe(recipe) }
  catalog
}

pub fn Catalog.empty() -> Catalog { Catalog {} }

fn Catalog.add_recipe(edit self, recipe: Recipe) {
  if @recipes.has(recipe.id) {
    fail Refusal(:bad_recipe, "two recipes have the id {recipe.id}")
  }

  if recipe.uses.size > max_uses_in_a_recipe {
    fail Refusal(:over_limit, "a recipe may have {max_uses_in_a_recipe} uses")
  }

  if recipe.uses.first_where(use => not @has_material(use.material)) is some(use) {
    fail Refusal(:bad_recipe, "recipe {recipe.id} uses {use.material}, which isn't a material")
  }

  @recipes[recipe.id] = recipe
}

pub fn Catalog.has_material(self, id: Name) -> Bool { @materials.has(id) }

pub fn Catalog.recipes_using(self, material: Name) -> Set<Name> {
  using = @recipes.values().filter(recipe => recipe.uses.any(use => use.material == material))
  Set.of(using.map(recipe => copy recipe.id))
}

// Refuses a recipe that's missing, or that goes by a measure which its target doesn't have. Either
// would quietly leave materials out.
pub fn Catalog.check_recipe(self, id: Name, target: Target, floor: Name) {
  recipe = @recipes.get(id)
    else fail Refusal(:bad_recipe, "floor {floor} needs recipe {id}, which isn't there")
  if recipe.uses.first_where(use => use.of.is_framing != (target is :wall)) is some(use) {
    fail Refusal(
      :bad_recipe,
      "floor {floor} gives recipe {id} to a {target.name}, which has no {use.of.name}",
    )
  }
}

// ## Quantities

// Both numbers are rounded up from the exact quantity.
pub data Quantity { material: Name, unit: Name, millionths: Nat, packs: Nat }

// Returns the materials that are needed, in the order of their ids.
pub fn Catalog.quantities(self, takeoff: Takeoff) -> List<Quantity> {
  var terms = Map<Name, List<Term>>()
  for id, measures in takeoff.by_recipe {
    for use in @recipes[id].uses {
      if measures.of(use.of) > 0 {
        terms.get_or_insert(use.material, []).push(use.term(measures))
      }
    }
  }

  terms.keys().sorted().map(id => {
    material = @materials[id]
    total = exact.sum(terms[id])
    Quantity {
      material: id,
      unit: material.unit,
      millionths: total.packs_of(1),
      packs: total.packs_of(material.pack.units),
    }
  })
}

// Returns how many millionths of its unit the material is needed for these measures.
fn Use.term(self, measures: Measures) -> Term {
  claim result.amount == @amount.units and result.per == @per.units
  claim result.measure.value()
    == measures.of(@of) * if @of is :baseboard | :framing_length { 1000 } else { 1 }

  scale = Nat.from_u64(u64(Int(10).pow(places - @of.places)))
  measure = Nat.from_u64(u64(measures.of(@of))).mul(scale)
  Term { measure, amount: @amount.units, per: @per.units }
}
