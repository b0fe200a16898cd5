// One building's floors, at one revision. Revisions share the floors that didn't change.
import ./drawing { Drawing, Edit, Settings }
import ./measures { Basis, Takeoff }
import ./names { Name }
import ./recipes { Catalog, Material, Recipe, Target }
import ./refusal { Refusal }
import ./survey { Survey }

const max_floors = 200

pub type Floor {
  pub readonly name: Name,
  pub readonly survey: Survey,
  drawing: Drawing,
  recipes: Set<(Name, Target)>,
}

fn Floor.new(name: Name, take drawing: Drawing) -> Frozen<Floor> {
  Frozen.of(Floor { name, survey: Survey(drawing), recipes: drawing.recipes(), drawing })
}

pub type Change =
  | set_floor(Name, Settings)
  | draw(Name, Edit)
  | remove_floor(Name)
  | set_recipes(List<Material>, List<Recipe>)

pub type Plan {
  pub readonly name: Name,
  pub readonly series: Text,  // tells it from any earlier plan of that name, even before a restart
  pub readonly revision: Int = 0,
  pub readonly floors: List<Frozen<Floor>> = [],  // in the order that they were added
  pub readonly catalog: Frozen<Catalog>,
  pub readonly takeoff: Takeoff = Takeoff(),  // of all the floors
}

pub fn Plan.new(name: Name, series: Str) -> Plan {
  Plan { name, series, catalog: Frozen.of(Catalog.empty()) }
}

pub fn Plan.find_floor(self, name: Str) -> Size {
  @floors.find_where(floor => floor.name == name)
    else fail Refusal(:not_found, "there is no floor {name}")
}

pub fn Plan.is_complete(self) -> Bool { @floors.all(floor => floor.survey.problems.is_empty()) }

// Returns the next revision.
pub fn Plan.after(self, change: Change) -> Plan {
  var next = Plan { ..self, revision: @revision + 1 }
  match change {
    :set_floor(name, settings) => next.set_floor(name, settings)
    :draw(name, items) => next.redraw(@find_floor(name), drawing => drawing.apply(items))
    :remove_floor(name) => _ = next.floors.remove(@find_floor(name))
    :set_recipes(materials, recipes) => next.catalog = Frozen.of(Catalog(materials, recipes))
  }

  for floor in next.floors {
    for (recipe, target) in floor.recipes { next.catalog.check_recipe(recipe, target, floor.name) }
  }

  next.takeoff = add_up(next.floors)
  next
}

fn add_up(floors: [Frozen<Floor>]) -> Takeoff {
  claim every basis: Basis {
    result.total.of(basis) == floors.sum(floor => floor.survey.takeoff.total.of(basis))
  }

  var takeoff = Takeoff()
  for floor in floors { takeoff.add_all(floor.survey.takeoff) }
  takeoff
}

fn Plan.set_floor(edit self, name: Name, settings: Settings) {
  if @floors.find_where(floor => floor.name == name) is some(at) {
    return @redraw(at, drawing => drawing.settings = settings)
  }

  if @floors.size >= max_floors {
    fail Refusal(:over_limit, "a plan may have {max_floors} floors")
  }

  @floors.push(Floor(name, Drawing(settings)))
}

fn Plan.redraw(edit self, at: Size, change: fn(edit Drawing) fails Refusal) {
  var drawing = copy @floors[at].drawing
  change(edit drawing)
  @floors[at] = Floor(@floors[at].name, drawing)
}
