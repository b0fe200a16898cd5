// One building's floors, at one revision. Revisions share the floors that didn't change.
import ./drawing { Drawing, Edit, Settings }
import ./measures { Basis, Takeoff }
import ./names { Name }
import ./recipes { Catalog, Material, Recipe, Target }
import ./refusal { Refusal }
import ./survey { Survey }

const max_floors = 200

pub type Floor {
  pub readonly name: Name,
  pub readonly survey: Survey,
  drawing: Drawing,
  recipes: Set<(Name, Target)>,
}
  // No edit leaves a floor with the survey of an earlier drawing.
  claim identical(@survey, Survey(@drawing))
  claim @survey.is_complete() == @survey.lacks_nothing(@drawing.labels())

fn Floor.new(name: Name, take drawing: Drawing) -> Frozen<Floor> {
  Frozen.of(Floor { name, survey: Survey(drawing), recipes: drawing.recipes(), drawing })
}

pub type Change =
  | set_floor(Name, Settings)
  | draw(Name, Edit)
  | remove_floor(Name)
  | set_recipes(List<Material>, List<Recipe>)

spec fn Change.floor(self) -> Name? {
  match self {
    :set_floor(name, _) | :draw(name, _) | :remove_floor(name) => name
    :set_recipes(_, _) => none
  }
}

pub type Plan {
  pub readonly name: Name,
  pub readonly series: Text,  // tells it from any earlier plan of that name, even before a restart
  pub readonly revision: Int = 0,
  pub readonly floors: List<Frozen<Floor>> = [],  // in the order that they were added
  pub readonly catalog: Frozen<Catalog>,
  pub readonly takeoff: Takeoff = Takeoff(),  // of all the floors
}
  claim counts_each_once(@takeoff, @floors)

// Each floor counts once in the measures that are shown, and once in those that are bought by.
spec fn counts_each_once(takeoff: Takeoff, floors: [Frozen<Floor>]) -> Bool {
  every basis: Basis {
    takeoff.total.of(basis) == floors.sum(floor => floor.survey.takeoff.total.of(basis))
      and every id: Name {
        takeoff.under(id, basis) == floors.sum(floor => floor.survey.takeoff.under(id, basis))
      }
  }
}

pub fn Plan.new(name: Name, series: Str) -> Plan {
  Plan { name, series, catalog: Frozen.of(Catalog.empty()) }
}

pub fn Plan.find_floor(self, name: Str) -> Size {
  @floors.find_where(floor => floor.name == name)
    else fail Refusal(:not_found, "there is no floor {name}")
}

pub fn Plan.is_complete(self) -> Bool {
  claim result == every floor in @floors { floor.survey.lacks_nothing(floor.drawing.labels()) }

  @floors.all(floor => floor.survey.is_complete())
}

// Returns the next revision.
pub fn Plan.after(self, change: Change) -> Plan {
  claim if succeeds {
    result.name == @name and result.series == @series and result.revision == @revision + 1
  }

  // An edit of one floor never loses or changes another, and new recipes change no floor.
  claim if succeeds {
    every floor in @floors {
      change.floor() == floor.name or any kept in result.floors { identical(kept, floor) }
    }
  }

  claim if succeeds and change is not :set_recipes(_, _) { identical(result.catalog, @catalog) }

  var floors = copy @floors, catalog = copy @catalog
  match change {
    :set_floor(name, settings) => set_floor(edit floors, name, settings)
    :draw(name, items) => redraw(edit floors[@find_floor(name)], drawing => drawing.apply(items))
    :remove_floor(name) => _ = floors.remove(@find_floor(name))
    :set_recipes(materials, recipes) => catalog = Frozen.of(Catalog(materials, recipes))
  }

  for floor in floors {
    for (recipe, target) in floor.recipes { catalog.check_recipe(recipe, target, floor.name) }
  }

  Plan {
    name: @name,
    series: @series,
    revision: @revision + 1,
    takeoff: add_up(floors),
    floors,
    catalog,
  }
}

fn add_up(floors: [Frozen<Floor>]) -> Takeoff {
  claim counts_each_once(result, floors)

  var takeoff = Takeoff()
  for floor in floors { takeoff.add_all(floor.survey.takeoff) }
  takeoff
}

fn set_floor(edit floors: List<Frozen<Floor>>, name: Name, settings: Settings) {
  if floors.find_where(floor => floor.name == name) is some(at) {
    return redraw(edit floors[at], drawing => drawing.settings = settings)
  }

  if floors.size >= max_floors {
    fail Refusal(:over_limit, "a plan may have {max_floors} floors")
  }

  floors.push(Floor(name, Drawing(settings)))
}

fn redraw(edit floor: Frozen<Floor>, change: fn(edit Drawing) fails Refusal) {
  var drawing = copy floor.drawing
  change(edit drawing)
  floor = Floor(floor.name, drawing)
}
