// One floor as its drawing tool describes it. Nothing here checks that the items fit together.
import json { Json }
import ./geometry { Distance, Length, Point }
import ./names { Name }
import ./recipes { Target }
import ./refusal { Refusal }

const max_items = 30_000
const max_walls = 10_000

pub type Height = Int where 1 <= it <= 50_000  // in millimeters
pub type Passage = Int where 0 <= it <= 2_000
pub type Thickness = Int where 0 <= it <= 2_000

pub data Settings {
  height: Height,
  room_recipe: Name? = none,       // for a room whose label gives none, or that has no label
  wall_recipe: Name? = none,       // for a wall that gives none
  min_passage: Passage = 300,      // the narrowest way through that would be drawn on purpose
  wall_thickness: Thickness = 0,   // for a wall that gives none
  through_doorways: Bool = false,  // whether rooms' flooring runs on to the lines of their walls
}

pub type Item = wall(DrawnWall) | door(Door) | window(Window) | label(Label)

pub Item is Json { tag = :member("type") }

pub data DrawnWall {
  id: Name,
  from: Point,
  to: Point,
  recipe: Name? = none,
  thickness: Thickness?? = none,  // A null is read as `some(none)`, so that it can be refused.
} where thickness is not some(none), "a thickness can't be null"

// `offset` is the distance from the wall's `from` to the nearer edge of the opening.
pub data Door { id: Name, wall: Name, offset: Distance, width: Length, height: Height }

pub data Window {
  id: Name,
  wall: Name,
  offset: Distance,
  width: Length,
  height: Height,
  sill: Distance,  // above the floor
}

// A label names the room that it's in, and says that a room is meant to be there.
pub data Label { id: Name, at: Point, recipe: Name? = none }

// A door is measured as a window whose sill is on the floor.
pub type DrawnOpening = Window

fn Item.id(self) -> Name {
  match self {
    :wall(wall) => wall.id
    :door(door) => door.id
    :window(window) => window.id
    :label(label) => label.id
  }
}

// The parts of an edit take effect in this order. `put` replaces any item that has the same id.
pub data Edit { clear: Bool = false, remove: List<Name> = [], put: List<Item> = [] }

pub type Drawing { pub settings: Settings, items: Map<Name, Item> = Map() }

pub fn Drawing.new(take settings: Settings) -> Drawing { Drawing { settings } }

pub spec fn Drawing.with_doorways(self, through_doorways: Bool) -> Drawing {
  Drawing { ..self, settings: Settings { ..@settings, through_doorways } }
}

// If this fails, discard the drawing, since part of the edit may have been made.
pub fn Drawing.apply(edit self, change: Edit) {
  if change.clear { @items.clear() }
  for id in change.remove {
    if @items.swap_remove(id) is none { fail Refusal(:not_found, "there is no item {id}", [id]) }
  }

  var ids = Set<Name>()
  for item in change.put {
    id = item.id()
    if not ids.add(id) {
      fail Refusal(:bad_request, "two items have the id {id}", [id])
    }

    @items[id] = item
  }

  if @items.size > max_items {
    fail Refusal(:over_limit, "a floor may have {max_items} items")
  }

  if @items.count((_, item) => item is :wall(_)) > max_walls {
    fail Refusal(:over_limit, "a floor may have {max_walls} walls")
  }
}

pub fn Drawing.has_wall(self, id: Name) -> Bool { @items.get(id) is some(:wall(_)) }

pub fn Drawing.walls(self) -> List<DrawnWall> {
  @items.filter_map((_, item) => if item is :wall(wall) { some(wall) } else { none })
}

pub fn Drawing.openings(self) -> List<DrawnOpening> {
  @items.filter_map((_, item) => match item {
    :door(Door { id, wall, offset, width, height }) => {
      some(DrawnOpening { id, wall, offset, width, height, sill: 0 })
    }
    :window(window) => some(window)
    :wall(_) | :label(_) => none
  })
}

pub fn Drawing.labels(self) -> List<Label> {
  labels = @items.filter_map((_, item) => if item is :label(label) { some(label) } else { none })
  labels.sorted_by(label => label.id[..])
}

// Returns every recipe that the drawing names, and what it's given to.
pub fn Drawing.recipes(self) -> Set<(Name, Target)> {
  var named = Set<(Name, Target)>()
  if @settings.room_recipe is some(id) { named.add((id, :room)) }
  if @settings.wall_recipe is some(id) { named.add((id, :wall)) }
  for _, item in @items {
    match item {
      :wall(wall) => if wall.recipe is some(id) { named.add((id, :wall)) }
      :label(label) => if label.recipe is some(id) { named.add((id, :room)) }
      :door(_) | :window(_) => {}
    }
  }

  named
}
