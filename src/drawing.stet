// One floor as its drawing tool describes it. Nothing here checks that the items fit together.
import json { Json }
import ./geometry { Point }
import ./names { Name }
import ./refusal { Refusal }

const max_items_of_a_type = 10_000

pub type Height = Int where 1 <= it <= 50_000  // in millimeters

pub data Settings { height: Height }

pub type Item = wall(DrawnWall)

pub Item is Json { tag = :member("type") }

pub data DrawnWall { id: Name, from: Point, to: Point }

fn Item.id(self) -> Name {
  match self {
    :wall(wall) => wall.id
  }
}

// The parts of an edit take effect in this order. `put` replaces any item that has the same id.
pub data Edit { clear: Bool = false, remove: List<Name> = [], put: List<Item> = [] }

pub type Drawing { pub settings: Settings, items: Map<Name, Item> = Map() }

pub fn Drawing.new(take settings: Settings) -> Drawing { Drawing { settings } }

// If this fails, discard the drawing, since part of the edit may have been made.
pub fn Drawing.apply(edit self, change: Edit) {
  if change.clear { @items.clear() }
  for id in change.remove {
    if @items.swap_remove(id) is none { fail Refusal(:not_found, "there is no item {id}", [id]) }
  }

  var ids = Set<Name>()
  for item in change.put {
    id = item.id()
    if not ids.add(id) {
      fail Refusal(:bad_request, "two items have the id {id}", [id])
    }

    @items[id] = item
  }

  if @items.size > max_items_of_a_type {
    fail Refusal(:over_limit, "a floor may have {max_items_of_a_type} walls")
  }
}

pub fn Drawing.walls(self) -> List<DrawnWall> {
  @items.filter_map((_, item) => match item {
    :wall(wall) => some(wall)
  })
}
