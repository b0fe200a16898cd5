// The lengths and areas that materials are bought by. They're whole millimeters and square
// millimeters, so adding them loses nothing.
import decimal
import ./names { Name }

// `places` is the number of digits that go after the point to give meters or square meters.
pub table Basis  | places: decimal.Places | is_framing: Bool {
  floor_area     | 6                      | false
  finish_area    | 6                      | false
  baseboard      | 3                      | false
  framing_length | 3                      | true
  framing_area   | 6                      | true
}

pub type Measure = Int where 0 <= it

pub data Measures {
  floor_area: Measure = 0,
  finish_area: Measure = 0,     // the sides of walls that face rooms, less the openings
  baseboard: Measure = 0,       // the length of those sides, less the openings that reach the floor
  framing_length: Measure = 0,  // the whole length of walls
  framing_area: Measure = 0,    // the area of walls, less the openings
}

pub fn Measures.of(self, basis: Basis) -> Measure {
  match basis {
    :floor_area => @floor_area
    :finish_area => @finish_area
    :baseboard => @baseboard
    :framing_length => @framing_length
    :framing_area => @framing_area
  }
}

pub fn Measures.add(edit self, other: Measures) {
  claim every basis: Basis { @of(basis) == (old self).of(basis) + other.of(basis) }

  @floor_area += other.floor_area
  @finish_area += other.finish_area
  @baseboard += other.baseboard
  @framing_length += other.framing_length
  @framing_area += other.framing_area
}

// The measures of some rooms and walls. Materials are worked out from these, and never by adding
// quantities that have been rounded.
pub type Takeoff {
  pub readonly total: Measures = Measures {},
  pub readonly by_recipe: Map<Name, Measures> = Map(),  // leaves out whatever has no recipe
}

// How much of a measure has this recipe.
pub spec fn Takeoff.under(self, recipe: Name, basis: Basis) -> Int {
  if @by_recipe.get(recipe) is some(measures) { measures.of(basis) } else { 0 }
}

pub fn Takeoff.new() -> Takeoff { Takeoff {} }

pub fn Takeoff.of(recipe: Name?, measures: Measures) -> Takeoff {
  claim result.total == measures
  claim every id: Name, basis: Basis {
    result.under(id, basis) == if recipe == id { measures.of(basis) } else { 0 }
  }

  var takeoff = Takeoff()
  takeoff.add(recipe, measures)
  takeoff
}

pub fn Takeoff.add(edit self, recipe: Name?, measures: Measures) {
  claim every basis: Basis {
    @total.of(basis) == (old @total).of(basis) + measures.of(basis)
  }

  claim every id: Name, basis: Basis {
    @under(id, basis)
      == (old self).under(id, basis) + if recipe == id { measures.of(basis) } else { 0 }
  }

  @total.add(measures)
  if recipe is some(id) { @by_recipe.get_or_insert(id, Measures {}).add(measures) }
}

pub fn Takeoff.add_all(edit self, other: Takeoff) {
  claim every basis: Basis {
    @total.of(basis) == (old @total).of(basis) + other.total.of(basis)
  }

  claim every id: Name, basis: Basis {
    @under(id, basis) == (old self).under(id, basis) + other.under(id, basis)
  }

  @total.add(other.total)
  for id, measures in other.by_recipe {
    invariant every each: Name, basis: Basis {
      @under(each, basis)
        == (old self).under(each, basis)
          + if _rest.has(each) { 0 } else { other.under(each, basis) }
    }

    @by_recipe.get_or_insert(id, Measures {}).add(measures)
  }
}
