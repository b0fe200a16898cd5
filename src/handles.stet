// A handle names one total of one revision. It's written as plan/series/revision/floor/room, which
// ends sooner for a floor or a building, so the server stores nothing for each one.
import ./names { Name }
import ./plan { Plan }

pub type Scope = building | floor(Size) | room(floor: Size, room: Size)  // by their positions

pub data Handle { plan: Name, series: Text, revision: Int, scope: Scope }

pub fn Handle.to(plan: Plan, scope: Scope) -> Handle {
  Handle { plan: plan.name, series: plan.series, revision: plan.revision, scope }
}

pub Handle is Shown, FromText {
  misfit = "must be a handle that the server gave"

  fn text(self) -> Text {
    building = "{@plan.percent_encode()}/{@series}/{@revision}"
    match @scope {
      :building => building
      :floor(floor) => "{building}/{floor + 1}"
      :room(floor, room) => "{building}/{floor + 1}/{room + 1}"
    }
  }

  fn read(text: Str) -> Handle? {
    parts = text.split('/').list()
    [plan, series, revision, ..] = parts else return none
    scope: Scope = match parts[3..] {
      [] => :building
      [floor] => :floor(try position(floor))
      [floor, room] => :room(try position(floor), try position(room))
      else => return none
    }

    Handle {
      plan: try Name.of(try plan.percent_decode()),
      series,
      revision: try revision.parse_digits(10),
      scope,
    }
  }
}

fn position(number: Str) -> Size? { Size.of((try number.parse_digits(10)) - 1) }

// Returns whether totals of this plan would have a line for the scope.
pub fn Scope.is_in(self, plan: Plan) -> Bool {
  match self {
    :building => true
    :floor(floor) => floor < plan.floors.size
    :room(floor, room) => plan.floors.get(floor)?.survey.rooms.get(room) is some(some(_))
  }
}
