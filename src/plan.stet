// One building's floors, at one revision.
import ./names { Name }
import ./refusal { Refusal }

const max_floors = 200

pub type Height = Int where 1 <= it <= 50_000  // in millimeters

pub data Floor { name: Name, height: Height }

pub type Plan {
  pub readonly revision: Int = 0,
  pub readonly floors: List<Floor> = [],  // in the order that they were added
}

pub fn Plan.new() -> Plan { Plan {} }

pub fn Plan.set_floor(edit self, name: Name, height: Height) {
  if @floors.find_where(floor => floor.name == name) is some(at) {
    @floors[at].height = height
  } else {
    if @floors.size >= max_floors {
      fail Refusal(:over_limit, "a plan may have {max_floors} floors")
    }

    @floors.push(Floor { name, height })
  }

  @revision += 1
}

pub fn Plan.remove_floor(edit self, name: Name) {
  at = @floors.find_where(floor => floor.name == name)
    else fail Refusal(:not_found, "there is no floor {name}")
  _ = @floors.remove(at)
  @revision += 1
}
