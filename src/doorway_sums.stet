// What `through_doorways` changes, and what it doesn't. All of this is for proofs, and none of it
// runs.
part of survey

// A room is the same, apart from what it gains along its sides.
spec fn gains_only_floor(plain: Survey, through: Survey, at: Size) -> Bool {
  match (plain.rooms.get(at), through.rooms.get(at), through.layout.rooms.get(at)) {
    (some(none), some(none), _) => true
    (some(some(a)), some(some(b)), some(room)) => a.label == b.label
      and a.recipe == b.recipe
      and a.measures.finish_area == b.measures.finish_area
      and a.measures.baseboard == b.measures.baseboard
      and b.measures.floor_area
        == a.measures.floor_area + room.sides.sum(
          side => gain_along(side, through.walls, through.layout, through.doorways)
        )
    else => false
  }
}

pub proof fn only_flooring_changes(drawing: Drawing) {
  claim if Survey(drawing.with_doorways(false)) returns plain
      and Survey(drawing.with_doorways(true)) returns through {
    plain.walls == through.walls
      and identical(plain.layout, through.layout)
      and identical(plain.findings, through.findings)
      and every at in 0..plain.rooms.size { gains_only_floor(plain, through, at) }
  }

  if Survey(drawing.with_doorways(false)) returns plain
      and Survey(drawing.with_doorways(true)) returns through {
    prove plain.walls == through.walls and identical(plain.layout, through.layout)
    prove plain.doorways is none
    prove every at, room in plain.rooms {
      if room is some(measured) { measured.measures.floor_area == plain.layout.rooms[at].area }
    }
  }
}
