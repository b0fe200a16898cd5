// What's behind a total, a line at a time. Each floor gives its rooms, each followed by the sides
// of walls that it faces, and then the walls whose framing is counted.
import json
import ./geometry { Span }
import ./handles { Scope }
import ./measures { Basis, Takeoff }
import ./names { Name }
import ./plan { Plan }
import ./refusal { Refusal }
import ./replies
import ./walls { Wall }

type Step =
  | start
  | floor(Size)
  | room(floor: Size, at: Size)
  | side(floor: Size, room: Size, at: Size)
  | wall(floor: Size, at: Size)
  | done
  | ended

pub type Trace {
  id: Int,
  plan: Frozen<Plan>,
  scope: Scope,
  only_recipes: Set<Name>?,  // those that use the material, if just one is traced
  step: Step = :start,
}
  // It keeps to the revision that it began with.
  claim every method { identical(@plan, old @plan) }

pub fn Trace.new(id: Int, plan: Frozen<Plan>, scope: Scope, material: Name?) -> Trace {
  if not scope.is_in(plan) { fail Refusal(:not_found, "that revision has no such total") }
  if material is some(name) and not plan.catalog.has_material(name) {
    fail Refusal(:not_found, "there is no material {name}")
  }

  Trace { id, plan, scope, only_recipes: material.map(name => plan.catalog.recipes_using(name)) }
}

pub fn Trace.has_ended(self) -> Bool { @step is :ended }

// Does a small amount of work, and returns the line that it makes, if any.
pub fn Trace.advance(edit self) -> json.Writer? uses nothing {
  step = @step
  @step = @step_after(step)
  match step {
    :start => replies.begin(@id, "start").put("revision", @plan.revision)
    :room(floor, at) if @includes_room(floor, at) => {
      replies.with_room(replies.on_floor(@id, "room", @plan, floor), @plan, floor, at)
    }
    :side(floor, room, at) => @side_line(floor, room, at)
    :wall(floor, at) => @wall_line(floor, at)
    :done => replies.begin(@id, "done").put("revision", @plan.revision)
    :floor(_) | :room(_, _) | :ended => none
  }
}

// ## The order of the lines

fn Trace.step_after(self, step: Step) -> Step {
  match step {
    :start => match @scope {
      :building => :floor(0)
      :floor(floor) => :floor(floor)
      :room(floor, room) => :room(floor, room)
    }
    :floor(floor) => if floor < @plan.floors.size { @from_room(floor, 0) } else { :done }
    :room(floor, at) if @includes_room(floor, at) => :side(floor, at, 0)
    :room(floor, at) => @after_room(floor, at)
    :side(floor, room, at) => {
      side_count = @plan.floors[floor].survey.layout.rooms[room].sides.size
      if at + 1 < side_count { :side(floor, room, at + 1) } else { @after_room(floor, room) }
    }
    :wall(floor, at) => @from_wall(floor, at + 1)
    :done | :ended => :ended
  }
}

fn Trace.after_room(self, floor: Size, room: Size) -> Step {
  if @scope is :room(_, _) { :done } else { @from_room(floor, room + 1) }
}

fn Trace.from_room(self, floor: Size, at: Size) -> Step {
  if at < @plan.floors[floor].survey.rooms.size { :room(floor, at) } else { @from_wall(floor, 0) }
}

fn Trace.from_wall(self, floor: Size, at: Size) -> Step {
  if at < @plan.floors[floor].survey.walls.size { return :wall(floor, at) }
  if @scope is :building { :floor(floor + 1) } else { :done }
}

fn Trace.includes_room(self, floor: Size, at: Size) -> Bool {
  @plan.floors[floor].survey.rooms[at] is some(room) and @includes(room.recipe)
}

fn Trace.includes(self, recipe: Name?) -> Bool {
  wanted = @only_recipes else return true
  recipe is some(id) and wanted.has(id)
}

// ## The lines

fn Trace.side_line(self, floor: Size, room: Size, at: Size) -> json.Writer {
  survey = @plan.floors[floor].survey
  side = survey.layout.rooms[room].sides[at]
  segment = survey.layout.segments[side.segment]
  wall = survey.walls[segment.wall]
  placed = replies.on_floor(@id, "side", @plan, floor)
    .put("room", room + 1)
    .put("wall", wall.id)
    .text("facing", survey.layout.facing(side).name)
    .put("from", survey.layout.start_of(side))
    .put("to", survey.layout.end_of(side))
    .put("openings", if segment.face is :side { openings_in(wall, segment.run.span) } else { [] })
  measured =
    replies.with_measures(placed, wall.finishes_of_segment(segment), [:finish_area, :baseboard])
  doorways = survey.doorways else return measured
  gained = doorways.area_along(side, survey.walls, survey.layout)
  measured.decimal("doorway_area", gained, Basis.floor_area.places)
}

fn Trace.wall_line(self, floor: Size, at: Size) -> json.Writer? {
  wall = @plan.floors[floor].survey.walls[at]
  if not @includes(wall.recipe) { return none }

  placed = replies.on_floor(@id, "wall", @plan, floor)
    .put("wall", wall.id)
    .put("from", wall.run.start())
    .put("to", wall.run.end())
    .put("thickness", wall.thickness)
    .put("openings", openings_in(wall, wall.run.span))
    .put("recipe", wall.recipe)
  framing = wall.framing()
  measured = replies.with_measures(placed, framing, [:framing_length, :framing_area])
  replies.with_materials(measured, @plan.catalog.quantities(Takeoff.of(wall.recipe, framing)))
}

fn openings_in(wall: Wall, span: Span) -> List<Name> {
  wall.openings.filter(each => each.span.overlap(span) > 0).map(each => copy each.id).sorted()
}
