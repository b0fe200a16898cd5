// A building's totals, a line at a time. Each floor gives its problems, its rooms and then its own
// total, and the building's comes last.
import json
import ./exact
import ./findings { Problem }
import ./handles { Handle, Scope }
import ./measures { Basis, Takeoff }
import ./plan { Floor, Plan }
import ./replies
import ./survey { Survey }

const max_recipes_to_sum_inline = 20

type Step = start | problem(floor: Size, at: Size) | room(floor: Size, at: Size) | building | ended

pub type Totals { pub readonly id: Int, plan: Frozen<Plan>, step: Step = :start }
  // It keeps to the revision that it began with.
  claim every method { identical(@plan, old @plan) }

pub fn Totals.new(id: Int, plan: Frozen<Plan>) -> Totals { Totals { id, plan } }

pub fn Totals.has_ended(self) -> Bool { @step is :ended }

// Its next line is a floor's total or the building's, which has many recipes to add up.
pub fn Totals.needs_long_sum(self) -> Bool {
  recipe_count = match @step {
    :room(floor, at) if at >= @plan.floors[floor].survey.rooms.size =>
      @plan.floors[floor].survey.takeoff.by_recipe.size
    :building => @plan.takeoff.by_recipe.size
    else => 0
  }

  recipe_count > max_recipes_to_sum_inline
}

// Returns the line that it makes, if any. That's a small amount of work, unless it needs a long
// sum, during which it calls `pause` often.
pub fn Totals.advance(edit self, pause: fn() = exact.no_pause) -> json.Writer? uses nothing {
  match @step {
    :start => {
      @step = @first_step_of(0)
      replies.begin(@id, "start").put("revision", @plan.revision)
    }
    :problem(floor, at) => {
      survey = @plan.floors[floor].survey
      @step = if at < survey.findings.problems.size {
        :problem(floor, at + 1)
      } else {
        :room(floor, 0)
      }

      with_problem(@begin("unclosed", floor), survey, try survey.findings.problems.get(at))
    }
    :room(floor, at) if at < @plan.floors[floor].survey.rooms.size => {
      @step = :room(floor, at + 1)
      if @plan.floors[floor].survey.rooms[at] is none { return none }
      replies.with_room(@begin("room", floor), @plan, floor, at)
    }
    :room(floor, _) => {
      @step = @first_step_of(floor + 1)
      survey = @plan.floors[floor].survey
      reply = @begin("floor", floor).put("complete", survey.is_complete())
      @with_total(
        with_missing_recipes(reply, @plan.floors[floor..=floor]),
        survey.takeoff,
        :floor(floor),
        pause,
      )
    }
    :building => {
      @step = :ended
      reply = replies.begin(@id, "done")
        .put("revision", @plan.revision)
        .put("complete", @plan.is_complete())
      @with_total(with_missing_recipes(reply, @plan.floors), @plan.takeoff, :building, pause)
    }
    :ended => none
  }
}

fn Totals.first_step_of(self, floor: Size) -> Step {
  if floor < @plan.floors.size { :problem(floor, 0) } else { :building }
}

fn Totals.begin(self, type_name: Str, floor: Size) -> json.Writer {
  replies.on_floor(@id, type_name, @plan, floor)
}

fn Totals.with_total(
  self,
  take writer: json.Writer,
  takeoff: Takeoff,
  scope: Scope,
  pause: fn(),
) -> json.Writer {
  measured = replies.with_measures(writer, takeoff.total, Basis.all)
  replies.with_materials(measured, @plan.catalog.quantities(takeoff, pause))
    .put("handle", Handle.to(@plan, scope))
}

fn with_missing_recipes(take writer: json.Writer, floors: [Frozen<Floor>]) -> json.Writer {
  writer
    .put("rooms_without_recipe", floors.sum(floor => floor.survey.rooms_without_recipe))
    .put("walls_without_recipe", floors.sum(floor => floor.survey.walls_without_recipe))
}

fn with_problem(take writer: json.Writer, survey: Survey, problem: Problem) -> json.Writer {
  match problem {
    :label_in_open_space(label, space) => {
      replies.with_unclosed(
        writer.put("label", label.id).put("at", label.at),
        survey,
        space,
        label.at,
      )
    }
    :label_on_wall(label, wall) => {
      placed = writer.put("label", label.id).put("at", label.at)
      placed.text("reason", "label_on_wall").put("wall", survey.walls[wall].id)
    }
    :loose_end(end) => {
      writer.put("at", end.at).text("reason", "loose_end").put("wall", survey.walls[end.wall].id)
    }
    :gap(end) =>
      writer.put("at", end.at).text("reason", "gap").put("wall", survey.walls[end.wall].id)
    :sliver(room) => writer.put("at", survey.layout.rooms[room].corner).text("reason", "sliver")
  }
}
