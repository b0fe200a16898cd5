// Answers the question of which room is at a point.
import json
import ./geometry { Point }
import ./names { Name }
import ./plan { Plan }
import ./replies
import ./survey { Survey }

pub fn answer(id: Int, plan: Plan, floor_name: Name, at: Point) -> Text {
  survey = plan.floors[plan.find_floor(floor_name)].survey
  replies.line(describe(replies.begin(id, "done").put("revision", plan.revision), survey, at))
}

fn describe(take reply: json.Writer, survey: Survey, at: Point) -> json.Writer {
  match survey.layout.locate(at) {
    :on_wall(wall) => reply.text("found", "wall").put("wall", survey.walls[wall].id)
    :within(:room(room)) if survey.rooms[room] is not none => {
      replies.with_room(reply.text("found", "room"), survey, room)
    }
    :within(space) => replies.with_unclosed(reply.text("found", "unclosed"), survey, space, at)
  }
}
