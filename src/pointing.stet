// Answers the question of which room is at a point.
import json
import ./geometry { Point }
import ./names { Name }
import ./plan { Plan }
import ./replies

pub fn answer(id: Int, plan: Plan, floor_name: Name, at: Point) -> Text {
  reply = replies.begin(id, "done").put("revision", plan.revision)
  replies.line(describe(reply, plan, plan.find_floor(floor_name), at))
}

fn describe(take reply: json.Writer, plan: Plan, floor: Size, at: Point) -> json.Writer {
  survey = plan.floors[floor].survey
  match survey.layout.locate(at) {
    :on_wall(wall) => reply.text("found", "wall").put("wall", survey.walls[wall].id)
    :within(:room(room)) if survey.rooms[room] is not none => {
      replies.with_room(reply.text("found", "room"), plan, floor, room)
    }
    :within(space) => replies.with_unclosed(reply.text("found", "unclosed"), survey, space, at)
  }
}
