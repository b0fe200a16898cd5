// Answers the question of which room is at a point.
import ./geometry { Point }
import ./names { Name }
import ./plan { Plan }
import ./replies

pub fn answer(id: Int, plan: Plan, floor_name: Name, at: Point) -> Text {
  survey = plan.floors[plan.find_floor(floor_name)].survey
  reply = replies.begin(id, "done").put("revision", plan.revision)
  replies.line(match survey.layout.locate(at) {
    :on_wall(wall) => reply.text("found", "wall").put("wall", survey.walls[wall].id)
    :within(:outside) => reply.text("found", "unclosed")
    :within(:room(room)) => replies.with_finishes(reply.text("found", "room"), survey.rooms[room])
  })
}
