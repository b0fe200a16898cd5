// Finds the bodies that reach into a rectangle, without looking at them all.
//
// This is a k-d tree, which halves the bodies by each of their four edges in turn. A search of n
// bodies then visits on the order of √n nodes at worst, besides those that it finds, even where
// long and short ones are crowded together.
import ./bodies { Body }
import ./geometry { Point, Rectangle }

type Contents = one(Body) | halves(BodyTree, BodyTree)

pub type BodyTree { bounds: Rectangle, contents: Contents }
  claim every body: Body {
    if @contents.has(body) { body.bounds().is_within(@bounds) }
  }

spec fn Contents.has(self, body: Body) -> Bool {
  match self {
    :one(only) => only == body
    :halves(low, high) => low.contents.has(body) or high.contents.has(body)
  }
}

pub spec fn BodyTree.has(self, body: Body) -> Bool { @contents.has(body) }

pub fn BodyTree.new(take all: List<Body>) -> BodyTree {
  require not all.is_empty()

  claim every body: Body { result.has(body) == all.has(body) }

  build(edit all, 0)
}

fn build(edit all: [Body], depth: Size) -> BodyTree {
  require not all.is_empty()

  claim terminates
  claim every body: Body { result.has(body) == (old all).has(body) }

  if all is [only] {
    return BodyTree { bounds: only.bounds(), contents: :one(only) }
  }

  half = all.size / 2
  all.sort_by_int(body => edge(body, depth))

  // allow(deep-input): Each level halves the bodies.
  low = build(edit all[..half], depth + 1)
  high = build(edit all[half..], depth + 1)
  BodyTree { bounds: low.bounds.joined_with(high.bounds), contents: :halves(low, high) }
}

fn edge(body: Body, depth: Size) -> Int {
  Rectangle { west, south, east, north } = body.bounds()
  [west, south, east, north][depth % 4]
}

pub fn BodyTree.reaches(self, area: Rectangle, ignored: Body) -> Bool {
  claim result == any body: Body { @has(body) and body != ignored and body.bounds().meets(area) }

  @bounds.meets(area) and match @contents {
    :one(body) => body != ignored and body.bounds().meets(area)
    :halves(low, high) => low.reaches(area, ignored) or high.reaches(area, ignored)
  }
}

pub fn BodyTree.meeting(self, area: Rectangle) -> List<Body> {
  claim every body: Body {
    result.has(body) == (@has(body) and body.bounds().meets(area))
  }

  var found = List<Body>()
  @gather(area, edit found)
  found
}

fn BodyTree.gather(self, area: Rectangle, edit found: List<Body>) {
  claim every body: Body {
    found.has(body) == ((old found).has(body) or (@has(body) and body.bounds().meets(area)))
  }

  if not @bounds.meets(area) { return }
  match @contents {
    :one(body) => if body.bounds().meets(area) { found.push(body) }
    :halves(low, high) => {
      low.gather(area, edit found)
      high.gather(area, edit found)
    }
  }
}

// Looks west from a hair north of the point, and returns the x of the first east face that it comes
// to. If there's none nearer than `limit`, it returns that.
pub fn BodyTree.face_west_of(self, point: Point, limit: Int = Int.min_value()) -> Int {
  Rectangle { west, south, east, north } = @bounds
  if west >= point.x or east <= limit or not south <= point.y < north { return limit }
  match @contents {
    :one(_) => if east < point.x { east } else { limit }
    :halves(low, high) => low.face_west_of(point, high.face_west_of(point, limit))
  }
}
