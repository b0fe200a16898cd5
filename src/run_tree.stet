// Says whether any run reaches into a rectangle, without looking at them all.
//
// This is a k-d tree, which halves the runs by each of their four edges in turn. A search of n runs
// then visits on the order of √n nodes at worst, even where long and short runs are crowded
// together.
import sorted
import ./geometry { Rectangle, Run }

type Contents = one(Run) | halves(RunTree, RunTree)

pub type RunTree { bounds: Rectangle, contents: Contents }
  claim every run: Run {
    if @contents.has(run) { run.bounds().is_within(@bounds) }
  }

spec fn Contents.has(self, run: Run) -> Bool {
  match self {
    :one(only) => only == run
    :halves(low, high) => low.contents.has(run) or high.contents.has(run)
  }
}

pub spec fn RunTree.has(self, run: Run) -> Bool { @contents.has(run) }

pub fn RunTree.new(take runs: List<Run>) -> RunTree {
  require not runs.is_empty()

  claim every run: Run { result.has(run) == runs.has(run) }

  build(edit runs, 0)
}

fn build(edit runs: [Run], depth: Size) -> RunTree {
  require not runs.is_empty()

  claim terminates
  claim every run: Run { result.has(run) == (old runs).has(run) }

  if runs is [only] {
    return RunTree { bounds: only.bounds(), contents: :one(only) }
  }

  half = runs.size / 2
  sorted.select_nth(edit runs, half, (a, b) => edge(a, depth) < edge(b, depth))

  // allow(deep-input): Each level halves the runs.
  low = build(edit runs[..half], depth + 1)
  high = build(edit runs[half..], depth + 1)
  RunTree { bounds: low.bounds.joined_with(high.bounds), contents: :halves(low, high) }
}

fn edge(run: Run, depth: Size) -> Int {
  Rectangle { west, south, east, north } = run.bounds()
  [west, south, east, north][depth % 4]
}

pub fn RunTree.reaches(self, area: Rectangle, ignored: Run) -> Bool {
  claim result == any run: Run { @has(run) and run != ignored and run.bounds().meets(area) }

  @bounds.meets(area) and match @contents {
    :one(run) => run != ignored and run.bounds().meets(area)
    :halves(low, high) => low.reaches(area, ignored) or high.reaches(area, ignored)
  }
}
