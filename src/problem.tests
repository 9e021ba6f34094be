// For the tests of other modules, which get this by importing ./problem.

// The problems that `step` is rejected with, as they'd be printed for `file`, or none if it passes.
pub fn problems_from<T>(file: Str, step: fn() -> T fails Rejected) -> List<Text> {
  _ = step() catch rejected {
    return rejected.problems.map(problem => problem.describe(file))
  }

  []
}
