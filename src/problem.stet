// What's wrong with a contract, a lot or a sheet, in words for the person who wrote it.

// `line` counts from 1, and is none if the problem is with the file as a whole.
pub data Problem { line: Int?, message: Text }

// The failure of a step that reports every problem that it found.
pub data Rejected { problems: List<Problem> }

// The failure of a step that looks at a single line. Its caller knows which line that is.
pub data Mistake { message: Text }

// Formats the problem as compilers do, so that an editor can jump to it.
pub fn Problem.describe(self, file: Str) -> Text {
  if @line is some(line) { "{file}:{line}: {@message}" } else { "{file}: {@message}" }
}
