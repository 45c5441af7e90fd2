// A mistake in one of the operator's files.

pub data Problem { line: Int?, message: Text }

pub fn Problem.describe(self) -> Text {
  if @line is some(line) { "line {line}: {@message}" } else { @message }
}
