// What's wrong with a stock file.

pub data Mistake { line: Int, message: Text }

// Every mistake in the file, so that the manager can mend them all at once.
pub data Mistakes { all: List<Mistake> }

pub fn only_mistake(line: Int, message: Str) -> Mistakes {
  Mistakes { all: [Mistake { line, message }] }
}
