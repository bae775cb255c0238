// Mistakes in the definitions, and where they are.

pub data Place { file: Text, line: Int }

pub Place is Shown {
  fn text(self) -> Text { "{@file}:{@line}" }
}

pub data Problem { place: Place, message: Text }

pub fn Place.problem(self, take message: Text) -> Problem { Problem { place: self, message } }

// The definitions can't be used, for these reasons.
pub data Refused { problems: List<Problem> }

// Reads each item, and goes on past a problem so that one run reports them all.
pub fn read_each<T, R: Owned>(items: [T], read_one: fn(T) -> R fails Problem) -> List<R> {
  var results = List<R>(), problems = List<Problem>()
  for item in items {
    result = read_one(item) catch problem {
      problems.push(problem)
      continue
    }

    results.push(result)
  }

  if not problems.is_empty() { fail Refused { problems } }
  results
}
