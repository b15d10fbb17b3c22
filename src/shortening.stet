// Writes out a route or a path. One that goes round a loop can be as long as the run, so only the
// ends of a long one are shown, and only those are ever read.

const most_shown_whole = 12
pub const names_at_an_end = 5

// `size` is how many names it has. `all` gives them, and `ends` gives those at its two ends.
pub fn written(size: Int, all: fn() -> List<Str>, ends: fn() -> (List<Str>, List<Str>)) -> Text {
  if size <= most_shown_whole { return all().join(" > ") }
  (first, last) = ends()
  "{first.join(" > ")} > ({size - 2 * names_at_an_end} more) > {last.join(" > ")}"
}
