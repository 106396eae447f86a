// Finding a test by its skip-list line, as the server and the page both do.
import text_search

const max_offered = 50

// Returns the first tests whose line has each of the words, in order of their lines. One whose
// whole line is typed comes first, so that it can't be crowded out.
pub fn best_matches<T: Copy>(tests: [T], search: Str, line_of: fn(T) -> Text) -> List<T> {
  wanted = text_search.fold(search.trim())
  words = Set.of(wanted.split(' ').list())
  var found = tests.filter_map(test => {
    folded = text_search.fold(line_of(test))
    if words.all(word => folded.contains(word)) { (folded, test) } else { none }
  })

  found.sort_by(((folded, _)) => (folded != wanted, folded[..]))
  found.truncate(max_offered)
  found.map(((_, test)) => test)
}
