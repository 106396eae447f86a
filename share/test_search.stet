// Finding a test by its skip-list line, as the server and the page both do.
import text_search

const max_offered = 50

// Whether the line has each of the words, whatever their capitals and accents.
pub fn is_match(line: Str, search: Str) -> Bool {
  wanted = text_search.fold(search.trim())
  has_each(text_search.fold(line), words_in(wanted))
}

// Returns the first tests that match, in order of their lines. One whose whole line is typed comes
// first, so that it can't be crowded out.
pub fn best_matches<T: Copy>(tests: [T], search: Str, line_of: fn(T) -> Text) -> List<T> {
  wanted = text_search.fold(search.trim())
  words = words_in(wanted)
  var found = tests.filter_map(test => {
    folded = text_search.fold(line_of(test))
    if has_each(folded, words) { (folded, test) } else { none }
  })

  found.sort_by(((folded, _)) => (folded != wanted, folded[..]))
  found.truncate(max_offered)
  found.map(((_, test)) => test)
}

fn words_in(search: Str) -> Set<Str> { Set.of(search.split(' ').list()) }

fn has_each(line: Str, words: Set<Str>) -> Bool { words.all(word => line.contains(word)) }
