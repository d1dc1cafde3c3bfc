// Finding the rows of a list by a few letters, or by a whole name.
import unicode
import extra/fuzzy

// Whether these differ only in case, or in the spaces around them.
pub spec fn is_same_name(a: Str, b: Str) -> Bool { unicode.name_key(a) == unicode.name_key(b) }

// Returns the positions of the rows that match, the best first. Case never matters. `names_of` may
// give each row some names that it also goes by.
pub fn matches(typed: Str, rows: [Text], names_of: [List<Str>] = []) -> List<Size> {
  // A row that's typed in full comes first, whatever the others are.
  claim if rows.any(row => is_same_name(row, typed)) {
    result.first() is some(at) and is_same_name(rows[at], typed)
  }

  // If there's no such row, one comes first that has a name that's typed in full.
  claim if names_of.any(names => names.any(name => is_same_name(name, typed))) {
    result.first() is some(at)
      and (is_same_name(rows[at], typed) or names_of[at].any(name => is_same_name(name, typed)))
  }

  require names_of.is_empty() or names_of.size == rows.size

  key = unicode.name_key(typed)
  ranked = fuzzy.query(unicode.lower(typed)).best_match_indexes(rows, rows.size)
  named = List
    .filled_by(names_of.size, at => Size(at))
    .filter(at => names_of[at].any(name => unicode.name_key(name) == key))
  found = put_first(named, ranked)
  whole = rows.find_where(row => unicode.name_key(row) == key) else return found
  put_first([whole], found)
}

// Moves these rows to the front, and keeps each group as it was ranked. Any that weren't ranked go
// in between, since a search by letters can miss a whole name, as it does Strauß for STRAUSS.
fn put_first(rows: [Size], take ranked: List<Size>) -> List<Size> {
  if rows.is_empty() { return ranked }
  wanted = Set.of(rows)
  ahead = ranked.filter(at => wanted.has(at))
  seen = Set.of(ahead)
  ahead + rows.filter(at => not seen.has(at)) + ranked.filter(at => not wanted.has(at))
}
