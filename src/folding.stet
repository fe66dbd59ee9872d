// What's ignored in labels, authors, titles and searches. They have to agree, since a word of a
// label is compared with its author's surname.
import text_search

// Drops case, accents and apostrophes, so that O’Toole is "otoole".
pub fn folded(text: Str) -> Text {
  plain = text_search.fold(text)  // This makes every kind of apostrophe a plain one.
  if plain.has('\'') { plain.replace("'", "") } else { plain }
}
