// The inputs that several routes read.
import server/http
import server/owned

// A name to search for. One that's already stored needn't be a `Name`.
pub type AnyName = Text
  where not it.is_blank() and it.char_count() <= 100, "has to be 1 to 100 characters, and not blank"

// A name to store. It goes into a report's sentences, so it mustn't be able to forge one.
pub type Name = AnyName
  where not it.chars.any(char => disturbs_a_line(char)),
    "can't have a control character, a line break or a direction control"

// `is_unsafe_to_print` would also refuse the direction marks that Hebrew and Arabic names can need.
table disturbs_a_line(char: Char) -> Bool {
  '\u{0}'..='\u{1F}'      => true  // control characters
  '\u{7F}'..='\u{9F}'     => true
  '\u{2028}'..='\u{2029}' => true  // line and paragraph separators
  '\u{202A}'..='\u{202E}' => true  // direction controls
  '\u{2066}'..='\u{2069}' => true
  else                    => false
}

// Reads a list's `after` and `limit` from the query string.
pub type Paging = owned.Wanted<100>

// Reads the one trait that's asked about, if any. An empty `trait_id` is malformed.
pub data Focus { trait_id: Int? = none }
pub Focus is http.Query { null_is_none = false }
