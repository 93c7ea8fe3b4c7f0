// The page's sentences refer to guests and tricks by name, so each needs one of its own.
import unicode

// What's wrong with a name that was typed, if anything.
pub fn problem(typed: Str, taken: [Text]) -> Text? {
  name = unicode.trim(typed)
  if name.is_empty() { return "A name is needed." }
  clash = try taken.first_where(other => unicode.name_key(other) == unicode.name_key(name))
  "The name “{clash}” is taken."
}

expect problem("Ann", ["Bob"]) is none
expect problem("  ", []) == "A name is needed."
expect problem(" ÉMILE ", ["Bob", "Émile"]) == "The name “Émile” is taken."
