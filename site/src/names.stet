// The page's sentences refer to guests and tricks by name, so each needs one of its own.
import unicode

// A typed name as it will read on the page, with single spaces and no invisible words. This isn't
// a rule of the saved evening, where a stricter one would set aside what people have saved.
pub fn tidied(typed: Str) -> Text {
  plain = typed.replace("\u{200b}", "").replace("\u{2060}", "")
  unicode.words(plain).filter(word => not is_invisible(word)).join(" ")
}

fn is_invisible(word: Str) -> Bool {
  unicode.trim_where(word, unicode.is_default_ignorable).is_empty()
}

// These two test whatever text was saved, so they mustn't panic.
pub fn is_blank(name: Str) -> Bool {
  claim never panics

  unicode.trim(name).is_empty()
}

pub fn are_alike(one: Str, other: Str) -> Bool {
  claim never panics

  unicode.name_key(one) == unicode.name_key(other)
}

pub fn is_free(name: Str, taken: [Text]) -> Bool {
  not is_blank(name) and not taken.any(other => are_alike(other, name))
}

// What's wrong with a name, if anything.
pub fn problem(name: Str, taken: [Text]) -> Text? {
  claim (result is none) == is_free(name, taken)

  if is_blank(name) { return "A name is needed." }
  clash = try taken.first_where(other => are_alike(other, name))
  "The name “{clash}” is taken."
}

expect tidied(" \u{ad} Ann \t Lee\u{200b} \u{3164}") == "Ann Lee"
expect tidied("Nan \u{2764}\u{fe0f}") == "Nan \u{2764}\u{fe0f}"
expect problem("Ann", ["Bob"]) is none
expect problem("  ", []) == "A name is needed."
expect problem(" ÉMILE ", ["Bob", "Émile"]) == "The name “Émile” is taken."
