// Which names she can give a client. Those that are already saved needn't follow these rules.
import unicode

pub type NewName = Text
  where not it.is_blank(), "can't be blank",
    unicode.trim(it) == it, "can't begin or end with white space",
    it.char_list().all(char => unicode.category(char) is not :control),
    "can't have a control character",
    not it.starts_with("?") and not it.starts_with("("),
    "can't begin with ? or (, which mark time that isn't billed",
    not unicode.equals_no_case(it, "whole day"),
    "can't be \"whole day\", which marks the day's total"

// Ignores letter case, outer white space, and whether an accent is a character of its own.
pub fn are_alike(one: Str, other: Str) -> Bool {
  // Turkish pairs I with ı and İ with i. So ı and i only tell two names apart if neither has an I.
  if one.has('I') or other.has('I') {
    key(one.replace("ı", "i")) == key(other.replace("ı", "i"))
  } else {
    key(one) == key(other)
  }
}

// Folding comes first, so that a Greek iota subscript keeps its place among accents, as its capital
// does. Unicode folds İ to an i with a second dot.
fn key(name: Str) -> Text {
  unicode.name_key(unicode.fold_full(name)).replace("i\u{307}", "i")
}
