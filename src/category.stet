// The values of an attribute, at three levels of detail:
// - one value, such as "android.14"
// - the rest of its family, "android.other"
// - everything else, "other"

pub type Category = Text

pub const other = "other"

// Returns whether the text is a category, given which families and details there are.
pub fn is_valid(text: Str, is_family: fn(Str) -> Bool, is_detail: fn(Str) -> Bool) -> Bool {
  (family, rest) = text.cut('.')
  detail = rest else return text == other
  is_family(family) and (detail == other or is_detail(detail))
}
