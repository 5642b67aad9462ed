// The values of an attribute, at three levels of detail:
// - one value, such as "android.14"
// - the rest of its family, "android.other"
// - everything else, "other"

pub type Category = Text

pub const other = "other"

// Returns whether this is one value, and not a mix of several.
pub fn is_exact(category: Str) -> Bool {
  claim result == not is_mix(category)

  not category.ends_with(other)
}

// Returns the category that this one is merged into. Nothing is broader than "other".
pub fn broader(category: Str) -> Category {
  claim result == parent(category)

  if is_exact(category) { "{category.cut('.').0}.{other}" } else { other }
}

// Puts 7.9 before 7.10, the rest of a family after its values, and "other" last.
pub fn sort_key(category: Str) -> Text {
  category.split('.')
    .map(part => if part == other { "~" } else { part.pad_start(3, '0') })
    .join(".")
}

// ## Terms for claims

pub spec fn is_mix(category: [u8]) -> Bool { category.ends_with("other") }

pub spec fn family_of(category: [u8]) -> [u8] { category.cut('.').0 }

pub spec fn parent(category: [u8]) -> [u8] {
  claim is_mix(result)

  if is_mix(category) { "other" } else { category.cut('.').0 + ".other" }
}

pub spec fn is_among(category: [u8], labels: [Category]) -> Bool {
  any label in labels { label == category }
}

// The row or column in which a reader would look for a value, given a table's labels.
pub spec fn label_for(value: [u8], labels: [Category]) -> [u8] {
  if is_among(value, labels) {
    value
  } else if is_among(parent(value), labels) {
    parent(value)
  } else {
    "other"
  }
}
