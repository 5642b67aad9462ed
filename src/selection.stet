// The values that a reader asks about, and how well a published category fits them.
import ./vocabulary { Attribute, Code }
import ./scope { Scope, Value }

pub type Condition = value(Value) | family(Code) | processor(Code) | older_than(Value)

pub data Selection { attribute: Attribute, condition: Condition }

// Reads a selection such as "app=7.3", "os=android", "device=arm32" or "os<android.10".
pub fn Selection.parse(word: Str) -> Selection? {
  is_comparison = word.has('<')
  (name, rest) = if is_comparison { word.cut('<') } else { word.cut('=') }
  attribute = try Attribute.from_name(name)
  text = try rest
  condition = if is_comparison {
    parse_older(attribute, text)
  } else {
    parse_equal(attribute, text)
  }

  Selection { attribute, condition: try condition }
}

fn parse_older(attribute: Attribute, text: Str) -> Condition? {
  if attribute is :device { return none }
  :one(version) = (try Scope.parse(attribute, text)) else return none
  :older_than(version)
}

fn parse_equal(attribute: Attribute, text: Str) -> Condition? {
  if Scope.parse(attribute, text) is some(:one(value)) { return :value(value) }
  if attribute.parse_family(text) is some(family) { return :family(family) }
  if attribute is :device { :processor(try attribute.parse_detail(text)) } else { none }
}

// Returns whether every value in the scope fits.
pub fn Selection.must_fit(self, scope: Scope) -> Bool {
  claim result
    == (scope is not :anything and every value: Value { not scope.has(value) or @fits(value) })

  // If a family's first and last values both fit, so do the rest.
  prove if scope is :family(family) {
    (first, last) = (Value { family, detail: 0 }, Value { family, detail: 999 })
    scope.has(first) and scope.has(last)
  }

  match (scope, @condition) {
    (:one(value), :value(wanted)) => value == wanted
    (:one(value), :family(wanted)) => value.family == wanted
    (:one(value), :processor(wanted)) => value.detail == wanted
    (:one(value), :older_than(version)) => @is_older_family(value.family, version)
      or (value.family == version.family and value.detail < version.detail)
    (:family(family), :family(wanted)) => family == wanted
    (:family(family), :older_than(version)) => @is_older_family(family, version)
    (:family(_), :value(_) | :processor(_)) | (:anything, _) => false
  }
}

// Returns whether any value in the scope fits. "other" always could, even for "app<0.0".
pub fn Selection.could_fit(self, scope: Scope) -> Bool {
  claim result == (scope is :anything or any value: Value { scope.has(value) and @fits(value) })

  // If any of a family's values fits, it's the one with the wanted detail, or else the first.
  spec detail: Code = match @condition {
    :value(wanted) => wanted.detail
    :processor(wanted) => wanted
    :family(_) | :older_than(_) => 0
  }

  prove if scope is :family(family) { scope.has(Value { family, detail }) }

  match (scope, @condition) {
    (:one(_), _) => @must_fit(scope)
    (:family(family), :value(wanted)) => family == wanted.family
    (:family(family), :family(wanted)) => family == wanted
    (:family(family), :older_than(version)) =>
      @is_older_family(family, version) or (family == version.family and version.detail > 0)
    (:family(_), :processor(_)) | (:anything, _) => true
  }
}

// Every 6.x is older than 7.0, but one system isn't older than another.
fn Selection.is_older_family(self, family: Code, version: Value) -> Bool {
  @attribute is :app and family < version.family
}

// ## Terms for claims

pub spec fn Selection.fits(self, value: Value) -> Bool {
  match @condition {
    :value(wanted) => value == wanted
    :family(wanted) => value.family == wanted
    :processor(wanted) => value.detail == wanted
    :older_than(version) =>
      value < version and (@attribute is :app or value.family == version.family)
  }
}
