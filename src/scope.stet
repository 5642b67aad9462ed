// Which values a category could stand for, as numbers that can be compared.
must not panic

import ./category { other }
import ./vocabulary { Attribute, Code }

// What an app really is or runs on, in full detail, whatever it sent.
pub data Value { family: Code, detail: Code }

pub Value is Ordered

// An app may send less detail than it has. So "android.other" could be any value in its family,
// even one that's listed beside it, and "other" could be anything.
pub type Scope = one(Value) | family(Code) | anything

// Reads a category such as "android.14", "android.other" or "other". This alone decides what a
// value may be, in a report, a request or a table.
pub fn Scope.parse(attribute: Attribute, text: Str) -> Scope? {
  if text == other { return :anything }
  (before_dot, after_dot) = text.cut('.')
  family = try attribute.parse_family(before_dot)
  if after_dot == other { return :family(family) }
  :one(Value { family, detail: try attribute.parse_detail(try after_dot) })
}

// ## Terms for claims

pub spec fn Scope.has(self, value: Value) -> Bool {
  match self {
    :one(only) => value == only
    :family(family) => value.family == family
    :anything => true
  }
}
