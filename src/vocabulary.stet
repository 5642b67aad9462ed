// The attributes of a report, and the words that may stand on each side of a value's dot.
must not panic

pub const systems: [Str; 5] = ["android", "ios", "linux", "macos", "windows"]
pub const device_forms: [Str; 3] = ["phone", "tablet", "desktop"]
const processors: [Str; 4] = ["arm32", "arm64", "x86", "x64"]

pub type Attribute = app | os | device

// One side of a value's dot. It's a version's own number, or a name's place in its list.
pub type Code = Int where 0 <= it <= 999

// Reads what comes before the dot.
pub fn Attribute.parse_family(self, text: Str) -> Code? {
  match self {
    :app => parse_version_number(text)
    :os => Code.of(try systems.find(text))
    :device => Code.of(try device_forms.find(text))
  }
}

// Reads what comes after the dot, unless that's "other".
pub fn Attribute.parse_detail(self, text: Str) -> Code? {
  match self {
    :app | :os => parse_version_number(text)
    :device => Code.of(try processors.find(text))
  }
}

// Leading zeros are refused, so that a version has only one spelling.
fn parse_version_number(text: Str) -> Code? {
  if not (1 <= text.size <= 3) or (text.size > 1 and text[0] == '0') { return none }
  var number = 0
  for byte in text.bytes { number = 10 * number + (try byte.to_digit(10)) }

  Code.of(number)
}
