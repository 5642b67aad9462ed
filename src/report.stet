// What an app sends. Every attribute comes from a small vocabulary, so that an app can't put an
// identifier or free text into the saved data or the tables.
must not panic

import ./category { family_of, other }

pub const systems: [Str; 5] = ["android", "ios", "linux", "macos", "windows"]
const device_forms: [Str; 3] = ["phone", "tablet", "desktop"]
const processors: [Str; 4] = ["arm32", "arm64", "x86", "x64"]

// Leading zeros are refused, so that a version has only one spelling.
fn is_version_number(text: Str) -> Bool {
  1 <= text.size <= 3
    and text.bytes.all(byte => byte.is_digit())
    and (text == "0" or not text.starts_with("0"))
}

fn is_app(text: Str) -> Bool {
  category.is_valid(text, is_version_number, is_version_number)
}

fn is_os(text: Str) -> Bool {
  category.is_valid(text, name => systems.has(name), is_version_number)
}

fn is_device(text: Str) -> Bool {
  category.is_valid(text, form => device_forms.has(form), name => processors.has(name))
}

// Returns whether no such device runs such a system. It takes values or broader categories.
pub fn is_ruled_out(os: Str, device: Str) -> Bool {
  claim result == is_impossible(os, device)

  form = device.cut('.').0
  match os.cut('.').0 {
    "android" | "ios" => form == "desktop"
    "windows" => form == "phone"
    "macos" => form == "phone" or form == "tablet"
    else => false
  }
}

// Returns whether there's any kind of device that such a system doesn't run on.
pub fn can_mismatch(os: Str) -> Bool { device_forms.any(form => is_ruled_out(os, form)) }

pub data Report { app: Text, os: Text, device: Text }

pub Report is Ordered

pub type Attribute = app | os | device

// One side of a value's dot. It's a version's own number, or a name's place in the vocabulary.
pub type Part = Int where 0 <= it <= 999

// Reads what comes before the dot.
pub fn Attribute.parse_family(self, text: Str) -> Part? {
  match self {
    :app => parse_version_number(text)
    :os => Part.of(try systems.find(text))
    :device => Part.of(try device_forms.find(text))
  }
}

// Reads what comes after the dot, unless that's "other".
pub fn Attribute.parse_detail(self, text: Str) -> Part? {
  match self {
    :app | :os => parse_version_number(text)
    :device => Part.of(try processors.find(text))
  }
}

fn parse_version_number(text: Str) -> Part? {
  if is_version_number(text) { Part.of(try text.to_int()) } else { none }
}

// Returns the value that the report is counted under. A report is saved as it was sent.
pub fn Report.value(self, attribute: Attribute) -> Str {
  claim if attribute is :device {
    if is_impossible(@os, @device) { result == "other" } else { result == @device }
  }

  match attribute {
    :app => @app
    :os => @os
    :device => if is_ruled_out(@os, @device) { other } else { @device }
  }
}

// Identical reports, and how many of them came.
pub data Group { report: Report, size: Size }

// Reads a datagram such as "crowd1 app=7.3 os=android.14 device=phone.arm64".
pub fn parse(datagram: [u8]) -> Report? {
  ["crowd1", app, os, device] = (try datagram.utf8()).words().list()[..] else return none
  report = Report {
    app: try app.strip_prefix("app="),
    os: try os.strip_prefix("os="),
    device: try device.strip_prefix("device="),
  }

  if is_app(report.app) and is_os(report.os) and is_device(report.device) { report } else { none }
}

// ## Terms for claims

// Whether everyone knows that no such device runs such a system, whatever follows the dots.
pub spec fn is_impossible(os: [u8], device: [u8]) -> Bool {
  system = family_of(os)
  form = family_of(device)
  ((system == "android" or system == "ios") and form == "desktop")
    or (system == "windows" and form == "phone")
    or (system == "macos" and (form == "phone" or form == "tablet"))
}
