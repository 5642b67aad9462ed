// What an app sends. Every attribute comes from a small vocabulary, so that an app can't put an
// identifier or free text into the saved data or the tables.
must not panic

import ./category { family_of, other }
import ./scope { Scope }
import ./vocabulary { Attribute, device_forms }

// Returns whether no such device runs such a system. It takes values or broader categories.
pub fn is_ruled_out(os: Str, device: Str) -> Bool {
  claim result == is_impossible(os, device)

  form = device.cut('.').0
  match os.cut('.').0 {
    "android" | "ios" => form == "desktop"
    "windows" => form == "phone"
    "macos" => form == "phone" or form == "tablet"
    else => false
  }
}

// Returns whether there's any kind of device that such a system doesn't run on.
pub fn can_mismatch(os: Str) -> Bool { device_forms.any(form => is_ruled_out(os, form)) }

pub data Report { app: Text, os: Text, device: Text }

pub Report is Ordered

// Returns the value that the report is counted under. A report is saved as it was sent.
pub fn Report.value(self, attribute: Attribute) -> Str {
  claim if attribute is :device {
    if is_impossible(@os, @device) { result == "other" } else { result == @device }
  }

  match attribute {
    :app => @app
    :os => @os
    :device => if is_ruled_out(@os, @device) { other } else { @device }
  }
}

// One kind of report, and how many of them came.
pub data Group { report: Report, size: Size }

// Reads a datagram such as "crowd1 app=7.3 os=android.14 device=phone.arm64". Returns none if
// any value is outside the vocabulary.
pub fn parse(datagram: [u8]) -> Report? {
  ["crowd1", app, os, device] = (try datagram.utf8()).words().list()[..] else return none
  report = Report {
    app: try app.strip_prefix("app="),
    os: try os.strip_prefix("os="),
    device: try device.strip_prefix("device="),
  }

  _ = try Scope.parse(:app, report.app)
  _ = try Scope.parse(:os, report.os)
  _ = try Scope.parse(:device, report.device)
  report
}

// ## Terms for claims

// Whether everyone knows that no such device runs such a system, whatever follows the dots.
pub spec fn is_impossible(os: [u8], device: [u8]) -> Bool {
  system = family_of(os)
  form = family_of(device)
  ((system == "android" or system == "ios") and form == "desktop")
    or (system == "windows" and form == "phone")
    or (system == "macos" and (form == "phone" or form == "tablet"))
}
