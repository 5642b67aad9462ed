const sample = "crowd1 app=7.3 os=android.14 device=phone.arm64"

test "a report is read with or without a line ending" {
  expect parse(sample + each("", "\n", "\r\n"))
    == Report { app: "7.3", os: "android.14", device: "phone.arm64" }
}

test "an app may give less detail" {
  expect parse("crowd1 app=0.other os=linux.other device=other")
    == Report { app: "0.other", os: "linux.other", device: "other" }
}

test "anything outside the vocabulary is refused" {
  (good, bad) = each(
    ("crowd1", "crowd2"),
    ("crowd1 ", ""),
    ("7.3", "7"),
    ("7.3", "7."),
    ("7.3", "7.3.1"),
    ("7.3", "07.3"),
    ("7.3", "7.1000"),
    ("7.3", "-7.3"),
    ("7.3", "other.3"),
    ("android", "Android"),
    ("android.14", "android.ann"),
    ("phone", "pixel"),
    ("arm64", "arm64 id=12345"),
    ("arm64", "arm64\0"),
    (" device=phone.arm64", ""),
    ("app=7.3 os=android.14", "os=android.14 app=7.3"),
  )
  expect parse(sample.replace(good, bad)) is none
}

test "a report has only what was in its datagram" (at: u8, byte: u8) {
  var datagram = copy sample.bytes
  datagram[Int(at) % datagram.size] = byte
  if parse(datagram) is some(report) {
    expect datagram.utf8_lossy().words().list().join(" ")
      == "crowd1 app={report.app} os={report.os} device={report.device}"
  }
}

// Returns the devices that a system's reports are counted under, as a phone, a tablet and a
// desktop.
fn counted_devices(os: Str, detail: Str) -> Text {
  device_forms
    .map(form => {
      report = Report { app: "7.3", os, device: "{form}.{detail}" }
      "{report.value(:device).cut('.').0}"
    })
    .join(" ")
}

test "a device that can't run the system counts as other, whatever follows the dots" {
  (version, detail) = (each("14", "other"), each("x64", "other"))
  expect counted_devices("android.{version}", detail) == "phone tablet other"
  expect counted_devices("ios.{version}", detail) == "phone tablet other"
  expect counted_devices("linux.{version}", detail) == "phone tablet desktop"
  expect counted_devices("macos.{version}", detail) == "other other desktop"
  expect counted_devices("windows.{version}", detail) == "other tablet desktop"
  expect counted_devices("other", detail) == "phone tablet desktop"
}
