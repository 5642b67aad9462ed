const sample = "crowd1 app=7.3 os=android.14 device=phone.arm64"

test "a report is read with or without a line ending" {
  expect parse(sample + each("", "\n", "\r\n"))
    == Report { app: "7.3", os: "android.14", device: "phone.arm64" }
}

test "an app may give less detail" {
  expect parse("crowd1 app=0.other os=linux.other device=other")
    == Report { app: "0.other", os: "linux.other", device: "other" }
}

test "anything outside the vocabulary is refused" {
  (good, bad) = each(
    ("crowd1", "crowd2"),
    ("crowd1 ", ""),
    ("7.3", "7"),
    ("7.3", "7."),
    ("7.3", "7.3.1"),
    ("7.3", "07.3"),
    ("7.3", "7.1000"),
    ("7.3", "-7.3"),
    ("7.3", "other.3"),
    ("android", "Android"),
    ("android.14", "android.ann"),
    ("phone", "pixel"),
    ("arm64", "arm64 id=12345"),
    ("arm64", "arm64\0"),
    (" device=phone.arm64", ""),
    ("app=7.3 os=android.14", "os=android.14 app=7.3"),
  )
  expect parse(sample.replace(good, bad)) is none
}

test "a report has only what was in its datagram" (at: u8, byte: u8) {
  var datagram = copy sample.bytes
  datagram[Int(at) % datagram.size] = byte
  if parse(datagram) is some(report) {
    expect datagram.utf8_lossy().words().list().join(" ")
      == "crowd1 app={report.app} os={report.os} device={report.device}"
  }
}
