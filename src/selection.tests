fn fit(word: Str, category: Str) -> Str {
  selection = Selection.parse(word) else panic("not a selection")
  scope = Scope.parse(selection.attribute, category) else panic("not a category")
  expect selection.could_fit(scope) or not selection.must_fit(scope)
  if selection.must_fit(scope) {
    "must"
  } else if selection.could_fit(scope) {
    "could"
  } else {
    "can't"
  }
}

test fit {
  "os=android.14", "android.14"    => "must"
  "os=android.14", "android.9"     => "can't"
  "os=android.14", "ios.14"        => "can't"
  "os=android.14", "android.other" => "could"
  "os=android.14", "ios.other"     => "can't"
  "app=7", "7.3"                   => "must"
  "app=7", "7.other"               => "must"
  "app=7", "70.7"                  => "can't"
  "app=7", "other"                 => "could"
  "device=arm32", "tablet.arm32"   => "must"
  "device=arm32", "phone.arm64"    => "can't"
  "device=arm32", "desktop.other"  => "could"
  "device=phone", "tablet.arm32"   => "can't"
  "app<7.10", "7.9"                => "must"
  "app<7.10", "7.10"               => "can't"
  "app<7.10", "6.999"              => "must"
  "app<7.10", "10.0"               => "can't"
  "app<7.10", "6.other"            => "must"
  "app<7.10", "8.other"            => "can't"
  "app<7.999", "7.other"           => "could"
  "app<7.1", "7.other"             => "could"
  "app<7.0", "7.other"             => "can't"
  "app<0.0", "other"               => "could"
  "os<ios.18", "ios.9"             => "must"
  "os<ios.18", "android.9"         => "can't"
  "os<ios.18", "android.other"     => "can't"
  "os<ios.18", "ios.other"         => "could"
  "os<ios.0", "ios.other"          => "can't"
}

test "other spellings aren't selections" {
  word = each(
    "",
    "app",
    "app=",
    "app<",
    "=7",
    "App=7",
    "app>7.1",
    "app<=7.1",
    "app=<7.1",
    "app==7",
    "app=7.",
    "app=.1",
    "app=7.1.2",
    "app=07",
    "app=7.01",
    "app=+7",
    "app=1000",
    "app<7",
    "app=other",
    "app=7.other",
    "app<other",
    "app<7.other",
    "device=other",
    "device=other.x64",
    "os=14",
    "os=phone",
    "os=arm32",
    "os<android",
    "os<7.1",
    "device=phone.14",
    "device<arm64",
    "device<phone.arm64",
  )
  expect Selection.parse(word) is none
}
