test "every percentage is read, with or without a decimal" {
  for tenths in 0..=1000 { expect parse("{tenths / 10}.{tenths % 10}")?.units == tenths }
  for whole in 0..=100 { expect parse("{whole}")?.units == whole * 10 }
}

test "other spellings aren't percentages" {
  for text in "100.1 101 0.25 0.50 05 00 00.5 .5 5. 5% +5 -5 -0 -0.5 1e1 1_0 0,5 5.0.0".words() {
    expect parse(text) is none
  }

  expect parse("") is none and parse("9".repeat(each(18, 19, 200))) is none
}
