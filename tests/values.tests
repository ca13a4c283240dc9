import hotdeck { Value }

test "text is printed as it is" (text: Text) { expect "{Value.text(text)}" == text }

test "a printed number reads back as the same number" (number: F64) {
  printed = "{Value.number(number)}"
  if number.is_finite() {
    expect printed.to_float() == number
  } else {
    expect printed == "{number}"
  }
}
