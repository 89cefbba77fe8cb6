test "numbers are read however they're spaced" {
  expect read_all("csqu 305438-3\r\n\n TOLU4734787, MSKU9070323")
    == ["CSQU3054383", "TOLU4734787", "MSKU9070323"]
}

test "a mistake says which number it's in" {
  expect read_all("CSQU3054384") fails e
    and e.message == "CSQU3054384 fails its check digit. If the rest is right, it's CSQU3054383."
  expect read_all("CSQU30543") fails e
    and e.message == "“CSQU30543” isn't four letters and seven digits."
  expect read_all("CSQU3054383,csqu3054383") fails e and e.message == "CSQU3054383 is listed twice."
  expect read_all(" , ") fails e and e.message == "Enter a container number."
}

test "a list has up to 500 numbers" {
  numbers = List.filled_by(501, i => with_check_digit("MERU{i.zero_pad(6)}"))
  expect read_all(numbers[..500].join(",")).size == 500
  expect read_all(numbers.join(",")) fails e
    and e.message == "Enter up to 500 containers at a time."
}

test "text after a number is refused, or leaves that number as it is" (typed: Text) {
  numbers = read_all("CSQU3054383,{typed}") catch _ { return }
  expect numbers[0] == "CSQU3054383"
}
