// A container's number under ISO 6346: four letters, six digits and a check digit.
import calls
import ../share/spelling { without_gaps }

pub type ContainerNumber = Text where has_shape(it) and with_check_digit(it.first_bytes(10)) == it

fn has_shape(number: Str) -> Bool {
  number.size == 11
    and number.bytes[..4].all(letter => letter is 'A'..='Z')
    and number.bytes[4..].all(digit => digit.is_digit())
}

// A letter's value counts up from 10, and skips the multiples of 11.
const by_value = "0123456789A BCDEFGHIJK LMNOPQRSTU VWXYZ"

pub fn with_check_digit(first_ten: Str) -> Text {
  var sum = 0
  for i, symbol in first_ten.bytes {
    sum += (by_value.bytes.find(symbol) else panic("that isn't a capital or a digit")) * (1 << i)
  }

  "{first_ten}{sum % 11 % 10}"
}

// Reads numbers that are typed or pasted, one to a line or with commas between them.
pub fn read_all(typed: Str) -> List<ContainerNumber> {
  var numbers = List<ContainerNumber>()
  for entry in typed.replace(",", "\n").lines() {
    if entry.is_blank() { continue }
    number = read_one(entry.trim())
    if numbers.has(number) { fail mistake("{number} is listed twice.") }
    if numbers.size == 500 { fail mistake("Enter up to 500 containers at a time.") }
    numbers.push(number)
  }

  if numbers.is_empty() { fail mistake("Enter a container number.") }
  numbers
}

pub fn read_one(entry: Str) -> ContainerNumber {
  number = without_gaps(entry.upper_ascii())
  if not has_shape(number) {
    fail mistake("“{entry.first_bytes(30)}” isn't four letters and seven digits.")
  }

  ContainerNumber.of(number) else fail mistake(
    "{number} fails its check digit. If the rest is right, it's {with_check_digit(number.first_bytes(10))}."
  )
}

fn mistake(message: Str) -> calls.CallError { calls.invalid(message, field: "numbers") }
