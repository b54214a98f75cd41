// Numbers with up to two decimal places, as takeoff software writes them.

pub type Hundredths = Decimal(2)

// A program that writes exponents has only 15 digits that it can be sure of.
const inexact_from = 1_000_000_000_000_000

// Stricter than a Decimal's own, since it returns none for a number that could be misread.
pub fn read(text: Str) -> Hundredths? {
  value = try Hundredths.read(text)
  is_clear = if text.has('e') or text.has('E') {
    is_exact_with_exponent(text, value)
  } else {
    decimal_places(text) is not some(0 | 3)  // 5.000 may mean five thousand.
  }

  if is_clear { value } else { none }
}

// Returns none if there's no decimal point.
fn decimal_places(digits: Str) -> Int? { digits.cut('.').1?.size }

// An exponent is taken just where csv takes one in a column of whole numbers, as in 1e+05. A
// spreadsheet drops digits when it writes 1.25E+03, and so does a program that writes 1.23457e+06.
fn is_exact_with_exponent(text: Str, value: Hundredths) -> Bool {
  (digits, some(_)) = text.cut_text("e+") else return false
  value.units % 100 == 0
    and -inexact_from < value < inexact_from
    and decimal_places(digits) is not some(4 | 5)
}
