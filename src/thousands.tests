test "a sign and decimals are kept" {
  expect remove_separators("-1,204.5") == "-1204.5"
  expect remove_separators("+999,000,000") == "+999000000"
}

test "a comma that doesn't separate thousands is refused" {
  cell = each(
    "12,50",
    "1,2345",
    "1234,567",
    "1,00,000",
    "0,500",
    "-0,500",
    "01,000",
    ",500",
    "-,500",
    "500,",
    "1,000,",
    "1,,000",
    ",",
    "1, 000",
    "1,00.5",
    "1,000.000,5",
    ".1,000",
    "1e1,000",
    "1 000,000",
  )
  expect remove_separators(cell) is none
}

test "digits and commas are accepted only as they'd be printed" {
  var cells: List<Text> = [""]
  for _ in 0..9 {
    cells = cells.flat_map(cell => [cell + "0", cell + "7", cell + ","])
    for cell in cells.filter(cell => cell.has(',')) {
      digits = cell.replace(",", "")
      is_printed = digits.to_int() is some(number) and number.with_commas() == cell
      expect remove_separators(cell) == if is_printed { some(digits) } else { none }
    }
  }
}
