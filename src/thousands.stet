// The commas that a spreadsheet puts between a number's thousands.

const digit_or_comma = ascii_set("0123456789,")

// Returns none if a comma is anywhere else, as in "12,50" or "0,500", where it may be a decimal
// point. Whether the rest is a number is left to the caller.
pub fn remove_separators(cell: Str) -> Text? {
  number = cell.trim().bytes
  start = if number.first() is some('+' | '-') { 1 } else { 0 }
  end = number.skip(start, digit_or_comma)
  (first, some(later)) = number[start..end].cut(',') else return none
  if not 1 <= first.size <= 3 or first[0] == '0' { return none }
  if later.split(',').any(group => group.size != 3) or number[end..].has(',') { return none }
  cell.replace(",", "")
}
