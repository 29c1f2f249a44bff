test "awkward cells are read back, and none would run as a formula" {
  cell = each("", "a,b", "say \"no\"", "two\nlines", "=1+1", "@home", "'=1", "-5", "é")
  var out = Sheet.new()
  out.add_row([cell, "end"])
  out.add_cells([cell])
  found = csv.rows(out.into_text(), ',')
  expect found.map(row => row.map(text => csv.unescape_formula(text))) == [[cell, "end"], [cell]]
  expect not found[0][0].starts_with("=") and not found[0][0].starts_with("@")
}
