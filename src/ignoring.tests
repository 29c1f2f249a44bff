test "repeats and spaces don't matter, but case does" {
  ignored = parse(["remarks, policy year ,remarks", "ID"])
  expect ignored.names == ["remarks", "policy year", "ID"]
  expect ignored.has("remarks") and not ignored.has("Remarks") and not ignored.has("remark")
}

test "a name can't be blank, or one that the report needs" {
  expect parse([each("", " ", "a,", ",a", "a, ,b")]) fails :blank
  expect parse(["a, id"]) fails :needed("id")
  expect parse(["a", "basin"]) fails :needed("basin")
}
