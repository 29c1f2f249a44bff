fn description_of(text: Str) -> Text { parse(text, :buildings).list[0].description }

test "a building is described by all of its cells" {
  expect parse("id,basin,value\nb1,Avon,100\n", :buildings).list
    == [Item { id: "b1", basin: "Avon", description: `{"basin":"Avon","id":"b1","value":"100"}` }]
}

test "the layout of the file doesn't change a description" {
  expect description_of("id,basin,value\nb1,Avon,100\n")
    == description_of("\u{feff}value, id ,basin\r\n\r\n\"100\", b1 ,Avon")
}

test "any difference in a row's cells or columns changes its description" {
  changed = each(
    "id,basin,value\nb1,Avon,101",
    "id,basin,value\nb1,Tyne,100",
    "id,basin,value\nb2,Avon,100",
    "id,basin,height\nb1,Avon,100",
    "id,basin,value,height\nb1,Avon,100,",
  )
  items = parse("id,basin,value\nb1,Avon,100", :buildings)
  expect items.position(items.list[0].description) == 0
  expect items.position(description_of(changed)) is none
}

fn quoted(cell: Str) -> Text { "\"{cell.replace("\"", "\"\"")}\"" }

test "an ignored column is left out of a list, and nothing else is" (
  note: Text,
  name: Text,
  value: Text,
) {
  ignored = ignoring.parse(["note"])
  column = quoted("note_{name}")
  noted = "id, note,basin,{column}\nb1,{quoted(note)},Avon,{quoted(value)}"
  plain = parse("id,basin,{column}\nb1,Avon,{quoted(value)}", :buildings).list
  expect parse(noted, :buildings, ignored).list == plain
}

test "a list with no rows still has its columns" {
  expect parse("id, note\n", :storms, ignoring.parse(["note"])).columns == ["id", "note"]
}

test "a list that would be miscounted is refused" {
  expect parse("id,value\nb1,1\n", :buildings) fails :missing_column("basin")
  expect parse("id,basin\nb1, \n", :buildings) fails :blank(2, "basin")
  expect parse("id,rain\n,5\n", :storms) fails :blank(2, "id")
  expect parse("id,basin\nb1,Avon\nb1 ,Tyne\n", :buildings) fails :repeated_id(3, "b1")
  expect parse("id,basin\nb1\n", :buildings) fails :not_csv(_)
  expect parse("id,rain, rain\ns1,1,2\n", :storms) fails :not_csv(_)
  expect parse("id,,\ns1,1,2\n", :storms) fails :unnamed_column
  expect parse("", :storms) fails _
}

test "no text makes the reader panic" (text: Text) {
  _ = parse("id,basin\n{text}", :buildings) catch _ { return }
}
