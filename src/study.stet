// What the user wants to know: the loss to each of these buildings in each of these storms.
import csv
import json
import ./ignoring { Ignored }

// One row of a list. `description` is its cells as a JSON object, with the columns in order of
// name and the ignored ones left out. It's both what the service is sent and what a later run
// compares, so nothing can affect a loss without being noticed.
pub data Item { id: Text, basin: Text, description: Text }

// The buildings, or the storms, in the order of their file.
pub type Items {
  pub readonly columns: List<Text>,  // These include the ignored ones.
  pub readonly list: List<Item> = [],
  positions: Map<Text, Size> = Map(),
}
  claim every description, at in @positions {
    at < @list.size and @list[at].description == description
  }
  claim every at, item in @list { @positions.get(item.description) == at }

pub data Study { model: Text, buildings: Items, storms: Items }

pub spec fn Study.has_pair(self, building: Int, storm: Int) -> Bool {
  0 <= building < @buildings.list.size and 0 <= storm < @storms.list.size
}

// A row's cells, by the names of their columns.
type Cells = Map<Text, Text>

// Says that each row, as the service would read it, has none of the ignored columns.
pub spec fn Items.has_only_inputs(self, ignored: Ignored) -> Bool {
  every item in @list { is_only_inputs(item.description, ignored) }
}

spec fn is_only_inputs(description: Str, ignored: Ignored) -> Bool {
  any cells: Cells {
    json.spells(description, cells) and every name in ignored.names { not cells.has(name) }
  }
}

pub type Kind = buildings | storms

pub type BadList =
  | not_csv(csv.ParseError)
  | missing_column(Text)
  | unnamed_column
  | blank(line: Size, column: Text)
  | repeated_id(line: Size, id: Text)

pub fn BadList.message(self) -> Text {
  match self {
    :not_csv(reason) => "{reason}"
    :missing_column(name) => "there's no column named {name}"
    :unnamed_column => "a column has no name"
    :blank(line, column) => "line {line}: the {column} is blank"
    :repeated_id(line, id) => "line {line}: the id {id} is used twice"
  }
}

// Finds the item that has exactly this description.
pub fn Items.position(self, description: Str) -> Size? {
  claim if result is some(at) { at < @list.size and @list[at].description == description }
  claim every at, item in @list {
    if item.description == description { result == at }
  }

  @positions.get(description)
}

fn Items.add(edit self, take item: Item) {
  require not @positions.has(item.description)  // A description includes the id.
  claim @list == old @list + [old item]

  @positions[item.description] = @list.size
  @list.push(item)
}

// Reads a CSV file. Each row needs an id of its own, and a building needs a basin too.
pub fn parse(text: Str, kind: Kind, ignored: Ignored = ignoring.nothing) -> Items {
  claim if succeeds { result.has_only_inputs(ignored) }

  read_rows(text, kind, ignored) catch csv.ParseError(reason) { fail BadList.not_csv(reason) }
}

pub fn read_header(text: Str, required: [Text]) -> csv.Reader {
  var rows = csv.named_reader(text, ',')
  rows.rename_columns(name => name.trim())
  for name in required {
    if not rows.names.has(name) { fail BadList.missing_column(name) }
  }

  rows
}

// Returns the current row's id, and adds it to `ids`.
pub fn check_row(rows: csv.Reader, required: [Text], edit ids: Set<Text>) -> Text {
  for name in required {
    if cell(rows, name).is_empty() { fail BadList.blank(rows.line, name) }
  }

  id = cell(rows, "id")
  if not ids.add(id) { fail BadList.repeated_id(rows.line, id) }
  id
}

fn read_rows(text: Str, kind: Kind, ignored: Ignored) -> Items {
  claim if succeeds { result.has_only_inputs(ignored) }

  required: List<Text> = if kind is :buildings { ["id", "basin"] } else { ["id"] }
  var rows = read_header(text, required)
  if rows.names.has("") { fail BadList.unnamed_column }
  names = rows.names.filter(name => not ignored.has(name)).sorted()
  var items = Items { columns: rows.names }, ids = Set<Text>()
  while rows.next() {
    invariant items.has_only_inputs(ignored)

    id = check_row(rows, required, edit ids)
    basin = if kind is :buildings { cell(rows, "basin") } else { "" }
    items.add(Item { id, basin, description: describe_row(rows, names) })
  }

  items
}

// Returns the description of the current row, with just these columns.
fn describe_row(rows: csv.Reader, names: [Text]) -> Text {
  claim every ignored: Ignored {
    if names.all(name => not ignored.has(name)) { is_only_inputs(result, ignored) }
  }

  json.encode(Map.of(names, name => (name, cell(rows, name))))
}

pub fn cell(rows: csv.Reader, name: Str) -> Text {
  (rows.get(name) else panic("each row has every column of the header")).trim()
}
