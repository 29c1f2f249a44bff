// The columns that the user keeps for their own use. All the others are a row's inputs.
import json

pub type Ignored { pub readonly names: List<Text> = [] }

pub const nothing = Ignored {}

pub type BadName = blank | needed(Text) | unknown(Text)

pub fn BadName.message(self) -> Text {
  match self {
    :blank => "a name is blank"
    :needed(name) => "the column {name} can't be ignored"
    :unknown(name) => "neither list has a column named {name}"
  }
}

// Reads lists of names, each such as "renewal,remarks".
pub fn parse(lists: [Text]) -> Ignored {
  var names = List<Text>()
  for list in lists {
    for part in list.split(',') {
      name = part.trim()
      if name.is_empty() { fail BadName.blank }
      if name is "id" | "basin" { fail BadName.needed(name) }
      names.push_unique(name)
    }
  }

  Ignored { names }
}

pub fn Ignored.has(self, column: Str) -> Bool { @names.any(name => name == column) }

// A misspelled name would leave its column an input, which could buy the study again.
pub fn Ignored.check_among(self, columns: [Text]) {
  for name in @names {
    if not columns.has(name) { fail BadName.unknown(name) }
  }
}

// The ledger has each row as it was sent, perhaps with columns that are ignored now. This returns
// the description that such a row would have today (see study.Item).
pub fn Ignored.inputs(self, sent: Str) -> Text {
  claim if @names.is_empty() { result == sent }

  if @names.is_empty() { return sent }
  cells = json.try_decode<Cells>(sent) else return sent
  json.encode(@leave_out(cells))
}

type Cells = Map<Text, Text>

fn Ignored.leave_out(self, take cells: Cells) -> Cells {
  claim every column: Text {
    result.get(column) == if @names.has(column) { none } else { (old cells).get(column) }
  }

  cells.retain((column, _) => not @has(column))
  cells
}

// Rows are never taken for each other if they differ in a column that isn't ignored.
pub proof fn other_columns_still_count(ignored: Ignored, one: Str, another: Str, column: Text) {
  require not ignored.names.has(column)
  claim if json.try_decode<Cells>(one) is some(first)
      and json.try_decode<Cells>(another) is some(second)
      and ignored.inputs(one) == ignored.inputs(another) {
    first.get(column) == second.get(column)
  }

  first = json.try_decode<Cells>(one) else return
  second = json.try_decode<Cells>(another) else return
  if ignored.names.is_empty() or ignored.inputs(one) != ignored.inputs(another) { return }
  prove json.means(ignored.inputs(one), ignored.leave_out(first))
  prove json.means(ignored.inputs(one), ignored.leave_out(second))
  prove json.try_decode<Cells>(ignored.inputs(one)) is some(kept)
    and kept.get(column) == first.get(column)
  prove json.try_decode<Cells>(ignored.inputs(one)) is some(kept)
    and kept.get(column) == second.get(column)
}
