// The columns that the user keeps for their own use. All the others are a row's inputs.

pub type Ignored { pub readonly names: List<Text> = [] }

pub const nothing = Ignored {}

pub type BadName = blank | needed(Text) | unknown(Text)

pub fn BadName.message(self) -> Text {
  match self {
    :blank => "a name is blank"
    :needed(name) => "the column {name} can't be ignored"
    :unknown(name) => "neither list has a column named {name}"
  }
}

// Reads lists of names, each such as "renewal,remarks".
pub fn parse(lists: [Text]) -> Ignored {
  var names = List<Text>()
  for list in lists {
    for part in list.split(',') {
      name = part.trim()
      if name.is_empty() { fail BadName.blank }
      if name is "id" | "basin" { fail BadName.needed(name) }
      names.push_unique(name)
    }
  }

  Ignored { names }
}

pub fn Ignored.has(self, column: Str) -> Bool { @names.any(name => name == column) }

// A misspelled name would leave its column an input, which could buy the study again.
pub fn Ignored.check_among(self, columns: [Text]) {
  for name in @names {
    if not columns.has(name) { fail BadName.unknown(name) }
  }
}
