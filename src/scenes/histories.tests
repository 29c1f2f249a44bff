// Generated histories of runs, with lists and limits that change from one to the next.
import server/scenarios { CommandResult, Peers, write_file }
import /src/fake_service { FakeService }
import /src/main { with_tool }
import /src/money
import /src/samples { Version }
import ./helpers {
  Small, account_matches_the_bills, buy, buy_ignoring, columns, losses, set_buildings, set_storms,
}

with scenarios
with Peers = FakeService.new()

data Visit {
  buildings: [Version; 4],
  storms: [Version; 3],
  added_budget: Small,
  max_pairs: Small,
  max_jobs: Small,
  waits: Bool,
  loses_starts: Bool,
}

// Each value is a different power of ten, or twice one, so a total shows just what went into it.
fn named_values(prefix: Str, versions: [Version]) -> List<(Text, Int)> {
  var found = List<(Text, Int)>()
  for at, version in versions {
    if version is not :absent { found.push(("{prefix}{at}", 10.pow(at) * Int(version))) }
  }

  found
}

// Gives every building and storm this note.
fn set_noted_lists(note: Str, buildings: [Text], storms: [Text]) {
  write_file(
    "buildings.csv",
    "id,basin,value,note\n" + buildings.map(row => "{row},{note}\n").join(""),
  )
  write_file("storms.csv", "id,rain,note\n" + storms.map(row => "{row},{note}\n").join(""))
}

// Writes the lists, and runs on them. b1 is in `second_basin`, and the others are in Avon. Unless
// `note` is absent, the lists have a column of notes, which the run ignores.
fn Visit.buy(self, budget: Int, second_basin: Str, note: Version) -> CommandResult {
  buildings = named_values("b", @buildings)
    .map(((id, value)) => "{id},{if id == "b1" { second_basin } else { "Avon" }},{value}")
  storms = named_values("s", @storms).map(((id, rain)) => "{id},{rain}")
  Peers.loses_starts = @loses_starts
  Peers.max_jobs = @max_jobs
  Peers.max_pairs = @max_pairs
  wait_option = if @waits and not @loses_starts { "" } else { "--wait 0s" }
  options = "--max-pairs {@max_pairs} --max-jobs {@max_jobs} {wait_option}"
  if note is not :absent {
    set_noted_lists(note.name, buildings, storms)
    return buy_ignoring("note", budget, options)
  }

  set_buildings(buildings.join(" "))
  set_storms(storms.join(" "))
  buy(budget, options)
}

const no_notes: [Version; 3] = [:absent, :absent, :absent]

// Makes each visit with a budget that has grown, and then calls `inspect`.
fn play(visits: [Visit], second_basin: Str, notes: [Version], inspect: fn(Visit, CommandResult)) {
  var budget = 0
  for at, visit in visits {
    budget += visit.added_budget * 3
    inspect(visit, visit.buy(budget, second_basin, notes[at]))
  }
}

test "over any history, each pair is in its total once or is a gap" (
  visits: [Visit; 3],
  memory: Small,
) {
  with_tool(() => {
    Peers.memory = memory
    play(visits, "Tyne", no_notes, (visit, result) => {
      (buildings, storms) = (named_values("b", visit.buildings), named_values("s", visit.storms))
      missing = columns("work/report/gaps.csv", ["building", "storm"])
      expected = storms.map(((storm, rain)) => {
        counted = buildings.filter(((id, _)) => not missing.contains("{id},{storm}"))
        "{storm},{money.TwoPlaces.units(counted.sum(((_, value)) => value * rain))}"
      })

      expect losses() == expected.join(" ")
      expect result.exit_code == if missing.is_empty() { 0 } else { 1 }
    })

    Peers.loses_starts = false
    Peers.max_jobs = 8
    Peers.max_pairs = 100_000
    expect buy().exit_code == 0 and account_matches_the_bills()
  })
}

// Returns what each run printed, bought and totaled, starting from a new folder.
fn outcomes(visits: [Visit], memory: Small, notes: [Version]) -> List<(Text, List<Text>, Text)> {
  var seen = List<(Text, List<Text>, Text)>()
  Peers.forget_everything()
  Peers.memory = memory
  with_tool(() => {
    play(visits, "Avon", notes, (_, result) => seen.push((result.stdout, Peers.started, losses())))
  })

  seen
}

test "over any history, an ignored column changes no total and nothing that's bought" (
  visits: [Visit; 3],
  memory: Small,
  notes: [Version; 3],
) {
  set_time_limit(120s)
  expect outcomes(visits, memory, notes) == outcomes(visits, memory, no_notes)
}
