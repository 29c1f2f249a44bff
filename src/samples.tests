// Small studies and jobs for the tests of several modules. They use so few names that generated
// jobs often overlap each other and the study.
import ./ledger { Job, State, Work }
import ./money { Cents }
import ./pieces { Piece }
import ./study { Study }

// Each list is written as its rows with spaces between, such as "b1,Avon,1 b2,Avon,1".
pub fn study_of(buildings: Str, storms: Str, model: Str = "m1") -> Study {
  Study {
    model,
    buildings: study.parse("id,basin,value\n{buildings.replace(" ", "\n")}", :buildings),
    storms: study.parse("id,rain\n{storms.replace(" ", "\n")}", :storms),
  }
}

// A job for the whole of a study.
pub fn job_for(whole: Study, take state: State) -> Job {
  work = Work {
    model: whole.model,
    basin: whole.buildings.list.first()?.basin else "Avon",
    buildings: whole.buildings.list.map(item => item.description),
    storms: whole.storms.list.map(item => item.description),
  }

  Job { id: "job", price: 10, work, state }
}

// A piece for the whole of a study of this size.
pub fn whole_piece(buildings: Size, storms: Size) -> Piece {
  Piece { buildings: List.filled_by(buildings, at => at), storms: List.filled_by(storms, at => at) }
}

pub type Version = absent | first | second

// Says which version of each of four buildings and three storms a study has.
pub data Choice { buildings: [Version; 4], storms: [Version; 3], has_new_model: Bool }

pub fn Choice.study(self) -> Study {
  var building_rows = List<Text>(), storm_rows = List<Text>()
  for at, version in @buildings {
    basin = if at == 1 { "Tyne" } else { "Avon" }
    if version is not :absent { building_rows.push("b{at},{basin},{version.name}") }
  }

  for at, version in @storms {
    if version is not :absent { storm_rows.push("s{at},{version.name}") }
  }

  study_of(building_rows.join(" "), storm_rows.join(" "), if @has_new_model { "m2" } else { "m1" })
}

pub type Fate = done | running | unconfirmed | out_of_memory | failed

// Makes a job of each choice. Every loss in them is different.
pub fn jobs_of(history: [(Choice, Fate)]) -> List<Job> {
  var jobs = List<Job>()
  for number, (choice, fate) in history {
    whole = choice.study()
    if whole.buildings.list.is_empty() or whole.storms.list.is_empty() { continue }
    losses = List.filled_by(whole.buildings.list.size, row => {
      List.filled_by(whole.storms.list.size, column => Cents(number * 100 + row * 10 + column))
    })

    state: State = match fate {
      :done => :ended(10, :done(losses))
      :running => :running
      :unconfirmed => :unconfirmed
      :out_of_memory => :ended(5, :out_of_memory)
      :failed => :ended(5, :failed("it crashed"))
    }

    jobs.push(job_for(whole, state))
  }

  jobs
}
