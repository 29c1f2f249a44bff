// Works out what the jobs in the ledger say about today's study. Losses are matched pair by pair,
// so a job stays useful for its other buildings when one of them changes.
import ./ledger { Job, Work }
import ./money { Cents }
import ./study { Study }

// What's known about one building in one storm.
pub type Cell =
  | loss(Cents)
  | awaited(job: Size)  // An open job includes them, though it may never have started.
  | no_loss(job: Size)  // This is the latest job that included them.
  | never_ordered

// Ordering a covered pair would pay for it twice.
pub fn Cell.is_covered(self) -> Bool { self is :loss(_) | :awaited(_) }

// Where a building appears in the ledger.
data Place { job: Size, row: Size }

// `places` has a list for each building of the study, oldest job first. `columns` has a list for
// each job, which says where each of its storms is in the study.
pub type Coverage {
  pub readonly study: read Study,
  pub readonly jobs: [Job],
  places: List<List<Place>>,
  columns: List<List<Size?>>,
}
  claim @places.size == @study.buildings.list.size and @columns.size == @jobs.size
  claim every building, found in @places {
    every place in found { holds_building(@study, @jobs, place, building) }
  }
  claim every number, job in @jobs {
    is_indexed(@study, job, number, @places, job.work.buildings.size)
  }
  claim every number, job in @jobs { matches_storms(@study, job, @columns[number]) }

spec fn holds_building(study: Study, jobs: [Job], place: Place, building: Int) -> Bool {
  place.job < jobs.size
    and jobs[place.job].work.model == study.model
    and jobs[place.job].work.buildings.get(place.row) == study.buildings.list[building].description
}

// Says that none of a job's first `count` rows is left out of `places`.
spec fn is_indexed(
  study: Study,
  job: Job,
  number: Size,
  places: [List<Place>],
  count: Int,
) -> Bool {
  every row, description in job.work.buildings {
    every at, building in study.buildings.list {
      if row < count and job.work.model == study.model and building.description == description {
        at < places.size and places[at].has(Place { job: number, row })
      }
    }
  }
}

spec fn matches_storms(study: Study, job: Job, columns: [Size?]) -> Bool {
  columns.size == job.work.storms.size and every column, position in columns {
    if position is some(storm) {
      storm < study.storms.list.size
        and study.storms.list[storm].description == job.work.storms[column]
    } else {
      every storm in study.storms.list { storm.description != job.work.storms[column] }
    }
  }
}

// Says that some job was given exactly this model, building and storm, and returned this loss.
pub spec fn was_computed(jobs: [Job], model: Str, building: Str, storm: Str, loss: Int) -> Bool {
  any job in jobs {
    job.work.model == model
      and job.state is :ended(_, :done(losses))
      and any row in 0..losses.size {
        job.work.buildings[row] == building and any column in 0..losses[row].size {
          job.work.storms[column] == storm and losses[row][column] == loss
        }
      }
  }
}

pub spec fn includes(work: Work, model: Str, building: Str, storm: Str) -> Bool {
  work.model == model
    and (any other in work.buildings { other == building })
    and (any other in work.storms { other == storm })
}

// Says that a job has computed this pair, or is still open and may yet.
pub spec fn is_bought(jobs: [Job], today: Study, building: Int, storm: Int) -> Bool {
  any job in jobs {
    job.state is :unconfirmed | :running | :ended(_, :done(_))
      and has_pair(job.work, today, building, storm)
  }
}

// The building and the storm are positions in today's study.
pub spec fn has_pair(work: Work, today: Study, building: Int, storm: Int) -> Bool {
  today.has_pair(building, storm)
    and includes(
      work,
      today.model,
      today.buildings.list[building].description,
      today.storms.list[storm].description,
    )
}

pub spec fn reflects(cell: Cell, job: Job) -> Bool {
  match job.state {
    :ended(_, :done(_)) => cell is :loss(_)
    :unconfirmed | :running => cell is :loss(_) | :awaited(_)
    :ended(_, _) => true
  }
}

// Says that the cells reflect a job's first `count` columns.
spec fn reflect_columns(cells: [Cell], job: Job, columns: [Size?], count: Int) -> Bool {
  every column, position in columns {
    if column < count and position is some(storm) {
      storm < cells.size and reflects(cells[storm], job)
    }
  }
}

pub fn of(study: Study, jobs: [Job]) -> Coverage {
  claim identical(result.study, study) and result.jobs == jobs

  var places = List.filled(study.buildings.list.size, List<Place>())
  for number, job in jobs {
    if job.work.model != study.model { continue }
    for row, description in job.work.buildings {
      // None of this job's earlier rows has been left out.
      invariant is_indexed(study, job, number, places, row)

      building = study.buildings.position(description) else continue
      places[building].push(Place { job: number, row })
    }
  }

  columns = jobs.map(job => job.work.storms.map(storm => study.storms.position(storm)))
  Coverage { study, jobs, places, columns }
}

// Returns a cell for each storm of the study. Rows are made on demand, since a table of all the
// pairs would take twice the memory of the losses themselves.
pub fn Coverage.row(self, building: Size) -> List<Cell> {
  require building < @study.buildings.list.size
  claim result.size == @study.storms.list.size
  claim every storm, cell in result {
    if cell is :loss(loss) {
      was_computed(
        @jobs,
        @study.model,
        @study.buildings.list[building].description,
        @study.storms.list[storm].description,
        loss,
      )
    }
  }

  // Nothing that was paid for is overlooked.
  claim every storm, cell in result {
    every job in @jobs {
      if includes(
        job.work,
        @study.model,
        @study.buildings.list[building].description,
        @study.storms.list[storm].description,
      ) {
        reflects(cell, job)
      }
    }
  }

  // A pair is only waited for if an open job includes it.
  claim every storm, cell in result {
    if cell is :awaited(number) {
      number < @jobs.size
        and @jobs[number].is_open()
        and has_pair(@jobs[number].work, @study, building, storm)
    }
  }

  claim every storm, cell in result {
    cell.is_covered() == is_bought(@jobs, @study, building, storm)
  }

  var cells = List.filled(@study.storms.list.size, Cell.never_ordered)
  for at, place in @places[building] {
    invariant every seen in @places[building][..at] {
      reflect_columns(cells, @jobs[seen.job], @columns[seen.job], @columns[seen.job].size)
    }

    job = @jobs[place.job]
    for column, position in @columns[place.job] {
      invariant reflect_columns(cells, job, @columns[place.job], column)

      storm = position else continue
      if job.state is :ended(_, :done(losses)) {
        cells[storm] = :loss(losses[place.row][column])
      } else if not cells[storm].is_covered() {
        cells[storm] = if job.is_open() { :awaited(place.job) } else { :no_loss(place.job) }
      }
    }
  }

  cells
}
