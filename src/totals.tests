import ./samples { job_for, study_of }

test "a pair that two jobs computed counts once" {
  today = study_of("b1,Avon,1 b2,Avon,1 b3,Avon,1", "s1,5 s2,5")
  jobs = [
    job_for(study_of("b1,Avon,1 b2,Avon,1", "s1,5"), :ended(10, :done([[1], [20]]))),
    job_for(study_of("b2,Avon,1 gone,Avon,1", "s1,5 s2,5"), :ended(10, :done([[20, 300], [7, 7]]))),
    job_for(study_of("b3,Avon,1", "s1,5"), :running),
  ]
  known = coverage.of(today, jobs)
  expect totals(known)
    == [Total { loss: 21, counted: 2, missing: 1 }, Total { loss: 300, counted: 1, missing: 2 }]
  expect missing_storms(known.row(0)) == [1]
  expect missing_storms(known.row(1)).is_empty()
  expect missing_storms(known.row(2)) == [0, 1]
}

test "a loss of nothing isn't a gap" {
  today = study_of("b1,Avon,1", "s1,5")
  jobs = [job_for(today, :ended(10, :done([[0]])))]
  expect totals(coverage.of(today, jobs)) == [Total { counted: 1 }]
}
