import file_details
import system { FakeDisk }
import ./ledger { State, Work }

with Fs, Disk, FileInfo, FileControl = FakeDisk.new()

fn job_in(take state: State) -> Job {
  work = Work { model: "m1", basin: "Avon", buildings: [`{"id":"b1"}`], storms: ["s1", "s2"] }
  Job { id: "a", price: 60, work, state }
}

test "jobs are read back as they were last saved" {
  folder = open("work")
  expect folder.load().jobs.is_empty()

  done = job_in(:ended(25, :done([[0, 7]])))
  folder.save(0, job_in(:running))
  folder.save(1, job_in(:unconfirmed))
  folder.save(0, done)
  io.save("work/jobs/notes.txt", "not a job")
  expect folder.load().jobs == [done, job_in(:unconfirmed)]
  expect folder.load().committed == 85
}

test "a job that was loaded survives a power cut, even if its run was killed as it saved" {
  folder = open("work")
  folder.save(0, job_in(:running))

  // This is all of a save but its last step, which is to sync the folder.
  done = job_in(:ended(25, :done([[0, 7]])))
  io.save("work/jobs/staged", json.encode(done))
  io.rename("work/jobs/staged", "work/jobs/000001.json", durable: false)
  expect folder.load().jobs == [done]

  Disk.restart(each(0..10))
  expect open("work").load().jobs == [done]
}

test "a missing job is noticed" {
  folder = open("work")
  folder.save(1, job_in(:running))
  expect folder.load() fails Unusable.missing_job("000001.json")
}

test "a damaged count is noticed" {
  folder = open("work")
  io.save("work/job-count.txt", each("", "two", "-1"))
  expect folder.load() fails Unusable.damaged_count
}

test "a file that's only named like a job's does no harm once it's removed" {
  folder = open("work")
  folder.save(0, job_in(:running))
  io.save("work/jobs/2027.json", "")
  expect folder.load() fails Unusable.missing_job("000002.json")

  io.remove("work/jobs/2027.json")
  expect folder.load().jobs.size == 1
}

test "a job's file that's renamed is missed, even in a folder with no count" {
  folder = open("work")
  io.save("work/jobs/{each("1", "000000", "0000001")}.json", json.encode(job_in(:running)))
  expect folder.load() fails Unusable.missing_job("000001.json")
  expect not io.exists("work/job-count.txt")
}

test "a power cut while an old folder is first counted never has a job missed" {
  folder = open("work")
  io.save("work/jobs/000001.json", json.encode(job_in(:running)))

  // Its last run was killed before this save was durable.
  io.save("work/jobs/staged", json.encode(job_in(:unconfirmed)))
  io.rename("work/jobs/staged", "work/jobs/000002.json", durable: false)

  Disk.power_loss_after = each(0..10)
  _ = folder.load() catch _ {}
  Disk.restart(each(0..10))
  expect open("work").load().jobs.size >= 1
}

test "a damaged job is noticed" {
  folder = open("work")
  saved = json.encode(job_in(:ended(25, :done([[0, 7]]))))
  damaged = match each(0..3) {
    0 => ""
    1 => saved.replace("[0,7]", "[0]")
    else => saved.replace("25", "-25")
  }

  io.save("work/jobs/000001.json", damaged)
  expect folder.load() fails Unusable.damaged_job("000001.json", _)
}

test "only one run can use a folder" {
  _first = open("work")
  expect open("work") fails Unusable.in_use
}

test "links from one place in the folder to another are followed" {
  io.make_folders("real/kept")
  file_details.make_symlink("real", "work")
  file_details.make_symlink("kept", "real/jobs")
  file_details.make_symlink("kept", "real/report")
  folder = open("work")
  folder.save(0, job_in(:running))
  folder.write("report/totals.csv", "")
  expect io.list_names("real/kept") == ["000001.json", "totals.csv"]
  expect folder.load().jobs == [job_in(:running)]
}

test "a job that's saved just after its folder was moved is kept there" {
  folder = open("work")
  io.rename("work", "moved")
  expect folder.save(0, job_in(:running)) fails Unusable.displaced
  expect io.exists("moved/jobs/000001.json") and not io.exists("work")
}
