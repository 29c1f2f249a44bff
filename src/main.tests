// These tests run the real main on a simulated machine, against a fake service. Those here are
// about bad input and a plain report. Each other subject has a file in scenes/.
import server/scenarios { CommandResult, Peers, peer_address, read_file, run_command, write_file }
import ./fake_service { FakeService }
import ./scenes/helpers {
  done, gaps, report_command, set_buildings, set_storms, write_job, write_off_job,
}

with scenarios
with Peers = FakeService.new()

// Runs a story on a new machine, which has the tool and two small lists.
pub fn with_tool(story: fn()) {
  settings: [Str] = ["FLOOD_URL={peer_address("service")}", "FLOOD_TOKEN=placeholder-token"]
  scenarios.run(main, autostart: false, settings: settings, () => {
    set_buildings("b1,Avon,100 b2,Tyne,200 b3,Avon,400")
    set_storms("s1,1 s2,3")
    story()
  })
}

test "before anything is bought, every pair is a gap" {
  with_tool(() => {
    expect run_command(report_command) == CommandResult {
      exit_code: 1,
      stdout: "Pairs: 0 counted, 6 missing.\nSpending: 0.00 charged, 0.00 held for 0 open jobs.\n",
    }

    expect gaps().count("not_ordered") == 6
  })
}

test "bad input exits with 2" {
  with_tool(() => {
    write_file("storms.csv", "id,rain\ns1,2\ns1,3\n")
    expect run_command(report_command) == CommandResult {
      exit_code: 2,
      stderr: "flood: storms.csv: line 3: the id s1 is used twice\n",
    }

    expect run_command("report nothing.csv storms.csv --dir work --model m1").exit_code == 2

    write_file("work/report/gaps.csv", "id,rain\ns1,2\n")
    expect run_command("report buildings.csv work/report/gaps.csv --dir work --model m1").exit_code
      == 2
  })
}

test "a list in the report's folder is never overwritten" {
  with_tool(() => {
    name = each("totals", "gaps", "spending", "annual_by_building", "annual_by_basin", "storms")
    write_file("work/report/{name}.csv", "id,rain\ns1,2\n")
    result = run_command("report buildings.csv work/report/{name}.csv --dir work --model m1")
    expect result.exit_code == if name == "storms" { 1 } else { 2 }
    expect read_file("work/report/{name}.csv") == "id,rain\ns1,2\n"
  })
}

test "a model needs a name" {
  with_tool(() => {
    result = run_command("report buildings.csv storms.csv --dir work --model=")
    expect result.exit_code == 2 and result.stderr.contains("can't be blank")
  })
}

test "a folder with a done and a running job is reported on, written off and then damaged" {
  with_tool(() => {
    buildings = "value, id ,basin\n300,b3,Tyne\n100.0,b2,Avon\n 250 ,b1, Avon\n"
    write_file("buildings.csv", buildings)
    write_file("storms.csv", "rain,id\n150,s2\n45,s1\n")
    storms = "s1,45 s2,150"
    write_job(1, "b1,Avon,250 b2,Avon,100", storms, done([[10_000, 50_000], [0, 2_500]]), 240)
    write_job(2, "b3,Tyne,300", storms, `"running"`, 350)
    expect run_command(report_command) == CommandResult {
      exit_code: 1,
      stdout: "Pairs: 2 counted, 4 missing.\nSpending: 2.00 charged, 3.50 held for 1 open job.\n",
    }

    expect write_off_job("job-2") == CommandResult {
      stdout: "Wrote off 3.50. The next run will order that job's pairs again.\n",
    }

    expect write_off_job("job-2")
      == CommandResult { exit_code: 2, stderr: "flood: job job-2 has already ended\n" }
    expect run_command(report_command.replace("m1", "m2")) == CommandResult {
      exit_code: 1,
      stdout: "Pairs: 0 counted, 6 missing.\nSpending: 5.50 charged, 0.00 held for 0 open jobs.\n",
    }

    write_file("work/report/gaps.csv", "id,basin\nb1,Avon\n")
    expect_report_to_stop(2, "overwritten", buildings: "work/report/gaps.csv")

    write_file("buildings.csv", "id,basin,value\nb1,Avon,250\n b1,Tyne,300\n")
    expect_report_to_stop(2, "twice")

    write_file("buildings.csv", buildings)
    write_file("work/job-count.txt", "3\n")
    expect_report_to_stop(3, "000003.json")

    write_file("work/job-count.txt", "2\n")
    write_job(2, "b3,Tyne,300", storms, done([[700]], bill: 350), 350)
    expect_report_to_stop(3, "damaged")
  })
}

fn expect_report_to_stop(exit_code: u8, reason: Str, buildings: Str = "buildings.csv") {
  result = run_command(report_command.replace("buildings.csv", buildings))
  expect result.exit_code == exit_code and result.stdout == "" and result.stderr.contains(reason)
}

test "a damaged work folder exits with 3" {
  with_tool(() => {
    write_file("work/jobs/000001.json", "")
    result = run_command(report_command)
    expect result.exit_code == 3 and result.stderr.contains("jobs/000001.json is damaged")
  })
}
