// These tests run the real main on a simulated machine.
import server/scenarios { CommandResult, read_file, run_command, write_file }

with scenarios

const report_command = "report buildings.csv storms.csv --dir work --model m1"

fn with_tool(story: fn()) {
  scenarios.run(main, autostart: false, () => {
    write_file("buildings.csv", "id,basin,value\nb1,Avon,100\n")
    write_file("storms.csv", "id,rain\ns1,2\n")
    story()
  })
}

test "before anything is bought, every pair is a gap" {
  with_tool(() => {
    expect run_command(report_command) == CommandResult {
      exit_code: 1,
      stdout: "Pairs: 0 counted, 1 missing.\nSpending: 0.00 charged, 0.00 held for 0 open jobs.\n",
    }

    expect read_file("work/report/gaps.csv")
      == "basin,building,storm,reason,job,detail\nAvon,b1,s1,not_ordered,,\n"
  })
}

test "bad input exits with 2" {
  with_tool(() => {
    write_file("storms.csv", "id,rain\ns1,2\ns1,3\n")
    expect run_command(report_command) == CommandResult {
      exit_code: 2,
      stderr: "flood: storms.csv: line 3: the id s1 is used twice\n",
    }

    expect run_command("report nothing.csv storms.csv --dir work --model m1").exit_code == 2

    write_file("work/report/gaps.csv", "id,rain\ns1,2\n")
    expect run_command("report buildings.csv work/report/gaps.csv --dir work --model m1").exit_code
      == 2
  })
}

test "a damaged work folder exits with 3" {
  with_tool(() => {
    write_file("work/jobs/000001.json", "")
    result = run_command(report_command)
    expect result.exit_code == 3 and result.stderr.contains("jobs/000001.json is damaged")
  })
}
