# Reviews

## 2027-01-07, at 367e465
I ran the built program against the demo's service and one of my own, over a socket:
- About 800 generated histories of 9 runs, with edited lists, changing `--ignore-columns`, tight budgets, `--wait 0s`, lost replies, refusals, failures and jobs that run out of memory. Totals, gaps, annual losses and the account matched a separate model. No budget was passed, and nothing was bought twice.
- Odd CSV, extreme rates, budgets and durations, odd replies and statuses, pipes, links, signals, two commands at once, and job files that were cut short, copied or stray.
- 100,000 buildings, 100,000 storms, 16,000 columns, a cell of 20 MB, one job of 10 million pairs, and 3,000 open jobs.

I didn't try power cuts or a silent service.

### Bugs, worst first

**1. If a work folder is replaced during a run, that run overwrites the new folder's jobs.** Paid losses and their charges are lost, with no warning. With the demo's service:

    printf 'id,rain_mm\ns1,100\n' > s.csv
    printf 'id,basin,value,elevation_m\nmill,Avon,1000,0\n' > a.csv
    printf 'id,basin,value,elevation_m\nbrewery,Tyne,2000,0\n' > b.csv
    flood run a.csv s.csv --dir w --model m --budget 2.10 &
    sleep 1; mv w old    # or rm -r w
    flood run b.csv s.csv --dir w --model m --budget 2.10 --poll-every 100ms
    wait
    flood report b.csv s.csv --dir w --model m

- Right: 1 pair counted, and the Tyne job in spending.csv. The first run should keep to its own folder, or stop with 3. Rule 5 keeps every job in the account, a loss is kept for good, and only one command at a time can use a folder.
- Seen: both runs exit 0, and then the report has 0 pairs counted and 1 missing. spending.csv has only the Avon job, and the Tyne job is in neither folder. The next run pays for it again.
- With `mv w old; cp -r old w` during a run with `--max-jobs 1`, and a second run on the same lists, both bought the remaining basin. The service billed 6.80 against a budget of 4.60, and both runs printed 4.60 charged and exited 0. That copy was up to date, so it isn't the older copy that README.md warned of.

**2. Collecting many jobs that ended with no losses takes minutes with `--ignore-columns`.** Take 100,000 buildings with 12 short columns in 3,000 basins, 2 storms, and a service that answers at once. Run with `--max-jobs 3000 --wait 0s --ignore-columns renewal`, let all 3,000 jobs run out of memory, and give the same command again.
- Right: about 15 seconds, which the first command took to quote, save and start as many jobs.
- Seen: 229 seconds, or 31 if neither command has the option. With 1,000 basins whose jobs had `failed`, finishing the study took 75 seconds, or 12 without the option. The answers' counts were the same either way.

**3. `Over budget: the rest was quoted at …` can give a small part of the rest.** With the demo's service, list 10 buildings in one basin, and then 20 with a basin each. Run with one storm and `--budget 2.50 --max-jobs 1 --wait 0s`.
- Right: 42.90, as the same run prints without `--wait`, or words to say that some of the rest wasn't quoted. It's the figure that a user would raise the budget by.
- Seen: `Over budget: the rest was quoted at 3.00.` Only gaps.csv shows that 19 more pairs are `not_ordered`.

### For the owner to decide
These follow from README.md or NOTES.md, but each could hurt. I saw them all.
- **Ignoring a real input gives old totals with no warning.** After the mill's value is doubled, `report --ignore-columns value` uses its old losses and exits 0. This is NOTES.md's open question.
- **Forgetting `--ignore-columns` once buys the study again.** The demo goes from 9.80 to 19.60, with no warning.
- **Deleting a column of your own does too,** if the losses were bought before it was ignored. Naming it exits 2, since neither list has it, and not naming it costs 9.80 more. The only way round is to keep the column.
- **An older copy of the work folder forgets what was spent since,** so the budget can be spent again.
- **A building that makes its job fail keeps its whole piece missing, and each run pays for that job again.** With a fee of 2.00 on failures, three runs paid 6.00 for it, and its good neighbor never got a loss.
- **A building that always runs out of memory is paid for in every storm.** With one among 20 buildings and 100 storms, 355 jobs ran out of memory, and the study cost 1,212.00 where one job's price was 202.00.
- **A service that limits a job's size with 422, and not 413, leaves the whole piece refused.** Nothing is bought until `--max-pairs` is lowered.
- **A list that's cut short inside a row's last cell is taken as whole,** so a value of 25 is bought in place of 2500000. CSV can't show this, but a missing last newline could draw a warning.
- **A job's file that's restored under another job's name isn't noticed.** The account then has one job twice and loses the other, whose pairs are ordered again.
