# Reviews

## 2027-01-07, at 367e465
I ran the built program against the demo's service and one of my own, over a socket:
- About 800 generated histories of 9 runs, with edited lists, changing `--ignore-columns`, tight budgets, `--wait 0s`, lost replies, refusals, failures and jobs that run out of memory. Totals, gaps, annual losses and the account matched a separate model. No budget was passed, and nothing was bought twice.
- Odd CSV, extreme rates, budgets and durations, odd replies and statuses, pipes, links, signals, two commands at once, and job files that were cut short, copied or stray.
- 100,000 buildings, 100,000 storms, 16,000 columns, a cell of 20 MB, one job of 10 million pairs, and 3,000 open jobs.

I didn't try power cuts or a silent service.

### Bugs, worst first

**1. If a work folder is replaced during a run, that run overwrites the new folder's jobs.** Paid losses and their charges are lost, with no warning. With the demo's service:

    printf 'id,rain_mm\ns1,100\n' > s.csv
    printf 'id,basin,value,elevation_m\nmill,Avon,1000,0\n' > a.csv
    printf 'id,basin,value,elevation_m\nbrewery,Tyne,2000,0\n' > b.csv
    flood run a.csv s.csv --dir w --model m --budget 2.10 &
    sleep 1; mv w old    # or rm -r w
    flood run b.csv s.csv --dir w --model m --budget 2.10 --poll-every 100ms
    wait
    flood report b.csv s.csv --dir w --model m

- Right: 1 pair counted, and the Tyne job in spending.csv. The first run should keep to its own folder, or stop with 3. Rule 5 keeps every job in the account, a loss is kept for good, and only one command at a time can use a folder.
- Seen: both runs exit 0, and then the report has 0 pairs counted and 1 missing. spending.csv has only the Avon job, and the Tyne job is in neither folder. The next run pays for it again.
- With `mv w old; cp -r old w` during a run with `--max-jobs 1`, and a second run on the same lists, both bought the remaining basin. The service billed 6.80 against a budget of 4.60, and both runs printed 4.60 charged and exited 0. That copy was up to date, so it isn't the older copy that README.md warned of.

**2. Collecting many jobs that ended with no losses takes minutes with `--ignore-columns`.** Take 100,000 buildings with 12 short columns in 3,000 basins, 2 storms, and a service that answers at once. Run with `--max-jobs 3000 --wait 0s --ignore-columns renewal`, let all 3,000 jobs run out of memory, and give the same command again.
- Right: about 15 seconds, which the first command took to quote, save and start as many jobs.
- Seen: 229 seconds, or 31 if neither command has the option. With 1,000 basins whose jobs had `failed`, finishing the study took 75 seconds, or 12 without the option. The answers' counts were the same either way.

**3. `Over budget: the rest was quoted at …` can give a small part of the rest.** With the demo's service, list 10 buildings in one basin, and then 20 with a basin each. Run with one storm and `--budget 2.50 --max-jobs 1 --wait 0s`.
- Right: 42.90, as the same run prints without `--wait`, or words to say that some of the rest wasn't quoted. It's the figure that a user would raise the budget by.
- Seen: `Over budget: the rest was quoted at 3.00.` Only gaps.csv shows that 19 more pairs are `not_ordered`.

### For the owner to decide
These follow from README.md or NOTES.md, but each could hurt. I saw them all.
- **Ignoring a real input gives old totals with no warning.** After the mill's value is doubled, `report --ignore-columns value` uses its old losses and exits 0. This is NOTES.md's open question.
- **Forgetting `--ignore-columns` once buys the study again.** The demo goes from 9.80 to 19.60, with no warning.
- **Deleting a column of your own does too,** if the losses were bought before it was ignored. Naming it exits 2, since neither list has it, and not naming it costs 9.80 more. The only way round is to keep the column.
- **An older copy of the work folder forgets what was spent since,** so the budget can be spent again.
- **A building that makes its job fail keeps its whole piece missing, and each run pays for that job again.** With a fee of 2.00 on failures, three runs paid 6.00 for it, and its good neighbor never got a loss.
- **A building that always runs out of memory is paid for in every storm.** With one among 20 buildings and 100 storms, 355 jobs ran out of memory, and the study cost 1,212.00 where one job's price was 202.00.
- **A service that limits a job's size with 422, and not 413, leaves the whole piece refused.** Nothing is bought until `--max-pairs` is lowered.
- **A list that's cut short inside a row's last cell is taken as whole,** so a value of 25 is bought in place of 2500000. CSV can't show this, but a missing last newline could draw a warning.
- **A job's file that's restored under another job's name isn't noticed.** The account then has one job twice and loses the other, whose pairs are ordered again.

## 2027-01-07, at 462add5
This one looked where the review above didn't. The code is the same, so its three bugs still stand. I ran the built program against a service of my own, over a socket. It prices a job at 2.00 plus 0.01 a pair, and bills 2.00 for one that runs out of memory.
- A service that's silent, drips its answer, never reads the request, or hangs on one job and one quote. Each silent run ended within 150 seconds of its limit, with its prices held.
- 633 runs with a kill, a full disk or an I/O error at each write, sync, rename, listing or send in turn, and at the first 70 or so opens. The next run always finished the study, with the same totals and the same bill. A trace showed each job synced before its start, but I didn't cut the power.
- A 413 or 401 that's sent before the request is read, chunked and indented answers, closed connections, 429s, a URL with a path, closed or full output, and more odd CSV.
- Editing the lists after rows were refused or too large, and studies with 10,000 basins, 10,000 wide storms or 45,000 earlier jobs.

### Bug

**1. Once a building is too large, its good neighbors are bought one pair at a time, with a fee for each.** List b0 to b19 in one basin, with 100 storms, and let any job with b7 run out of memory. Finish the study, so that b7's 100 pairs are `too_large` and a second run buys nothing. Then change b3's value, and run again.
- Right: one job of 1 by 100, for 3.00, which is what it costs if b7 is sound or is refused with 422. b7's pairs are never ordered again, and nothing of b3's is too large, so there's nothing to split. SPEC.md splits jobs "that prove too large", and NOTES.md avoids needless cuts "since each job may have a fee".
- Seen: 100 jobs of 1 by 1, for 201.00, with no warning. None ran out of memory. Adding a building then cost 201.00 again. With 10.00 of the budget left, adding another spent 8.04 on 4 of its pairs, and left 96 `over_budget`.
- It costs the same if the service answers 413 to any job with b7.
- Storms do it too. With 200 buildings and 5 storms, of which one always runs out of memory, adding a good storm took 128 jobs and 258.00, where one job costs 4.00.

The review above gives the cost of finding such a building. This is paid after it's been found, at each later edit.

### For the owner to decide
These follow from README.md, NOTES.md or SERVICE.md, but each could hurt. I saw them all.
- **A row that you correct may never be bought, if 30 or more are refused.** Of 500 buildings in 100 storms, b0 to b39 were refused, and the rest were bought. After b3 was corrected, two more runs left it `refused`, with "b0 has no value". The same goes for 11 of the 40. It's README.md's limit of 29 tries, but README.md also says that "a row that you correct is bought by the next" run.
- **A rate of 1/N can miss the N-year loss.** A storm that costs 90,000.00, with a rate of 1/75 written as 0.013333333333333334, gave a 75-year loss of 100.00 and a 76-year loss of 90,000.00. Rounding to 15 places puts it just under 1/75, however many digits are given.
- **One row that's too large to send multiplies the first bill.** With 100 buildings, 500 storms, a cell of 200 kB and a 413 above 100 kB, the 99 good buildings took 1,004 jobs and 2,503.00. One job costs 497.00.
- **Another service's losses are used with no warning,** if the model has the same name. After a run against a trial service, a run with the real `FLOOD_URL` called nothing and exited 0.
- **A slip in `--model` buys the study again,** if the service takes it. A trailing space is enough.
- **Two ditto marks in an ignored column drop a building.** If b2's and b3's remarks are each a bare `"`, CSV reads b3's row as part of b2's remarks. The run printed 2 pairs counted and 0 missing for three buildings, and exited 0. A spreadsheet would have quoted them, so it takes editing by hand.
- **No call tells the service that a result is saved,** though it only has to remember a job "until the client has seen it end". With one that forgets a job once it has sent the result, one lost reply lost the paid losses.
- **`write-off` doesn't ask the service, and can't be undone.** A healthy job was written off with no warning, and its pairs were paid for twice.
- **A refused storm costs each later run 30 quotes for each basin.** With 300 basins of 33 buildings and 10 ms a call, a run with nothing to buy and `--wait 1s` took 104 seconds.
- **A long `Retry-After` is ignored.** Told to wait 120 seconds by each 429, a run with 3,000 basins made 9,001 calls in 21 seconds.
- **A 413 takes a minute to be noticed, if the service then neither reads the request nor closes the connection.** A list of 5,000 wide rows took 120 seconds, against 0.4 if it closes.
- **Memory and disk grow with basins times storms, and not only with pairs.** 1,000 buildings with a basin each and 10,000 storms of 12 columns took 2.6 GB of disk and 3.5 GB to report on. That's a fifth of the pairs in README.md's example, and five times its memory.
- **Starting a job gets slower as the folder grows.** Starting 3,000 took 12 seconds in a new folder, and 86 in one that I had filled with 45,000 finished jobs.
