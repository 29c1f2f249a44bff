# flood

Buys flood losses for insured buildings from an HTTP computing service. It groups the buildings by river basin, orders priced jobs within a budget, and splits any job that runs out of memory. When the lists change, it buys only what it doesn't have. It's safe to stop at any time and run again.

SERVICE.md describes the service, and NOTES.md has the finer rules.

## Trying it
Build it with `stet build -o tmp/flood`. Then start the demo's service, and buy a study:

    python3 demo/service.py &
    export FLOOD_URL=http://127.0.0.1:8470 FLOOD_TOKEN=demo
    tmp/flood run demo/buildings.csv demo/storms.csv --dir tmp/work --model demo-1 --budget 20

Both lists are CSV files with an `id` column, and the buildings also have a `basin`. All the columns are sent to the service, unless you ignore them, as below. `--budget` limits what all runs on that `--dir` spend together. `run --help` lists the other options.

The report is in tmp/work/report/:

| File | A row for each |
|-|-|
| totals.csv | storm: its loss, and how many buildings are counted and missing |
| gaps.csv | building and storm that's missing, and why: `not_ordered`, `over_budget`, `refused`, `outcome_unknown`, `running`, `too_large`, `failed` or `written_off` |
| spending.csv | job ever ordered: its price, and what's charged or still held |
| annual_by_building.csv | building, with `--rates`: its annual loss, and how many of its pairs are missing |
| annual_by_basin.csv | basin, with `--rates`: the same, and its loss for each return period |

To see what still holds for a list, without calling the service:

    tmp/flood report demo/buildings.csv demo/storms.csv --dir tmp/work --model demo-1

If some pieces don't fit the budget, `run` ends with their prices added up, as in `Over budget: the rest was quoted at 42.90.` If anything else is left to order and has no quote, it says `part of the rest`, and finishing may cost far more.

If the service loses a job, its price stays held and its pairs stay missing. `write-off JOB --dir FOLDER` counts that price as spent, and lets the next run order them again.

If the service bills more than a price, all ordering on that folder stops until you accept the bill, with `accept-bill JOB --dir FOLDER`. Meanwhile `run` still collects open jobs and writes the report, and names each such job.

If the service falls silent, a run ends at most 150 seconds after its `--wait` or `--patience`, with the report written and the open jobs' prices still held. That leaves 15 seconds for the report, which is about what 50 million gaps take.

The work folder has a file for each job in jobs/, and their number in job-count.txt. If a job's file is missing, every command stops and names it, until you restore it. If it's lost for good, the way on is a new folder, with a budget that's lower by what the old one was charged or still held.

If the work folder is moved, deleted or replaced while a command is using it, even by an exact copy, that command starts no more jobs, writes nothing under the old name, and exits with 3. A moved folder works under its new name once that command has ended, which is by its next round. There are two limits:
- The folder is checked just before each start is sent. If it goes in the instant after that check, that one job still starts. It's already saved in the folder that ordered it, but not in a copy that was made before it was saved.
- A command opens its folder once it has read its lists, and takes whichever has the name then.

The exit code is 0 if nothing is missing, 1 if there are gaps, 2 for bad input, 3 if the work folder can't be used, and 4 if the service kept failing or refused the token, or a bill above its price is unaccepted.

A study of 100,000 buildings and 500 storms takes 400 MB of disk, and 700 MB of memory to report on. In 3,000 basins, `--rates` adds about half to the time of `report`, and 1% to its memory.

## Columns of your own
Editing any cell buys that row again. If some columns are only for your own use, name them to `run` or `report`, as in `--ignore-columns renewal,remarks`. They aren't sent to the service, and you can add or edit them for free. This adds a renewal date to the demo's buildings, and buys nothing:

    sed '1s/$/,renewal/; 2,$s/$/,2028-04-01/' demo/buildings.csv > tmp/dated.csv
    tmp/flood run tmp/dated.csv demo/storms.csv --dir tmp/work --model demo-1 --budget 20 --ignore-columns renewal

- **Naming a column that was already sent buys those rows once more,** even if its cells haven't changed. That may be the whole study. A loss only counts if the service was sent just the rows that it would be sent today, so name a column from the first run that has it. `report` with the option shows what would be bought, for free.
- **Give the option every time.** A command without it takes those columns as inputs, so `run` buys each row that wasn't bought with those very cells.
- **Only name columns that the model doesn't use,** since it has to work without them.
- A name applies to both lists, and is compared exactly, with its case. Order, repeats and spaces around names don't matter, and the option can be repeated. A blank name, `id`, `basin` or a name that neither list has exits with 2.

## Annual and return-period losses
Give `run` or `report` a file of rates:

    tmp/flood report demo/buildings.csv demo/storms.csv --dir tmp/work --model demo-1 --rates demo/rates.csv

After the `Spending:` line, it prints:

    Average annual loss: 24727.50.
    10-year loss: 119250.00.
    100-year loss: 1197500.00.
    250-year loss: 1197500.00.

The file is CSV, with each storm's `id` and its `rate`, the number of times that it's expected in a year. A rate is from 0 to 100, is written like `0.002` or `2E-03`, and is rounded to 15 decimal places. Every listed storm needs one. Other columns are ignored, and rows for other storms are checked and then ignored. The file isn't sent to the service, so revising it is free. You can also keep the rates in the list of storms, with `--rates storms.csv --ignore-columns rate`. Unless it's ignored, a list's `rate` column is an input like any other, so ignore it from the start.

`--return-periods 2,50,1000` chooses other periods, in whole years from 1 to 1,000,000. Without `--rates`, the two annual files are removed.

All arithmetic is exact, and halves round up.
- **A building's annual loss** is the sum of its loss in each storm times that storm's rate, rounded once, to a cent. A basin's is the sum of its buildings' rounded figures, and the study's is the sum of its basins'.
- **The N-year loss** is the largest storm total such that the storms with at least that total have rates that add up to 1/N or more, or 0.00 if there's none. Here 1/N is rounded like a rate, to 15 decimal places, so a rate of 0.013333333333333 gives the 75-year loss. A rate with fewer digits, such as 0.01333, may still fall short, and so may a sum of rounded rates, such as three of 1/300 for the 100-year loss. In the demo, the worst storm's rate of 0.001 falls short of 1/250, and the worst two add up to 0.01, so the second worst gives both the 100-year and the 250-year loss. A basin's comes from its own buildings' totals for each storm, so these don't add up across basins.
- **A missing pair** adds nothing, and its storm keeps its rate. Each printed amount then has `at least` before it, and the files count it in `pairs_missing`.

## Rows that the service refuses
If the service refuses a piece, `run` finds the buildings and storms that are to blame by asking for quotes, which are free. Their pairs are `refused`, with the service's message, and the rest of the piece is bought as one job. Each run looks again, so a row that you correct is bought by the next.

The rule is that **a row is to blame if it's refused beside rows that were accepted, and if that blames no row, the whole piece stays refused.** It has these limits:
- The search starts from one accepted pair, and tries up to 29 that are spread over the piece. If all of those are refused, so is the piece, and in a larger piece some gaps may then have another row's message. No good pair is missed if the piece has at most 29 pairs, or if fewer than 29 rows are refused and they're all buildings, all storms, or in a piece with at least 29 of each. If good pairs are missed, take the rows that you know are bad out of the list, or lower `--max-pairs`.
- Buildings that are only refused together leave their whole piece refused, and so do such storms.
- If a building is only refused in one storm, one of the two is blamed for all of its pairs. The next run looks among those.

## Rows that are too large
A pair that runs out of memory by itself is `too_large`, and later runs plan their jobs without it. If a piece is too large to send, `run` uses free quotes to look for rows that are too large by themselves, and sets them apart. Their pairs are `refused`. Either way, a row that you edit or add beside them is bought as if they weren't there.

Finding what runs out of memory does cost fees, and that includes the new pairs of a row that's too large, as when you add a building beside such a storm.

## What's proved
A *pair* is one building in one storm, under one model, with their rows as they're sent. The *ledger* is the work folder's record of every job. A job is *open* until it's known to have ended.

- **The budget.** A job is only started while all charges, plus the full prices of all open jobs and its own, are within the budget. Its quoted price is set aside exactly when it fits, and after that only a bill above the price can raise that sum.
- **Saving comes first.** No job is started until the steps that save it, and that look for every job's file, have reported success. That those steps do their work is only tested.
- **No writing by the folder's name.** A command opens at most one folder, and only changes files through that. So a name that comes to mean another folder can't redirect a write.
- **Bills above their price.** No job is started while the ledger has such a bill that's unaccepted, however its job ended and whichever run ordered it. Only `accept-bill` accepts one, and that changes nothing else in the ledger.
- **Nothing is bought twice.** No job is started if another job in the ledger has computed one of its pairs, or is still open and includes one. That covers split jobs, repeats and restarts. A job that you write off no longer counts, even if the service did compute it.
- **Nothing is left out of the plan.** A run begins with a plan that has each pair exactly once, unless it's computed, is in an open job or has run out of memory by itself. The plan has no other pairs. That the run then orders all of it is only tested.
- **Reuse.** Each loss that's used is one that the ledger holds for exactly the same model, building and storm, as they would be sent today. A pair that a job in the ledger has computed always gets a loss.
- **Ignored columns.** Once the lists have been read, none of their rows has an ignored column left in it.
- **totals.csv.** It has a row for each storm, whose total adds each building's loss once, or counts that building as missing.
- **gaps.csv.** It names the basin, building and storm of each pair that the totals leave out, once, and of no other.
- **spending.csv.** It has a row for each job in the ledger, with its price, and its bill or else its full price as held.
- **Annual and N-year losses.** Each building's, each basin's and the study's figures are exactly as defined above. Each pair is in them once or is counted as missing, and the buildings' annual losses add up to their basin's, and the basins' to the study's. The two files show those figures, with one row for each building in the list's order, and one for each building's basin. The summary's figures say `at least` exactly when a pair is missing, though printing them is only tested.
- **Buying never lowers a figure.** With the same lists and rates, no annual or N-year loss falls when missing pairs get a loss and the other pairs keep theirs.
- **Refused rows.** Looking for them starts no job and changes nothing in the ledger. What's left of the piece has each pair whose building and storm aren't blamed, once, and no others. Finding the right rows is only tested.
- **Splitting.** The two parts of a piece have each of its pairs once, and no others. Any piece of more than one pair can be halved. Looking for rows that are too large to send starts no job and changes nothing in the ledger.

Apart from that one rule on ignored columns, the proofs don't cover reading the options, the lists, the rates, the work folder or the service's answers. The report's files are proved as a CSV reader sees them, apart from a `'` before a formula. That each is saved under its own name is only tested. For gaps.csv the text is proved, but writing it to the file is only tested.

## What's checked as it runs
- The shape of a job's losses, as they arrive and as they're loaded.
- That no other job has any pair of a job that an earlier run left open, before that job is started or ordered again. The proof that nothing is bought twice relies on this check for those jobs.

## What's only tested
- That an edit to an ignored column changes no total and nothing that's bought, that such a column isn't sent, and that its name is read and checked correctly.
- That a row's description has all of its other cells, that the service is sent those rows, and that its answers are read correctly and recorded for the right job.
- That each job's buildings are in one basin.
- That quoting, polling and withdrawing each make the call that SERVICE.md gives, and so never start a job.
- That saved jobs are read back, even after a power cut, and that the options and the ledger are passed on correctly from the command line to the run and the report.
- That a run goes on to order all of its plan that the budget allows, even if some pieces can't be quoted, orders an earlier run's failures again, and never repeats a job that ran out of memory.
- That every command notices a missing job's file, that no crash makes one seem missing, and that an accepted bill is saved.
- That a command notices a folder that's moved, deleted or replaced, and then starts nothing. That's tried before each of its file operations.
- Which rows are blamed for a refusal, their messages, and the limit of 30 quotes for a piece of which nothing is accepted.
- That edited rows take one job beside rows that are too large, and that a pair is only refused for its size if it's too large to send by itself.
- `--max-jobs`, `--max-pairs`, `--poll-every`, `--wait` and `--patience`. Only the time allowed for each call is proved: it ends within 150 seconds of `--wait`, or of the start of a later silence, and before a silence has lasted 150 seconds more than `--patience`.
- The reason, job and detail of each gap, the name of each job's status, and that the parts of gaps.csv reach its file.
- That rates and periods are read, rounded and refused correctly, that each rate goes to its own storm, and that revising them buys nothing.
- That annual_by_basin.csv has its basins in order and no others, that the annual files are removed without `--rates`, and that no crash leaves totals.csv beside another command's files.
- The summary that's printed, and the exit code.
- Whole runs, against a fake service that fails the test if a limit is passed or a pair is bought twice. They include kills, power cuts, disk faults, lost replies, restored backups, two runs at once and generated histories of changing lists. One script runs 2 million pairs over a real socket, another checks the annual figures, time and memory of 50 million, and slow/silent_service.py times runs against one that never answers.

All of it relies on the service keeping the promises in SERVICE.md, and on the work folder. If that's replaced whole by an older copy, or job-count.txt is deleted along with the newest jobs, their spending is forgotten, and the budget can be spent again.
