# flood

Buys flood losses for insured buildings from an HTTP computing service. It groups the buildings by river basin, orders priced jobs within a budget, and splits any job that runs out of memory. When the lists change, it buys only what it doesn't have. It's safe to stop at any time and run again.

SERVICE.md describes the service, and NOTES.md has the finer rules.

## Trying it
Build it with `stet build -o tmp/flood`. Then start the demo's service, and buy a study:

    python3 demo/service.py &
    export FLOOD_URL=http://127.0.0.1:8470 FLOOD_TOKEN=demo
    tmp/flood run demo/buildings.csv demo/storms.csv --dir tmp/work --model demo-1 --budget 20

Both lists are CSV files with an `id` column, and the buildings also have a `basin`. All the columns are sent to the service. `--budget` limits what all runs on that `--dir` spend together. `run --help` lists the other options.

The report is in tmp/work/report/:

| File | A row for each |
|-|-|
| totals.csv | storm: its loss, and how many buildings are counted and missing |
| gaps.csv | building and storm that's missing, and why: `not_ordered`, `over_budget`, `refused`, `outcome_unknown`, `running`, `too_large`, `failed` or `written_off` |
| spending.csv | job ever ordered: its price, and what's charged or still held |

To see what still holds for a list, without calling the service:

    tmp/flood report demo/buildings.csv demo/storms.csv --dir tmp/work --model demo-1

If the service loses a job, its price stays held and its pairs stay missing. `write-off JOB --dir FOLDER` counts that price as spent, and lets the next run order them again.

The exit code is 0 if nothing is missing, 1 if there are gaps, 2 for bad input, 3 if the work folder can't be used, and 4 if the service kept failing, refused the token or billed above a price.

A study of 100,000 buildings and 500 storms takes 400 MB of disk, and 700 MB of memory to report on.

## What's proved
- **The budget.** A job is only started after it's been saved, and while all charges plus the full prices of all open jobs are within the budget. A job is reserved exactly when it fits. After that, only a bill above its price can raise that sum.
- **Reuse.** Each loss that's used is one that the ledger holds for exactly the same model, building and storm. A pair that any job has computed always gets a loss, and one that an open job includes is always marked as covered.
- **The totals.** Each storm's total adds each building's loss once, or counts that building as missing. The storms that are found to be missing for a building are exactly those left out.
- **Splitting.** The halves of a piece have each of its pairs once, and no others. Any piece of more than one pair can be split.

## What's only tested
- That a row's description has all of its cells, that the service's answers are read correctly, and that saved jobs are read back. The shape of a job's losses is checked as they arrive and as they're loaded.
- That the plan orders each uncovered pair once, and never repeats a job that ran out of memory.
- Writing the totals, the gaps and the account to their files.
- Whole runs, against a fake service that fails the test if the budget is passed or a pair is bought twice. They include kills, power cuts, disk faults, lost replies, two runs at once and generated histories of changing lists. One script runs 2 million pairs over a real socket.

All of it relies on the service keeping the promises in SERVICE.md.
