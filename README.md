# flood

flood is a command for people who model floods for insurers. You give it a list of buildings, a list of storms and a budget. It pays an HTTP computing service to estimate the loss to each building in each storm, and adds up a total for each storm. When your lists change, it buys only what it doesn't already have. It's safe to stop it at any time and run it again.

SERVICE.md describes the service, and NOTES.md has the finer rules.

## Trying it
The demo has six buildings in two river basins, three storms, and a stand-in for the service, which needs Python 3 and stops by itself after ten minutes. From the top of this project, build the program and start that service:

    stet build -o tmp/flood
    python3 demo/service.py &
    export FLOOD_URL=http://127.0.0.1:8470 FLOOD_TOKEN=demo

Then buy the losses, with a budget of 20.00:

    tmp/flood run demo/buildings.csv demo/storms.csv --dir tmp/work --model demo-1 --budget 20

That takes about ten seconds. It logs a line to standard error as each job starts and ends, and then prints a summary, in which a *pair* is one building in one storm:

    Pairs: 18 counted, 0 missing.
    Spending: 9.80 charged, 0.00 held for 0 open jobs.

The total for each storm is now in a file:

    cat tmp/work/report/totals.csv

It has:

    storm,loss,buildings_counted,buildings_missing
    10-year,119250.00,6,0
    100-year,1197500.00,6,0
    1000-year,3217500.00,6,0

Now change the value of one building, and run it again:

    sed 's/^mill,Avon,450000/mill,Avon,500000/' demo/buildings.csv > tmp/revalued.csv
    tmp/flood run tmp/revalued.csv demo/storms.csv --dir tmp/work --model demo-1 --budget 20

It buys only that building's three pairs, which cost 2.30 more:

    Pairs: 18 counted, 0 missing.
    Spending: 12.10 charged, 0.00 held for 0 open jobs.

## How a run works
Your two lists and the name of the service's flood model make up a *study*. A *run* is one use of the `run` command, which buys a loss for each of the study's pairs that lacks one. A pair that still has no loss is *missing*, and is listed in the report as a *gap*.

A run groups the pairs that it needs into *pieces*. A piece is some of one basin's buildings, in some of the storms. The run asks the service for a *quote*, which is the price of a piece, and is free to ask for. If the budget has room, it orders the piece as a *job*. A job that runs out of memory is split into two smaller pieces. The service may charge a fee for each job, even one that fails, so fewer jobs are cheaper.

A job is *open* until it's known to have ended, and meanwhile its full price is *held*, which means that it counts against the budget. The run works in *rounds*, a few seconds apart. In each round it asks after every open job, and then orders more.

The *work folder* keeps every job, with its bill and its losses, from one run to the next.

## Everyday use
To buy a study of your own, set `FLOOD_URL` to your service's address and `FLOOD_TOKEN` to your token, and give `run` your lists as in the demo. Both lists are CSV files with an `id` column, and the buildings also have a `basin`. Every column is sent to the service, unless you ignore it, as "Columns of your own" explains.

| Option | What it sets |
|-|-|
| `--dir` | The work folder. It's required. |
| `--model` | The name of the service's model. It's required. |
| `--budget` | The most that all runs on this work folder may spend together. It's required. |
| `--max-jobs` | How many jobs may be open at once, which is 8 by default. |
| `--max-pairs` | The most pairs in one job, which is 100,000 by default. |
| `--poll-every` | The time between rounds, which is 5 seconds by default. |
| `--wait` | How long to wait before leaving the open jobs to the next run. `--wait 0s` makes just one round. By default, a run waits for them all. |
| `--patience` | How long the service may keep failing before the run gives up, which is 5 minutes by default. |

The exit code is 0 if nothing is missing, 1 if there are gaps, 2 for bad input and 3 if the work folder can't be used. It's 4 if the service kept failing or refused the token, or if it billed more than a price and you haven't accepted that bill.

### The report
Each run writes these files in the work folder's report/:

| File | What it has |
|-|-|
| totals.csv | Each storm's loss, and how many buildings are counted and missing. |
| gaps.csv | Each missing pair, and the reason that it's missing. |
| spending.csv | Each job that was ever ordered, with its price and what's charged or still held. |
| annual_by_building.csv | With `--rates`, each building's annual loss, and how many of its pairs are missing. |
| annual_by_basin.csv | With `--rates`, the same for each basin, and its loss for each return period. |

A gap has one of these reasons:

| Reason | What it means |
|-|-|
| `not_ordered` | The pair has yet to be ordered. |
| `over_budget` | The budget had no room for its piece. |
| `running` | Its job is still running. |
| `outcome_unknown` | Its job is open, and may or may not have started. |
| `refused` | The service wouldn't take it, or it's too large to send. |
| `too_large` | It ran out of memory even in a job by itself. |
| `failed` | Its job failed for some other reason. |
| `written_off` | You gave up on its job. |

### When the lists change
Run the same command again. Editing any cell buys that row again, and adding a column buys every row of that list. A loss is kept for good, so going back to an earlier list costs nothing.

To see first what would be bought, use `report`. It writes the same files, and doesn't call the service:

    tmp/flood report demo/buildings.csv demo/storms.csv --dir tmp/work --model demo-1

The demo's first list is still complete, so this prints:

    Pairs: 18 counted, 0 missing.
    Spending: 12.10 charged, 0.00 held for 0 open jobs.

### When the budget runs out
If some pieces don't fit the budget, `run` ends with their prices added up, as in `Over budget: the rest was quoted at 42.90.` Raise `--budget` and run it again to buy them. If anything else is left to order and has no quote, the line says `part of the rest`, and finishing may cost far more.

## Columns of your own
If some columns are only for your own use, name them to `run` or `report`, as in `--ignore-columns renewal,remarks`. They aren't sent to the service, and you can add or edit them for free. This adds a renewal date to the demo's buildings, and buys nothing:

    sed '1s/$/,renewal/; 2,$s/$/,2028-04-01/' demo/buildings.csv > tmp/dated.csv
    tmp/flood run tmp/dated.csv demo/storms.csv --dir tmp/work --model demo-1 --budget 20 --ignore-columns renewal

The spending is just as it was:

    Pairs: 18 counted, 0 missing.
    Spending: 12.10 charged, 0.00 held for 0 open jobs.

There are some things to know before you use it:
- **Naming a column that was already sent buys those rows once more,** even if its cells haven't changed. That may be the whole study. A loss only counts if the service was sent just the rows that it would be sent today, so name a column from the first run that has it. `report` with the option shows what would be bought, for free.
- **Give the option every time.** A command without it takes those columns as inputs, so `run` buys each row that wasn't bought with those very cells.
- **Only name columns that the model doesn't use,** since it has to work without them.
- A name applies to both lists, and is compared exactly, with its case. Order, repeats and spaces around names don't matter, and the option can be repeated. A blank name, `id`, `basin` or a name that neither list has exits with 2.

## Annual and return-period losses
If you know how often each storm is expected, flood can work out the average loss in a year, and the loss that's reached once in N years, where N is called a *return period*. Give `run` or `report` a file of those rates:

    tmp/flood report demo/buildings.csv demo/storms.csv --dir tmp/work --model demo-1 --rates demo/rates.csv

It prints:

    Pairs: 18 counted, 0 missing.
    Spending: 12.10 charged, 0.00 held for 0 open jobs.
    Average annual loss: 24727.50.
    10-year loss: 119250.00.
    100-year loss: 1197500.00.
    250-year loss: 1197500.00.

The file is CSV, with each storm's `id` and its `rate`, the number of times that it's expected in a year. A rate is from 0 to 100, is written like `0.002` or `2E-03`, and is rounded to 15 decimal places. Every listed storm needs one. Other columns are ignored, and rows for other storms are checked and then ignored. The file isn't sent to the service, so revising it is free. You can also keep the rates in the list of storms, with `--rates storms.csv --ignore-columns rate`. Unless it's ignored, a list's `rate` column is an input like any other, so ignore it from the start.

`--return-periods 2,50,1000` chooses other periods, in whole years from 1 to 1,000,000. Without `--rates`, the two annual files are removed.

All arithmetic is exact, and halves round up.
- **A building's annual loss** is the sum of its loss in each storm times that storm's rate, rounded once, to a cent. A basin's is the sum of its buildings' rounded figures, and the study's is the sum of its basins'.
- **The N-year loss** is the largest storm total such that the storms with at least that total have rates that add up to 1/N or more, or 0.00 if there's none. Here 1/N is rounded like a rate, to 15 decimal places, so a rate of 0.013333333333333 gives the 75-year loss. A rate with fewer digits, such as 0.01333, may still fall short, and so may a sum of rounded rates, such as three of 1/300 for the 100-year loss. In the demo, the worst storm's rate of 0.001 falls short of 1/250, and the worst two add up to 0.01, so the second worst gives both the 100-year and the 250-year loss. A basin's comes from its own buildings' totals for each storm, so these don't add up across basins.
- **A missing pair** adds nothing, and its storm keeps its rate. Each printed amount then has `at least` before it, and the files count it in `pairs_missing`.

## When something goes wrong

### A job that's lost
If the service loses a job, its price stays held and its pairs stay missing. `flood write-off JOB --dir FOLDER` counts that price as spent, and lets the next run order them again. The job's id is in gaps.csv and spending.csv. **`write-off` doesn't ask the service, and can't be undone.** So if you write off a job that was healthy, you pay for its pairs twice.

### A bill above its price
If the service bills more than it quoted, that may pass the budget, which no client can prevent. All ordering on that folder then stops until you accept the bill, with `flood accept-bill JOB --dir FOLDER`. Meanwhile `run` still collects open jobs and writes the report, and names each such job.

### Rows that the service refuses
If the service refuses a piece, `run` finds the buildings and storms that are to blame by asking for quotes, which are free. Their pairs are `refused`, with the service's message, and the rest of the piece is bought as one job. Each run looks again, so the next run usually buys a row that you've corrected. But if that row shares a piece with many that are still refused, every run may miss it, because of the first limit below.

The rule is that **a row is to blame if it's refused beside rows that were accepted, and if that blames no row, the whole piece stays refused.** It has these limits:
- The search starts from one accepted pair, and tries up to 29 that are spread over the piece. If all of those are refused, so is the piece, and in a larger piece some gaps may then have another row's message. No good pair is missed if the piece has at most 29 pairs, or if fewer than 29 rows are refused and they're all buildings, all storms, or in a piece with at least 29 of each. If good pairs are missed, take the rows that you know are bad out of the list, or lower `--max-pairs`.
- Buildings that are only refused together leave their whole piece refused, and so do such storms.
- If a building is only refused in one storm, one of the two is blamed for all of its pairs. The next run looks among those.

### Rows that are too large
A pair that runs out of memory by itself is `too_large`, and later runs plan their jobs without it. If the service answers that a piece is too large to send, with status 413, `run` uses free quotes to look for rows that are too large by themselves, and sets them apart. Their pairs are `refused`. Either way, a row that you edit or add beside them is bought as if they weren't there.

Finding what runs out of memory does cost fees, and that includes the new pairs of a row that's too large, as when you add a building beside such a storm.

### A service that falls silent
If the service stops answering, a run ends at most 150 seconds after its `--wait` or `--patience`, with the report written and the open jobs' prices still held. That leaves 15 seconds for the report, which is about what 50 million gaps take.

### A job's file that's missing
The work folder has a file for each job in jobs/, and their number in job-count.txt. If a job's file is missing, every command stops and names it, until you restore it. If it's lost for good, the way on is a new folder, with a budget that's lower by what the old one was charged or still held.

### A work folder that's moved
If the work folder is moved, deleted or replaced while a command is using it, even by an exact copy, that command starts no more jobs, writes nothing under the old name, and exits with 3. A moved folder works under its new name once that command has ended, which is by its next round. There are two limits:
- The folder is checked just before each start is sent. If it goes in the instant after that check, that one job still starts. It's already saved in the folder that ordered it, but not in a copy that was made before it was saved.
- A command opens its folder once it has read its lists, and takes whichever has the name then.

## Limits
- **A job that always fails is paid for again by each run,** if the service charges for failures. One building that makes its job fail keeps its whole piece missing.
- **A slip in `--model` buys the study again,** if the service takes that name. A trailing space is enough.
- **Another service's losses are reused if the model has the same name,** since they're matched by that name and not by the URL. So keep each work folder to one service.
- **A service that limits a job's size with status 422 needs a lower `--max-pairs`.** Only a 413 gets a piece cut for its size, so with 422 the whole piece stays refused.
- **Memory and disk grow with the number of pairs, and also with basins times storms,** since each job's file has the rows of all of its storms. A study of 100,000 buildings and 500 storms takes 400 MB of disk, and 700 MB of memory to report on. In 3,000 basins, `--rates` adds about half to the time of `report`, and 1% to its memory. But 1,000 buildings with a basin each, in 10,000 storms of 12 columns, took 2.6 GB of disk and 3.5 GB of memory, though that's a fifth as many pairs.

## What's proved
`stet prove` proves the rules below for every input. Here two pairs are only the same if their model and their rows, as they're sent, are the same too. The *ledger* is the work folder's record of every job.

- **The budget.** A job is only started while all charges, plus the full prices of all open jobs and its own, are within the budget. Its quoted price is set aside exactly when it fits, and after that only a bill above the price can raise that sum.
- **Saving comes first.** No job is started until the steps that save it, and that look for every job's file, have reported success. That those steps do their work is only tested.
- **No writing by the folder's name.** A command opens at most one folder, and only changes files through that. So a name that comes to mean another folder can't redirect a write.
- **Bills above their price.** No job is started while the ledger has such a bill that's unaccepted, however its job ended and whichever run ordered it. Only `accept-bill` accepts one, and that changes nothing else in the ledger.
- **Nothing is bought twice.** No job is started if another job in the ledger has computed one of its pairs, or is still open and includes one. That covers split jobs, repeats and restarts. A job that you write off no longer counts, even if the service did compute it.
- **Nothing is left out of the plan.** A run begins with a plan that has each pair exactly once, unless it's computed, is in an open job or has run out of memory by itself. The plan has no other pairs. That the run then orders all of it is only tested.
- **Reuse.** Each loss that's used is one that the ledger holds for exactly the same model, building and storm, as they would be sent today. A pair that a job in the ledger has computed always gets a loss.
- **Ignored columns.** Once the lists have been read, none of their rows has an ignored column left in it.
- **totals.csv.** It has a row for each storm, whose total adds each building's loss once, or counts that building as missing.
- **gaps.csv.** It names the basin, building and storm of each pair that the totals leave out, once, and of no other.
- **spending.csv.** It has a row for each job in the ledger, with its price, and its bill or else its full price as held.
- **Annual and N-year losses.** Each building's, each basin's and the study's figures are exactly as defined above. Each pair is in them once or is counted as missing, and the buildings' annual losses add up to their basin's, and the basins' to the study's. The two files show those figures, with one row for each building in the list's order, and one for each building's basin. The summary's figures say `at least` exactly when a pair is missing, though printing them is only tested.
- **Buying never lowers a figure.** With the same lists and rates, no annual or N-year loss falls when missing pairs get a loss and the other pairs keep theirs.
- **Refused rows.** Looking for them starts no job and changes nothing in the ledger. What's left of the piece has each pair whose building and storm aren't blamed, once, and no others. Finding the right rows is only tested.
- **Splitting.** The two parts of a piece have each of its pairs once, and no others. Any piece of more than one pair can be halved. Looking for rows that are too large to send starts no job and changes nothing in the ledger.

Apart from the rule on ignored columns, the proofs don't cover reading the options, the lists, the rates, the work folder or the service's answers. The report's files are proved as a CSV reader sees them, apart from a `'` before a formula. That each is saved under its own name is only tested. For gaps.csv the text is proved, but writing it to the file is only tested.

## What's checked as it runs
- A job's losses have to have one amount for each of its pairs, both as they arrive and as they're loaded.
- No other job may have any pair of a job that an earlier run left open, before that job is started or ordered again. The proof that nothing is bought twice relies on this check for those jobs.

## What's only tested
`stet test --scripts` tries these rules on examples and generated inputs, but they aren't proved:
- An edit to an ignored column changes no total and nothing that's bought, such a column isn't sent, and its name is read and checked correctly.
- A row keeps all of its other cells, the service is sent those rows, and its answers are read correctly and recorded for the right job.
- Each job's buildings are in one basin.
- Quoting, polling and withdrawing each make the call that SERVICE.md gives, and so never start a job.
- Saved jobs are read back, even after a power cut, and the options and the ledger are passed on correctly from the command line to the run and the report.
- A run goes on to order all of its plan that the budget allows, even if some pieces can't be quoted. It orders an earlier run's failures again, and never repeats a job that ran out of memory.
- Every command notices a missing job's file, no crash makes one seem missing, and an accepted bill is saved.
- A command notices a folder that's moved, deleted or replaced, and then starts nothing. That's tried before each of its file operations.
- The right rows are blamed for a refusal, with the right messages, and a piece of which nothing is accepted takes at most 30 quotes.
- Edited rows take one job beside rows that are too large, and a pair is only refused for its size if it's too large to send by itself.
- A run keeps to `--max-jobs`, `--max-pairs`, `--poll-every`, `--wait` and `--patience`. Only the time allowed for each call is proved: it ends within 150 seconds of `--wait`, or of the start of a later silence, and before a silence has lasted 150 seconds more than `--patience`.
- Each gap has the right reason, job and detail, each job's status has the right name, and all of gaps.csv reaches its file.
- Rates and periods are read, rounded and refused correctly, each rate goes to its own storm, and revising them buys nothing.
- annual_by_basin.csv has its basins in order and no others, the annual files are removed without `--rates`, and no crash leaves totals.csv beside another command's files.
- The summary that's printed is right, and so is the exit code.

The tests in src/main.tests and src/scenes/ make whole runs against a fake service, which fails the test if a limit is passed or a pair is bought twice. They include kills, power cuts, disk faults, lost replies, restored backups, two runs at once and generated histories of changing lists. One script in test/ runs 2 million pairs over a real socket, and another checks the annual figures, time and memory of 50 million. slow/silent_service.py times runs against a service that never answers.

All that's proved or tested relies on the service keeping the promises in SERVICE.md, and on the work folder. If that's replaced whole by an older copy, or job-count.txt is deleted along with the newest jobs, their spending is forgotten, and the budget can be spent again.
