# Notes
README.md explains the words that are used here, such as pair, piece and round.

## Rules that must always hold
1. Each pair is in its storm's total and in the annual losses exactly once, or else is listed as a gap and counted as missing.
2. What I've been charged, plus the full price of every job whose outcome isn't known, never passes my budget.
3. A loss is reused only if the model and the rows that were sent are just what would be sent today.
4. I don't pay again for a loss that I already have, or that a job is still working on, unless I write that job off.
5. Every job that can cost me money stays in the account of the folder that ordered it, even after a crash or a lost reply.
6. A job that runs out of memory is split, and I never pay again for one that includes all of it.
7. No job starts while a bill above its price is unaccepted, or a job's file is missing.
8. Looking for refused rows never spends money.
9. The buildings' annual losses add up exactly to their basin's, and the basins' to the study's.
10. A figure that leaves out a pair always shows that it does, and buying that pair can never lower it.
11. Ignored columns and rates are never sent to the service, and editing them never changes a storm's total or what a run buys. Rates that are kept in a list only count here if that column is ignored.

## Other rules

### Lists, rates and periods
- Cells are compared as text, with their case, so 100 isn't 100.0 and avon isn't Avon. The order of rows and columns doesn't matter, and nor do spaces around a cell or a period.
- A blank or repeated id, or two columns with the same name, refuses a whole list or rates file. A column with no name only refuses a list.
- A column whose name has a comma can't be ignored.
- A list or a rates file that's one of the report's five files is refused, with or without `--rates`, since it would be overwritten or removed.
- A rate has to be in range as it's written, before it's rounded. So 100.0000000000000001 and -1E-20 are refused, and 1E-20 is 0.
- A period is only digits, so 1e3 and 10.0 are refused.

### Ordering
- A piece is split by halving its buildings or its storms, whichever it has more of.
- Running out of memory only counts against the model and the rows that were sent. So a `too_large` pair is ordered again once its building, its storm or the model changes, or a column that it was sent is ignored.
- A job that fails for another reason, or whose quote expires, is ordered again whole by the next run, and not by the one that ordered it. Meanwhile its pairs are left to order with no quote, so the amount over budget is for `part of the rest`. Pairs that are refused, too large or in an open job aren't left to order.
- A piece that the budget has no room for is passed over, and isn't split to fit, since each job may have a fee. Cheaper ones are still bought, and so is that one if a low bill makes room.
- A piece whose quote fails is tried again in the next round, and so is a search for bad rows whose quote fails. Meanwhile the round goes on to the other pieces, unless the service can't be reached or quotes have been failing for all of `--patience`.
- Bad rows are looked for in each piece that's refused or too large to send, as it stands after any cut for `--max-pairs` or for size. A pair whose building and storm are both refused has the building's message.
- The search for rows that are too large to send gives up if the same quote fails twice, or any fails in a run's last round. The piece is then halved, which may cost one more fee.

### Open jobs and bills
- A run waits for all open jobs, even those whose rows have since changed, and they all count toward `--max-jobs`. So with `--max-jobs 1`, a job that always hangs has to be written off before more is bought.
- A job that may never have started is started again if all of it would still be sent as it is, the budget allows and no bill is unaccepted. Otherwise it's withdrawn. Its price is held until the service says how it ended.
- A job's file that's restored from a backup may say that it's open when it had ended. If another job has since bought or ordered any of its pairs, it's never started or ordered again, and the rest of its pairs wait for the next run. Nor is it started if it includes all of a job that has since run out of memory.
- A bill's acceptance is kept in its job's file, so restoring an older copy of that file asks for it again.

### Time limits
- A call has 60 seconds, for up to three attempts. One that hangs is made again in the next round.
- While the service answers, even with errors, a run only stops for `--wait` or `--patience` between rounds. Each call in a round that hangs adds a minute.
- Once a limit has passed, 135 seconds with no answer end the round, and the limit that passed first gives the exit code. In that time two calls get their full minute and four more get a few seconds, so six calls in a row that always hang are taken for a silent service.
- If a round's last call got no answer, the next round doesn't wait for `--poll-every` past the end of `--patience`.

### The report
- Only the run that met them gives `over_budget` and `refused` as reasons. `report` calls those pairs `not_ordered`, or says how their last job ended.
- The report is only replaced at the end of `run` or `report`, so a run that's killed leaves the old one. If totals.csv is there, the report's other files are all from the same command.
- A missing pair is counted, and gives `at least`, even if its storm's rate is 0.
- A cell that a spreadsheet would run as a formula gets a `'` in front.

### The work folder
- One command at a time can use a work folder.
- A job's file or a job-count.txt that can't be read stops every command, as a missing job's file does. If a job's file goes missing during a run, that run stops before its next start, with exit code 3 and no new report.
- A work folder also counts as moved if a folder above it is, or if `--dir` is a link that comes to lead elsewhere. The command then makes no more calls and begins no report, but an answer that was on its way is still saved in the moved folder.
- A link in the work folder is only followed if it leads to something that exists in that folder.
- Any file in jobs/ that's named like 000123.json is taken as proof of that many jobs, even after it's removed. If it was a stray, delete job-count.txt, and the next command counts again.
