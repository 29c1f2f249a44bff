# Notes

## Open questions
- **Do the pairs of a job that has just failed count as left to order, with no quote?** For now they do, as do those whose quote expired, since the next run pays for them and the amount over budget leaves them out. So that run says `part of the rest`. Pairs that are refused, too large or in an open job don't count.

## Rules that must always hold
1. Each building's loss in each storm is in that storm's total exactly once, or else is in the list of gaps.
2. What I've been charged, plus the full price of every job whose outcome isn't known, never passes my budget.
3. A loss is reused only if the model and the rows that were sent are just what would be sent today.
4. I don't pay again for a loss that I already have, or that a job is still working on, unless I write that job off.
5. Every job that can cost me money stays in the account of the folder that ordered it, even after a crash or a lost reply.
6. A job that runs out of memory is split, and I never pay for the same one again.
7. No job starts while a bill above its price is unaccepted, or a job's file is missing.
8. Looking for refused rows never spends money.
9. The buildings' annual losses add up exactly to their basin's, and the basins' to the study's. Each pair is in them once, or is counted as missing.
10. A figure that leaves out a pair always shows that it does, and buying that pair can never lower it.
11. The rates that `--rates` reads are never sent to the service, and never affect what's bought, unless that file is also a list and its `rate` column isn't ignored.
12. An edit to an ignored column never changes a storm's total, or what a run buys.

## Other rules
- Every column of a list is an input unless `--ignore-columns` names it, so editing one buys that row again, and adding one buys every row. Cells are compared as text, so 100 isn't 100.0. The order of rows and columns, and spaces around a cell, don't matter.
- An ignored column isn't sent to the service. So a command that doesn't name it finds no loss for the rows that were bought without it.
- A job that was sent a column that's now ignored is like any job whose rows have changed. It's collected if it's running, and withdrawn if it never started. If it ran out of memory, that says nothing about today's rows.
- A column whose name has a comma can't be ignored.
- Basins and ids are compared exactly, with their case. A blank or repeated id, or a column with no name, refuses the whole list.
- A loss is kept for good, so going back to an earlier list costs nothing.
- A work folder belongs to one service. Its results are matched by the model's name, and not by the URL.
- A piece is split by halving its buildings or its storms, whichever it has more of, once any rows that are too large to send have been set apart. No piece is ordered that includes all of one that ran out of memory.
- A single pair that runs out of memory stays a gap until its building, its storm or the model changes.
- A job that fails for another reason, or whose quote expires, is ordered again whole by the next run, and not by the one that ordered it.
- A piece that the budget has no room for is passed over, and isn't split to fit, since each job may have a fee. Cheaper ones are still bought, and so is that one if a low bill makes room.
- Refused rows are looked for in each piece, after any cut for `--max-pairs` or for size. A pair whose building and storm are both refused has the building's message. The quotes of a search are left to expire, and one that fails is made again in the next round.
- Rows that are too large to send are looked for in each piece that draws a 413, after any cut for `--max-pairs`, and in the first run too. If the same quote of that search fails twice, or any fails in a run's last round, the piece is halved, which may cost one more fee.
- A piece whose quote fails is tried again in the next round. Meanwhile the round goes on to the other pieces, unless the service can't be reached or quotes have been failing for all of `--patience`.
- A bill above its price may pass the budget, which no client can prevent. Its acceptance is kept in its job's file, so restoring an older copy of that file asks for it again.
- A job that may never have started is started again if all of it is still wanted, the budget allows and no bill is unaccepted. Otherwise it's withdrawn. Its price is held until the service says how it ended.
- A job's file that's restored from a backup may say that it's open when it had ended. If another job has since bought or ordered any of its pairs, it's never started or ordered again, and the rest of its pairs wait for the next run. Nor is it started if it includes all of a job that has since run out of memory.
- A run waits for all open jobs, even those of an earlier list, and they all count toward `--max-jobs`. So with `--max-jobs 1`, a job that always hangs has to be written off before more is bought.
- A call has 60 seconds, for up to three attempts. One that hangs is made again in the next round.
- While the service answers, even with errors, a run only stops for `--wait` or `--patience` between rounds of calls, so `--wait 0s` makes one round. Each call in it that hangs adds a minute.
- Once a limit has passed, 135 seconds with no answer end the round, and the limit that passed first gives the exit code. In that time two calls get their full minute and four more get a few seconds, so six calls in a row that always hang are taken for a silent service.
- If a round's last call got no answer, the next round doesn't wait for `--poll-every` past the end of `--patience`.
- Only the run that met them gives `over_budget` and `refused` as reasons. `report` calls those pairs `not_ordered`, or says how their last job ended.
- The report is only replaced at the end of `run` or `report`, so a run that's killed leaves the old one. If totals.csv is there, the report's other files are all from the same command.
- A list or a rates file that's one of the report's five files is refused, with or without `--rates`, since it would be overwritten or removed.
- A rate has to be from 0 to 100 as it's written, before it's rounded. So 100.0000000000000001 and -1E-20 are refused, and 1E-20 is 0.
- A rates file may have columns with no name, unlike a list. As in a list, no two columns may have the same name.
- A missing pair is counted, and gives `at least`, even if its storm's rate is 0.
- Spaces around a period don't matter. A period is only digits, so 1e3 and 10.0 are refused.
- A cell of the report that a spreadsheet would run as a formula gets a `'` in front.
- One command at a time can use a work folder. A job's file that's unreadable or missing stops every command, as does an unreadable job-count.txt. A file that goes missing during a run stops it before its next start, with exit code 3 and no new report.
- A work folder also counts as moved if a folder above it is, or if `--dir` is a link that comes to lead elsewhere. The command then makes no more calls and begins no report, but an answer that was on its way is still saved in the moved folder.
- A link in the work folder is only followed if it leads to something that exists in that folder.
- Any file in jobs/ that's named like 000123.json is taken as proof of that many jobs, even after it's removed. If it was a stray, delete job-count.txt, and the next command counts again.
