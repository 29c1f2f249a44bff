# Notes

## Open questions
- **Which service is it?** SPEC.md names none, so SERVICE.md defines the calls that this program makes. A real service may need an adapter. It has to offer a firm price before a job starts, a start that's safe to repeat, and a loss for each building and storm that doesn't depend on the rest of the job.
- **Is the budget for one run, or for all of them?** It's taken to be for all runs on one work folder, so that running the command again can't spend it again.
- **What if the service bills more than its price?** No client can prevent that, and it may pass the budget. The account shows the real bill, and that run orders nothing more.

## Rules that must always hold
1. Each building's loss in each storm is in that storm's total exactly once, or else is in the list of gaps.
2. What I've been charged, plus the full price of every job whose outcome isn't known, never passes my budget.
3. A loss is reused only if the building, the storm and the model are just as they were when I bought it.
4. I don't pay again for a loss that I already have, or that a job is still working on, unless I write that job off.
5. Every job that can cost me money is in my account, even after a crash or a lost reply.
6. A job that runs out of memory is split, and I never pay for the same one again.
