# Make the Credits Last

`credits` tracks a rented Linux server's processor credits from measured use, and rations background jobs so that enough remain for the daily rush. A credit is one processor for one minute.

## Using it
Build it with `stet release -o out/credits`, and put out/ on your PATH. Then, as the user who owns the jobs or as root:

    credits set --rate 12 --cap 288 --balance 150   # from your provider; the rate is per hour
    credits set --reserve 40                        # optional: a tenth of the cap otherwise
    credits mark backup.sh                          # this can wait, and so can its descendants
    credits run &                                   # measure, learn, pause and resume
    credits status

`status` shows the balance, the jobs and each hour of the next day. Here are a few rows, around an evening rush:

    UTC    Foreground  Balance  With jobs
    17:00        7.00   223.38     154.80  ████████████████████░░░░░░░░
    18:00       54.00   181.38     112.80  ███████████████░░░░░░░░
    19:00       54.00   139.38      70.80  █████████░░░░░░░░░
    20:00       54.00    97.38      28.80  ████░░░░░░░░░

*Foreground* is the use expected since the row above. *Balance* is what's left if no job runs, and *With jobs* if they take all that they may.

- A name is a program's or a script's file name, and `mark` says how many processes it covers now. `mark --pid PID` marks one process, and `unmark` takes either kind back.
- `set`, `mark` and `unmark` take effect during a run. Your provider measures a little differently, so correct the balance now and then.
- The first day is for learning, and jobs get little but overflow until much of it has passed.
- When a run ends, its jobs are resumed, by a watchdog process if it was killed. If both were killed, `credits resume` or the next run takes them over.
- Files are kept in `$XDG_STATE_HOME/credits`, or else `~/.local/state/credits`.

Jobs are paused with SIGSTOP, perhaps for hours, and keep their locks and connections meanwhile. Mark only work that the foreground never waits for, and mark the outermost script, since `su` and `sudo` stop themselves along with their child. Start jobs from cron, a service or `setsid`, since closing a terminal kills its stopped jobs.

## What's proved
- Given the elapsed and busy time between two readings, the balance changes by exactly what was earned and used, in whole units, and stops at the cap and at zero. The projected balances stay in that range too.
- Jobs get a turn only if keeping every processor busy throughout it would leave each point of the forecast at or above the reserve, or else no lower than it would have been. Whenever that's true of a full turn, they're granted one.
- The only signals sent to other processes are SIGCONT and SIGSTOP. SIGSTOP goes only to a process that, at the latest reading, is marked or descends from one that is. Init and the run itself never count as jobs.
- A process is on the saved list of paused jobs before it's paused.

## What's only tested
Reading /proc and taking the difference of two readings, separating the foreground's use, learning the pattern, making the forecast, that every job is found, and that jobs are paused and resumed as was decided. The tests play whole days on a simulated server, and the scripts in test/ and slow/ use real processes. Saved files are checked as they're read.

## Limits
The reserve is the margin for these, and a balance that's at the reserve can fall below it.
- **A job runs until it's noticed, even when nothing is spare.** That takes up to one `--interval` of `run`, a second by default, so a lone short job may run to its end. While short-lived processes keep coming, it takes about 40 ms, and the run costs 1 to 2% of a processor in place of 0.25%. In one trial, 40 jobs of a tenth of a second were all paused, and had cost 0.03 credits.
- A job that ends unnoticed is learned as foreground, unless its parent is a job. So if something starts many short jobs and nothing else, mark that instead, which closes both gaps.
- A turn overruns by the time that a round takes, usually a few milliseconds, or by more if the disk takes longer than the turn to save a file.
- A forecast can be wrong.
