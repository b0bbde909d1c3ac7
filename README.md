# Make the Credits Last

`credits` tracks a rented Linux server's processor credits from measured use, and rations background jobs so that enough remain for the daily rush. A credit is one processor for one minute.

## Using it
Build it with `stet release -o out/credits`, and put out/ on your PATH. Then, as the user who owns the jobs or as root:

    credits set --rate 12 --cap 288 --balance 150   # from your provider; the rate is per hour
    credits set --reserve 40                        # optional: a tenth of the first cap otherwise
    credits mark backup.sh                          # this can wait, and so can its descendants
    credits mark backup.sh --daily 10               # optional: keep 10 credits a day for it
    credits run &                                   # measure, learn, pause and resume
    credits status

`status` shows the balance, the jobs and each hour of the next day. Here are a few rows, around an evening rush:

    UTC    Foreground  Balance  With jobs
    17:00        7.00   223.38     154.80  ████████████████████░░░░░░░░
    18:00       54.00   181.38     112.80  ███████████████░░░░░░░░
    19:00       54.00   139.38      70.80  █████████░░░░░░░░░
    20:00       54.00    97.38      28.80  ████░░░░░░░░░

*Foreground* is the use expected since the row above. *Balance* is what's left if no job runs, and *With jobs* if they take all that they may. Jobs leave what the next seven days need, so *With jobs* and Spare may allow for a rush that's beyond the chart and Lowest, which cover one day.

- A name is a program's or a script's file name, and `mark` says how many processes it covers now. `mark --pid PID` marks one process, and `unmark` takes either kind back.
- A script also goes by its name after options, as in `python3 -u job.py` or `bash -eu job.sh`, if each is one dash followed by one or more of these letters:
  - for Python: `u B O E I s`
  - for a shell (sh, bash, dash or zsh): `e u x v`
  - for Perl or Ruby: `w`
- After any other option it doesn't go by its name, and nor does a script that has replaced itself by `exec`. Mark a script that calls it.
- A process is believed about its name. If that has 15 bytes or more and its arguments don't show it, as when they're replaced by a title, mark its pid or its parent. Do the same for such a program, other than a script, if it's started by a path with a space in a folder's name.
- `set`, `mark`, `unmark` and `expect` take effect during a run. Your provider measures a little differently, so correct the balance now and then.
- A `set` that leaves the reserve below what half an hour earns succeeds, but warns on standard error that a rush may run short.
- The first day is for learning, and jobs get little but overflow until most of it has passed.
- When a run ends, its jobs are resumed, by a watchdog process if it was killed. If both were killed, `credits resume` or the next run takes them over.
- Files are kept in `$XDG_STATE_HOME/credits`, or else `~/.local/state/credits`.

Jobs are paused with SIGSTOP, perhaps for hours, and keep their locks and connections meanwhile. Mark only work that the foreground never waits for, and mark the outermost script, since `su` and `sudo` stop themselves along with their child. If root started them, run `credits` as root too, or it can't wake them. Start jobs from cron, a service or `setsid`, since a paused job that was started from a terminal is killed when that closes, or when the script that started it ends, even if that has become the run by `exec`. Under `timeout`, that isn't enough: see "Limits".

### Jobs from a terminal or tmux
A shell with job control, such as one at a terminal or a script with `set -m`, takes a paused command for one that has finished. So when such a shell or tmux starts a marked shell script, the run pauses what the script starts, and leaves the script itself alone. Its use still counts under its mark.

**Such a shell still goes on when any other program is paused, and that can lose data.** `./backup.py; rm data` removes the data before it's copied. Call that program from a shell script, and mark the script:

    #!/bin/sh
    ./backup.py

That script mustn't have `set -m`, or call the program by `exec`. Start it directly, since `su` and `sudo` stop along with it, and the shell then goes on.

### Allowances
`mark NAME --daily 10`, or the same with `--pid`, gives a mark an allowance of 10 credits a UTC day. `--daily 0` removes it, and marking again without `--daily` keeps it. `status` shows each mark's use, as a run last saved it, up to a minute ago:

    Marked   backup.sh: 1 process, 0 paused, used 3.20 of 10.00 today
    Marked   crawl.py: no process now, used 41.07 today

    Spare    20.00 for background jobs now
    Others   10.00 of that for jobs with no allowance left

- A job with allowance left runs whenever any job may. The others get only what an eight-day forecast leaves above the reserve and all the allowances in full, or what's about to overflow. An allowance is no ceiling: a job that has used it up goes on like any other.
- A job counts under the nearest mark with an allowance, on itself or an ancestor, or else under the nearest mark.
- A marked script with no allowance may be paused before it starts a job that has one. If that would hold up your backup, give the allowance to the script.

### Announcing a rush
The pattern knows only last week. If you know better, say how many credits an hour the foreground will use in all, and when, in UTC:

    credits expect 54 --from 2027-01-09T18:00 --hours 3
    credits expect --clear

`--from` is a full hour, in just that form. `--hours` is from 1 to 48, and is 1 if left out. The hours may have begun, but not ended. Until they end, `status` has this above Spare:

    Expected 54.00 an hour for 3 hours from 2027-01-09 18:00 UTC

- There's one announcement at a time, and a new one replaces it. It survives `set` and a restart.
- It only raises the forecast: a quarter of an hour that was expected to be busier still is.
- It teaches the pattern nothing, but what's really used is learned as always. So for a week after a big launch, jobs leave credits for one like it on each of the next seven days, and may get nothing but overflow.
- **Jobs leave credits for an announced hour only once it's in the forecast, seven days ahead,** or eight for those that wait for allowances. Until then they may spend down to the reserve. If the rush needs more than a week can save, hold them back sooner with a higher `--reserve`.

## What's proved
A run works in *rounds*. Each takes a *reading* of /proc, and then either pauses the jobs or gives them a *turn* to run until the next round. The proofs start from what was read from /proc and from the saved files, and end at the calls that send a signal or save a file.
- **The balance.** `set` takes the figures just as you entered them. Between two readings, the balance changes by exactly what was earned and used, in whole units. It stays between zero and the cap, and so do the projected balances.
- **Time unwatched.** If two readings are more than five minutes apart, the earnings come first and the use last. So the balance is never higher than the same use would have left it, whenever in that time it came. A reboot is the exception: whatever was earned and used between the last saved reading and the reboot is left out, so the balance may be too high.
- **The forecast** covers the rest of this quarter of an hour and the seven days after it. Each later quarter is expected to be as busy as on the busiest day that's remembered, or to use twice what it earns if none is. Learning a quarter's use keeps the seven days before it, and changes no other time of day.
- **An announcement** raises the forecast to your figure in the hours that you gave, wherever it was lower. It never lowers the forecast, and changes no other hours, not even the same ones on another day. Jobs aren't held back for the part of it that's still beyond the forecast.
- **The rest of this quarter** is expected to be at least as busy as it's remembered, and at least as announced. What an announced quarter has fallen short while a run watched it is still expected too. Only that least total is proved, and not that the estimate is never too high, or how it's spread over the minutes.
- **Whether there's a turn.** Each round goes by the latest figures, announcement and reading. It gives a turn only if the jobs could keep every processor busy throughout it, and still leave each point of the forecast at or above the reserve, or no lower than it would have been anyway. Whenever that's true of a whole `--interval`, the turn is that long.
- **What's set aside** is the sum of the allowances, apart from those on a process that has ended.
- **Who a turn is for.** It's for every job if nothing is set aside, or an eight-day forecast could bear both the turn and all that's set aside, or one interval's earnings would pass the cap. Otherwise it's for just the jobs with allowance left, going by the use that has been counted. So away from the cap, a turn for every job leaves the reserve and all that's set aside.
- **A mark's use.** A job's mark is the one that "Allowances" describes, and on one process a pid's mark comes before a name's. What's charged to a mark adds up through a UTC date, and starts from zero on another.
- **The jobs** are all the processes in a reading that are marked or descend from one that is. But init, the run, its ancestors and its watchdog are never jobs, and a mark on one of them may cover nothing.
- **Pausing and resuming.** Unless a round fails, it resumes every job that the run has paused and that the turn is for, and sends SIGSTOP to every other running job that it may signal, apart from the scripts below. No job is paused during a turn that's for it. While a run goes on, no job is resumed without such a turn, except one of those scripts, or a stopped parent that's woken along with its child. The run never asks for the next round later than the end of the turn, or of the interval if there's no turn. How long the round then takes to pause the jobs isn't proved.
- **Scripts that are left alone.** If a reading says that a shell with job control or tmux started a shell script, the script isn't sent SIGSTOP, unless its parent is marked too or descends from a process that is. Telling which scripts those are is only tested.
- **The foreground.** The only signals sent to other processes are SIGCONT and SIGSTOP. SIGSTOP goes only to a process that, at the latest reading, is marked or descends from one that is. This trusts the names in that reading.
- **The saved list of paused jobs.** A process is on it before it's paused. It comes off only once it has been sent SIGCONT, or has turned out to be gone, running or beyond this user's right to pause. A new run starts from the list that it reads, and then tries to resume every job whether it ends or fails. Nothing is paused until the watchdog has been started.

## What's only tested
- **Reading** the command line and /proc, including each process's name, and refusing an announcement.
- **Measuring** each job's time, charging it to its mark, and keeping it out of the foreground's; and whether the foreground's use is learned, and in which quarter.
- **Keeping** the figures, the marks, the allowances, the announcement, the pattern and each mark's use, through a `set` and a restart; and that `set` and `status` carry on from the balance that a run has saved.
- **Timing:** expecting a learned rush that's late, short turns at the cap, and noticing jobs between rounds.
- **Resuming** a process once it's unmarked, and the jobs of a run that was killed: that the list survives, and that the watchdog or `credits resume` wakes them. Also waking `su` and `sudo`, and keeping them paused if they have to wait.
- **Callers:** that a real bash waits for a script that's left alone, that tmux doesn't wake its children, and that a script is paused if its caller is.
- **Telling you** of a job that ended while paused, or that won't stay paused.
- **What `status` prints,** including Spare, Others and With jobs, and the warnings.

The tests play whole days and weeks on a simulated server, and crash the program as it pauses and resumes. The scripts in test/ and slow/ use real processes, and need bash and tmux. Saved files are checked as they're read.

Outside the balance's arithmetic, an overflow or a bad index is checked at run time. It would end the run, and leave the jobs to the watchdog.

## Limits
**After a long gap with no run, the balance may be far too low until you correct it** with `credits set --balance`. The counters can't tell when the use came, so after more than five minutes it's all taken to have come last. A week that used 336 credits leaves 0, even if the server is really at its cap. If that leaves a credit or more below what an even spread gives, `status` says so under the balance, and a starting run says so once on standard error.

**A paused job is killed when its caller ends, if it's in a process group of its own within the caller's session.** That happens to `timeout 4h ./backup.sh &` when the script with that line ends, even under `setsid`. Use `timeout --foreground`, or have the script `wait` for the job. When a job that the run has seen paused is gone before the run resumes it, the run says so on standard error, at most once for each mark in a round:

    credits: a job marked backup.sh ended while paused

It doesn't tell of a job that ends within about 40 ms of being paused, or in the last round of a run that's killed. If the watchdog was killed too, `credits resume` or the next run gives the pid of each paused job that has ended.

**A job that something keeps waking spends your reserve.** tmux wakes whatever it has started, as after `tmux new -d ./crawl.py`. Have tmux start a marked shell script that calls the job. If a job goes on using the processor through three rounds in a row that pause it, the run says so on standard error, once for that process. It goes on trying to pause it, and counts its use under its mark.

    credits: a job marked crawl.py (process 1234) won't stay paused

You're told the same of a shell script that's left alone, if it does the work itself, or in commands that are too short to be caught. Start such a script by `setsid`, cron or a service.

The reserve is the margin for these, and a balance that's at the reserve can fall below it.
- **A job runs until it's noticed, even when nothing is spare.** That takes up to one `--interval` of `run`, a second by default, so a lone short job may run to its end. While short-lived processes keep coming, it takes about 40 ms, and the run costs 1 to 2% of a processor in place of 0.25%. In one trial, 40 jobs of a tenth of a second were all paused, and had cost 0.03 credits.
- A job that ends unnoticed is learned as foreground, unless its parent is a job. If something starts many short jobs and nothing else, mark that instead, so that none starts during a pause.
- A new job that has to wait runs until it's noticed in the same way while others have a turn, so it can take a little of what's set aside.
- A turn overruns by the time that a round takes, usually a few milliseconds, or by more if the disk takes longer than the turn to save a file.
- The forecast spreads each quarter of an hour's use evenly, so a rush that ends within one dips below it. In one trial, jobs left the balance 1.3 credits under the reserve, on a day just like the last. With a reserve of 0, the rush ran out.
- A forecast can be wrong, as when the clocks change and the rush comes an hour earlier.
