# Make the Credits Last

Some cheap rented servers earn processor credits at a steady rate, and slow to a crawl when those run out. A credit pays for one processor for one minute. `credits` is a Linux command that keeps background work, such as a backup or a crawler, from spending the credits that your daily rush will need.

You enter your provider's figures, and *mark* the programs that can wait. Those and their descendants are the *jobs*, and everything else is the *foreground*. `credits run` then measures what the server uses, and learns the foreground's daily pattern. It pauses the jobs whenever they would leave the next seven days with less than a *reserve* that you choose, and resumes them when there are credits to spare. It never pauses the foreground.

## Before you mark anything
A job is paused with SIGSTOP, perhaps for hours. The safe way to run one is to start it from cron, a service or `setsid`, and to mark its outermost script. Otherwise you can lose data or the job, in these ways.

**A shell with job control takes a paused program for one that has finished, and goes on to its next command.** That means a shell at a terminal, or a script with `set -m`. If backup.py is marked, `./backup.py; rm data` removes the data before it's copied. So call the program from a shell script, and mark the script:

    #!/bin/sh
    ./backup.py

When such a shell or tmux starts a marked shell script, the run leaves the script itself alone and pauses what it starts, so the shell keeps waiting. That protection fails in three cases.
- If the marked script has `set -m` itself, it's still left alone, so it goes on when a program that it calls is paused.
- If the script calls the program by `exec`, there's no script left to wait.
- If you start the script by `su` or `sudo`, those stop along with it, and your shell goes on.

**A paused job is killed when its caller ends, if it's in a process group of its own within the caller's session.** That happens to a job from a terminal when the terminal closes, or when the script that started it ends, even if that script has become the run by `exec`. It also happens to `timeout 4h ./backup.sh &` when the script with that line ends, even under `setsid`. Use `timeout --foreground`, or have the script `wait` for the job. If the run has seen the job paused, it tells you on standard error:

    credits: a job marked backup.sh ended while paused

**A paused job keeps its locks and connections.** So mark only work that the foreground never waits for.

**A job can be left stopped.** `su` and `sudo` stop themselves along with their child. If root started them, run `credits` as root too, or it can't wake them. A run resumes its jobs when it ends, and a watchdog process does that if the run is killed. If both are killed, the jobs stay paused until you use `credits resume` or start another run.

## Trying it
Build the program from the top of this project, and put it on your PATH:

    stet release -o out/credits
    export PATH="$PWD/out:$PATH"

This example keeps its files in a temporary folder, and pauses a job that only sleeps. Try it in a shell that you'll close afterward.

    cd "$(mktemp -d)"
    export XDG_STATE_HOME="$PWD"
    printf '#!/bin/sh\nsleep 10\necho "the job is done"\n' > trial-job.sh
    chmod +x trial-job.sh
    setsid -f ./trial-job.sh

    credits set --rate 12 --cap 288 --balance 150
    credits mark trial-job.sh
    credits run &
    sleep 12
    credits status
    kill $!

The program hasn't learned anything yet, so it keeps every credit for a rush that it may not have seen. The job would have finished after ten seconds, but `status` shows that it and its `sleep` are paused:

    Marked   trial-job.sh: 2 processes, 2 paused, used 0.00 today

The last command ends the run. That resumes the job, which prints `the job is done`.

## Using it on your server
Use the same commands with your own figures and jobs, as the user who owns the jobs or as root.
- `credits set` takes the earning rate per hour, the cap and the balance from your provider. Later you can give just the figures that have changed. Your provider measures a little differently, so correct the balance now and then, and after every reboot.
- `credits set --reserve 40` sets the reserve, which is otherwise a tenth of the first cap that you entered. A `set` that leaves it below what half an hour earns succeeds, but warns that a rush may run short.
- `credits mark NAME` marks a program or a script by its file name, and says how many processes that covers now. `credits mark --pid PID` marks one process, and `credits unmark` takes either kind back.
- `credits run` measures, learns, pauses and resumes, so keep it running. It works in *rounds*. Each takes a *reading* of /proc, and then either pauses the jobs or gives them a *turn* to run until the next round. Rounds are a second apart, unless you give an `--interval` from 100ms to 1m.
- `credits status` shows the balance, the marks and each hour of the next day.

The first day is for learning, and jobs get little but the credits that would overflow the cap until most of it has passed. `set`, `mark`, `unmark` and `expect` take effect during a run. Files are kept in `$XDG_STATE_HOME/credits`, or else in `~/.local/state/credits`.

Here are a few rows from `status`, around an evening rush:

    UTC    Foreground  Balance  With jobs
    17:00        7.00   223.38     154.80  ████████████████████░░░░░░░░
    18:00       54.00   181.38     112.80  ███████████████░░░░░░░░
    19:00       54.00   139.38      70.80  █████████░░░░░░░░░
    20:00       54.00    97.38      28.80  ████░░░░░░░░░

*Foreground* is the use expected since the row above. *Balance* is what's left if no job runs, and *With jobs* is what's left if they take all that they may. Above the chart, *Spare* is what jobs may spend now, and *Lowest* is the next day's lowest balance. Jobs leave what the next seven days need, so *With jobs* and *Spare* may allow for a rush that's beyond the chart.

### Allowances
An allowance keeps some credits for one mark's jobs, ahead of the others. `credits mark backup.sh --daily 10`, or the same with `--pid`, gives a mark 10 credits for each UTC day. `--daily 0` removes the allowance, and marking again without `--daily` keeps it. `status` shows each mark's use as a run last saved it, up to a minute ago:

    Marked   backup.sh: 1 process, 0 paused, used 3.20 of 10.00 today
    Marked   crawl.py: no process now, used 41.07 today

    Spare    20.00 for background jobs now
    Others   10.00 of that for jobs with no allowance left

- A job with allowance left runs whenever any job may. The others get only what an eight-day forecast leaves above the reserve and all the allowances in full, or what's about to overflow. An allowance is no ceiling, so a job that has used it up goes on like any other.
- A job counts under the nearest mark with an allowance, on itself or an ancestor, or else under the nearest mark. That goes for a script that's left alone too.
- A marked script with no allowance may be paused before it starts a job that has one. If that would hold up your backup, give the allowance to the script.

### Announcing a rush
The pattern knows only last week. If you know better, say how many credits an hour the foreground will use in all, and when, in UTC. The first of these commands announces a launch tomorrow evening, and the second takes it back:

    credits expect 54 --from "$(date -u -d tomorrow +%F)T18:00" --hours 3
    credits expect --clear

`--from` is a full hour, written just like `2027-01-09T18:00`. `--hours` is from 1 to 48, and is 1 if you leave it out. The hours may have begun, but not ended. Until they end, `status` has a line like this above *Spare*:

    Expected 54.00 an hour for 3 hours from 2027-01-09 18:00 UTC

There's one announcement at a time, and a new one replaces it. It survives `set` and a restart. It only raises the forecast, so a quarter of an hour that was expected to be busier still is. It teaches the pattern nothing, but what's really used is learned as always.

## Limits
The reserve is the margin for most of these, and a balance that's at the reserve can fall below it.

### The balance
- **A reboot forgets the use since the last save, with no warning.** The balance may then be far too high, so correct it with `credits set --balance`. It's saved by `set`, and every minute by a run.
- **After a long gap with no run, the balance may be far too low** until you correct it. The kernel's counters can't tell when the use came, so after more than five minutes it's all taken to have come last. A week that used 336 credits leaves 0, even if the server is really at its cap. If that leaves a credit or more below what an even spread gives, `status` says so under the balance, and a starting run says so once on standard error.

### The forecast
- A forecast can be wrong, as when the clocks change and the rush comes an hour earlier.
- It spreads each quarter of an hour's use evenly, so a rush that ends within one dips below it. In one trial, jobs left the balance 1.3 credits under the reserve, on a day just like the last. With a reserve of 0, the rush ran out.
- It runs for seven days, or eight for the jobs that wait for allowances, and jobs may spend what's needed after that. So they leave credits for an announced hour only once it's that close. If the rush needs more than a week can save, hold them back sooner with a higher `--reserve`.
- For a week after a big launch, jobs leave credits for one like it on each of the next seven days, and may get nothing but overflow.

### Names and marks
- A script with no `#!` line doesn't go by its name when bash starts it, so a mark on that name misses it. Give it such a line.
- A script goes by its name after its interpreter's options, as in `python3 -u job.py` or `bash -eu job.sh`, only if each is one dash followed by one or more of certain letters. Those are `u B O E I s` for Python, `e u x v` for sh, bash, dash and zsh, and `w` for Perl and Ruby. After any other option it doesn't go by its name, and nor does a script that has replaced itself by `exec`. Mark a script that calls it.
- A process is believed about its name. If that has 15 bytes or more and its arguments don't show it, as when they're replaced by a title, mark its pid or its parent. Do the same for such a program, other than a script, if it's started by a path with a space in a folder's name.
- A run ignores a mark on its own ancestor, such as a script that starts both the run and a job. `status` still shows that mark as covering processes, and so does `mark`. Mark the job itself.
- Thousands of allowances on ended pids make a run costly, so unmark them. In one trial, 9,000 of them had an idle run use 29% of a processor.

### Short jobs
- **A job runs until it's noticed, even when nothing is spare.** That takes up to one `--interval`, so a lone short job may run to its end. While short-lived processes keep coming, it takes about 40 ms, and the run costs 1 to 2% of a processor in place of 0.25%. In one trial, 40 jobs of a tenth of a second were all paused, and had cost 0.03 credits.
- A new job that has to wait runs in the same way while others have a turn, so it can take a little of what's set aside for allowances.
- A job that ends unnoticed is learned as foreground, unless its parent is a job that waits for it. That happens to short jobs when credits are plentiful, too, and such a false rush holds jobs back for a week. If something starts many short jobs and nothing else, mark that instead.
- If a job ignores SIGCHLD, its short-lived workers are learned as foreground, and are hardly charged to its mark.

### Pausing
- **A job that something keeps waking spends your reserve.** tmux wakes whatever it has started, as after `tmux new -d ./crawl.py`, so have tmux start a marked shell script that calls the job. If a job uses the processor through three rounds in a row that pause it, the run prints `credits: a job marked crawl.py (process 1234) won't stay paused` on standard error, once for that process. It goes on trying to pause it, and counts its use under its mark.
- You're told the same of a shell script that's left alone, if it does the work itself, or in commands that are too short to be caught. Start such a script by `setsid`, cron or a service.
- A turn overruns by the time that a round takes. That's a few milliseconds with a few jobs, but pausing 300 jobs that each have a child takes about 0.4 seconds. It also overruns if the disk takes longer than the turn to save a file.
- A job that's paused inside `credits set` keeps your own `set` and `unmark` waiting. End the run, which resumes the job.
- The run tells of jobs that ended while paused at most once for each mark in a round. It doesn't tell of one that ends within about 40 ms of being paused, or in the last round of a run that's killed. If the watchdog was killed too, `credits resume` or the next run gives the pid of each paused job that has ended.

## What's proved
Stet's compiler proves the rules below for every input. The proofs start from what was read from /proc and from the saved files, and end at the calls that send a signal or save a file.

### The balance
- `set` takes the figures just as you entered them. Between two readings, the balance changes by exactly what was earned and used, in whole units, except that it stays between zero and the cap. The projected balances stay between those too.
- If two readings are more than five minutes apart, the earnings come first and the use last. So the balance is never higher than the same use would have left it, whenever in that time it came. A reboot is the exception, since whatever was earned and used between the last saved reading and the reboot is left out.

### The forecast
- The forecast covers the rest of this quarter of an hour and the seven days after it. Each later quarter is expected to be as busy as on the busiest day that's remembered, or to use twice what it earns if none is. Learning a quarter's use keeps the seven days before it, and changes no other time of day.
- An announcement raises the forecast to your figure in the hours that you gave, wherever it was lower. It never lowers the forecast, and changes no other hours, not even the same ones on another day.
- The rest of this quarter is expected to be at least as busy as it's remembered, and at least as announced. What an announced quarter has fallen short while a run watched it is still expected too. Only that least total is proved, and not that the estimate is never too high, or how it's spread over the minutes.

### Turns and allowances
- Each round goes by the latest figures, announcement and reading. It gives a turn only if the jobs could keep every processor busy throughout it, and still leave each point of the forecast at or above the reserve, or no lower than it would have been anyway. Whenever that's true of a whole `--interval`, the turn is that long.
- What's *set aside* is the sum of the allowances, apart from those on a process that has ended.
- A turn is for every job if nothing is set aside, or an eight-day forecast could bear both the turn and all that's set aside, or one interval's earnings would pass the cap. Otherwise it's for just the jobs with allowance left, going by the use that has been counted. So away from the cap, a turn for every job leaves the reserve and all that's set aside.
- A job's mark is the one that "Allowances" describes, and on one process a pid's mark comes before a name's. What's charged to a mark adds up through a UTC date, and starts from zero on another.

### Pausing and resuming
- The jobs are all the processes in a reading that are marked or descend from one that is. But init, the run, its ancestors and its watchdog are never jobs, and a mark on one of them may cover nothing.
- The only signals sent to other processes are SIGCONT and SIGSTOP. SIGSTOP goes only to a process that, at the latest reading, is marked or descends from one that is. This trusts the names in that reading.
- Unless a round fails, it resumes every job that the run has paused and that the turn is for. It sends SIGSTOP to every other running job that it may signal, apart from the scripts that are left alone.
- If a reading says that a shell with job control or tmux started a shell script, the script isn't sent SIGSTOP, unless its parent is marked too or descends from a process that is. Telling which scripts those are is only tested.
- No job is paused during a turn that's for it. While a run goes on, no job is resumed without such a turn, except one of those scripts, or a stopped parent that's woken along with its child.
- The run never asks for the next round later than the end of the turn, or of the interval if there's no turn. How long the round then takes to pause the jobs isn't proved.
- A process is on the saved list of paused jobs before it's paused. It comes off only once it has been sent SIGCONT, or has turned out to be gone, running or beyond this user's right to pause. A new run starts from the list that it reads, and then tries to resume every job whether it ends or fails. Nothing is paused until the watchdog has been started.

## What's only tested
The tests play whole days and weeks on a simulated server, and crash the program as it pauses and resumes. They check the following, which isn't proved.
- The command line and /proc are read correctly, including each process's name, and a bad announcement is refused.
- Each job's time is measured, charged to its mark and kept out of the foreground's. The foreground's use is learned in the right quarter of an hour.
- The figures, the marks, the allowances, the announcement, the pattern and each mark's use survive a `set` and a restart. `set` and `status` carry on from the balance that a run has saved, and a damaged file is reported.
- A learned rush that's late is still expected, turns at the cap may be short, and new jobs are noticed between rounds.
- A process is resumed once it's unmarked. The list of paused jobs survives a run that's killed, and the watchdog or `credits resume` wakes them. A wrapper that stops itself as `su` and `sudo` do is woken with its child, or kept paused if it has to wait.
- A real bash waits for a script that's left alone, tmux doesn't wake that script's children, and a script is paused if its caller is.
- You're told of a job that ended while paused, or that won't stay paused.
- `status` prints the right figures and warnings, including *Spare*, *Others* and *With jobs*.

Outside the balance's arithmetic, an overflow or a bad index is checked at run time. It would end the run, and leave the jobs to the watchdog.

To check all this yourself, run `stet prove --thorough`, and then `stet test --thorough --scripts`. The scripts in test/ use real processes, and need Python, bash and tmux. slow/share.sh takes longer, so it's run by hand.
