# Reviews

## 2027-01-08, of db7235a
I tried the built program on real processes, and played whole days and a reboot on the tests' simulated server.
- `expect`, with about 60 forms of the figure, the time and the hours, from the year 0 to 9999. I found no fault in it, apart from the first gap below.
- 100 `set`, `mark` and `expect` commands, 16 at a time, during a run. Saved files cut short, removed or reached through a link. Ten kinds of signal, `nohup`, two runs, and ten kills in a row.
- Names with brackets, line breaks and Cyrillic, a megabyte of arguments, a job whose first thread has ended, and 4,000 jobs at once.

I didn't try jobs that belong to another user, or `su` and `sudo`.

### Bugs
**1. A paused job that runs under `timeout` is killed when the script that started it ends, even with no terminal.**

    # backup.sh                  # nightly
    #!/bin/sh                    #!/bin/sh
    sleep 3                      timeout 4h ./backup.sh &
    echo done >out               sleep 2

    credits set --rate 0 --cap 100 --balance 10 --reserve 10
    credits mark backup.sh
    credits run &
    setsid -w ./nightly </dev/null

- *Right:* the backup stays paused, and writes `out` once there are credits or the run ends. A job waits and is never forgotten (rule 5). README.md warns of such a killing only for jobs started from a terminal, and gives `setsid` as a way to avoid it.
- *Seen, four times out of four:* the backup is paused, and is gone as soon as `nightly` ends, two seconds into its four hours. `out` is never written. The run prints nothing, and `status` says "no process now", as it would of a backup that had finished. Without the mark, or without `timeout 4h`, the backup finishes.

**2. If a job ignores SIGCHLD, its short-lived workers' use is learned as foreground, and its allowance is hardly charged.** That's a usual way for a forking script to avoid zombies. Here's `crawl.py`:

    #!/usr/bin/env python3
    import os, signal, time
    signal.signal(signal.SIGCHLD, signal.SIG_IGN)
    while True:
        if os.fork() == 0:
            while time.process_time() < 0.1: pass
            os._exit(0)
        time.sleep(0.11)

    credits set --rate 0 --cap 100 --balance 10.6 --reserve 10
    credits mark crawl.py --daily 0.1
    credits mark backup.sh --daily 0.5
    credits run & ./crawl.py &     # on an idle machine; end the run after 45 seconds

- *Right:* `crawl.py` is paused once it has used about 0.10, about 0.50 is left for the backup, and next to nothing is learned as foreground. README.md says that a job that ends unnoticed is learned as foreground "unless its parent is a job". NOTES.md says that such use counts under the parent's mark, and that the forecast doesn't count background work (rule 6).
- *Seen:* the balance fell to 10.20, so the crawler took four times its allowance, and most of the backup's. `status` said `used 0.00 of 0.10 today`, and 23 of the 44 seconds were learned as foreground use. With plenty of credits, 18 of 20 seconds were, and such a false rush is expected for a week. With `os.wait()` after the sleep in place of ignoring the signal, it's paused at `used 0.10`, the balance is 10.48, and half a second is learned.

### Known gaps, for the owner to decide
README.md or NOTES.md names each of these. I tried them, and they could hurt.
1. **Jobs can spend what an announced rush needs, if any of it is more than a day away.** With a rate of 12, a cap of 288, a reserve of 10, a balance of 200 and a steady 9 an hour, I announced 54 an hour for 3 hours, 30 hours ahead. A job took 212 credits, and the launch ran out, though without the job its lowest balance was 162. A rush that has begun fares no better: 15 an hour for 48 hours from now ran out on its second day, and without the job left 56. `status` shows the Expected line, with no warning, while the jobs are spending those credits. The ticket's case 4 asks for this, but its first "must hold" reads as if it couldn't happen.
2. **A reboot forgets all use since the last `set` or run, with no warning.** I entered 288, and three hours used 162 with no run. `status` showed 126.00, and a minute after a reboot it showed 288.00. Jobs would spend credits that aren't there. Rule 1 reads as if time unwatched could only leave the balance too low.
3. **A mark that the run ignores looks as if it works.** I marked a script that had started both the run and a busy job, as cron might. From another shell, `mark` accepted it and `status` said "4 processes, 0 paused". The job ran on with nothing spare, and nothing said why.
4. **Pausing takes over a millisecond for each job that has a child,** and the younger jobs run meanwhile. That was 0.4 seconds for 300 such jobs and 1.3 for 1,000, where README.md says "usually a few milliseconds". It matters only with a thin reserve.

The owner has already accepted two others, which behave as described: a marked script's orphan runs freely, and a lone job can run to its end within one interval.

## 2027-01-08, of 159bff4
This second review looked where the first didn't, on real processes unless it says otherwise. The code is the same, so the findings above still stand.
- Jobs whose parent reacts to a pause: tmux, `script`, an interactive bash, and a script with `set -m`.
- Scripts with no `#!` line, with options on it, and with long names, spaces and quotes.
- 120 changes between pausing and running, amid storms of forks and threads. Each took effect, and the foreground script that I watched was never stopped.
- Killing a run that had its standard streams closed, only `HOME` set, or `flock` above it. The watchdog resumed the job each time.
- What's learned and charged for pipelines, `xargs -P` and a pool of 50 workers; a job that calls `credits`; 9,000 old marks; and another time zone.
- Three weeks of weekdays and weekends, and a rush that moves each day, on the tests' simulated server.

Other users' jobs, `su`, `sudo` and Node scripts are still untried, since I may not change user or run this machine's Node.

### Bugs
**1. A job that tmux starts doesn't stay paused, and spends the reserve with no warning.** Here's `crawl.py`:

    #!/usr/bin/env python3
    import time
    while time.process_time() < 30: pass

    credits set --rate 0 --cap 100 --balance 10 --reserve 10
    credits mark crawl.py
    credits run &
    tmux new -d ./crawl.py

- *Right:* it's paused within a second, since nothing is spare (SPEC.md, and rule 2). At the least, she's told that it can't be held, as she is of a job that she may not signal. README.md warns that a job from a terminal may be killed, but none of its limits lets a job that has been noticed run on.
- *Seen, three times out of three, with tmux 3.3a:* it used 19.98 or more of the next 20 seconds, and the balance fell to 9.65. The run printed nothing, and `status` said "1 process, 0 paused", Spare 0.00 and "is watching". With a balance and a reserve of 0.3, it took the balance to 0.00. When tmux started a marked shell script that called such a job, the job ran for 11 of the 20 seconds. Started in a session of its own, or typed at a shell inside tmux, it's paused.

**2. A marked script with no `#!` line is never paused if bash starts it, and is learned as foreground.** Here's the whole of an executable `backup.sh`:

    python3 -c 'import time
    while time.process_time() < 8: pass'
    echo done >out

    credits set --rate 0 --cap 100 --balance 10 --reserve 10
    credits mark backup.sh
    credits run &
    setsid -w bash -c ./backup.sh

- *Right:* it's paused, and next to nothing is learned. README.md says that a name is "a program's or a script's file name", and its exceptions don't include this one.
- *Seen, three times out of three:* it ran to its end on the reserve, while `status` said "no process now". Over 8 of the 9 seconds were learned as foreground use. Such a script goes unnoticed when a bash script calls it, too. It's paused if dash calls it, or if it begins with `#!/bin/sh`.

### Known gaps, for the owner to decide
README.md or NOTES.md names each of these, though not always the harm.
1. **A shell with job control takes a pause for the job's end, and runs the next command, which can lose data.** With nothing spare, I marked a `backup.sh` that does `sleep 2; cp data copy`, and typed `./backup.sh; rm data` at bash. Three times out of three, `data` was removed during the pause, and no copy was ever made. A bash script with `set -m` and those two commands did the same with no terminal. Without the mark, both make the copy. A typed `for` loop also went on, and started all three of its jobs. README.md advises against terminals and says to mark the outermost script, but gives other reasons.
2. **Jobs spend at the weekend what the working week needs.** I simulated a rate of 12, a cap of 288 and a reserve of 29. The foreground used 30 an hour from 09:00 to 17:00 on weekdays, and 3.6 otherwise, so a weekday used under 10 credits more than it earned. With no job, the balance never fell below 105. With one, after a week's learning, it was under the reserve from Tuesday, and the rush ran out on Friday, in both weeks. NOTES.md allows this, as "Credits have to last for the next day", but rule 2 says "never", and README.md's limits don't mention it. Nothing here was unforeseen or announced, unlike in the first review's gap 1.
3. **Short jobs are learned as foreground when credits are plentiful, too.** With `mark gzip` and 90 credits spare, an unmarked script compressed one 10 MB file after another. Of 20 seconds, 16 were learned as foreground, and the mark was charged for about 4. Such a false rush holds jobs back for a week.
4. **Marks on ended pids pile up, and with allowances they make the run itself costly.** Calling `mark --pid $! --daily 1` for an hourly job leaves about 9,000 in a year. I wrote that many into setup.json, and an idle run used 29% of a processor, which is 17 credits an hour. It used 1% with 1,000 such marks, and under 1% with 9,000 that had no allowance.
5. **A job that's paused inside `credits set` keeps the lock on the figures.** Her own `set --balance` and `unmark`, which would free it, then hang. I gave up on `set` after 30 seconds. It's rare: with a marked script that called `set` in a tight loop, it happened at the first pause with `--interval 100ms`, and in none of 50 at the default.
