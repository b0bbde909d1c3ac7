# Reviews

## 2027-01-08, of db7235a
I tried the built program on real processes, and played whole days and a reboot on the tests' simulated server.
- `expect`, with about 60 forms of the figure, the time and the hours, from the year 0 to 9999. I found no fault in it, apart from the first gap below.
- 100 `set`, `mark` and `expect` commands, 16 at a time, during a run. Saved files cut short, removed or reached through a link. Ten kinds of signal, `nohup`, two runs, and ten kills in a row.
- Names with brackets, line breaks and Cyrillic, a megabyte of arguments, a job whose first thread has ended, and 4,000 jobs at once.

I didn't try jobs that belong to another user, or `su` and `sudo`.

### Bugs
**1. A paused job that runs under `timeout` is killed when the script that started it ends, even with no terminal.**

    # backup.sh                  # nightly
    #!/bin/sh                    #!/bin/sh
    sleep 3                      timeout 4h ./backup.sh &
    echo done >out               sleep 2

    credits set --rate 0 --cap 100 --balance 10 --reserve 10
    credits mark backup.sh
    credits run &
    setsid -w ./nightly </dev/null

- *Right:* the backup stays paused, and writes `out` once there are credits or the run ends. A job waits and is never forgotten (rule 5). README.md warns of such a killing only for jobs started from a terminal, and gives `setsid` as a way to avoid it.
- *Seen, four times out of four:* the backup is paused, and is gone as soon as `nightly` ends, two seconds into its four hours. `out` is never written. The run prints nothing, and `status` says "no process now", as it would of a backup that had finished. Without the mark, or without `timeout 4h`, the backup finishes.

**2. If a job ignores SIGCHLD, its short-lived workers' use is learned as foreground, and its allowance is hardly charged.** That's a usual way for a forking script to avoid zombies. Here's `crawl.py`:

    #!/usr/bin/env python3
    import os, signal, time
    signal.signal(signal.SIGCHLD, signal.SIG_IGN)
    while True:
        if os.fork() == 0:
            while time.process_time() < 0.1: pass
            os._exit(0)
        time.sleep(0.11)

    credits set --rate 0 --cap 100 --balance 10.6 --reserve 10
    credits mark crawl.py --daily 0.1
    credits mark backup.sh --daily 0.5
    credits run & ./crawl.py &     # on an idle machine; end the run after 45 seconds

- *Right:* `crawl.py` is paused once it has used about 0.10, about 0.50 is left for the backup, and next to nothing is learned as foreground. README.md says that a job that ends unnoticed is learned as foreground "unless its parent is a job". NOTES.md says that such use counts under the parent's mark, and that the forecast doesn't count background work (rule 6).
- *Seen:* the balance fell to 10.20, so the crawler took four times its allowance, and most of the backup's. `status` said `used 0.00 of 0.10 today`, and 23 of the 44 seconds were learned as foreground use. With plenty of credits, 18 of 20 seconds were, and such a false rush is expected for a week. With `os.wait()` after the sleep in place of ignoring the signal, it's paused at `used 0.10`, the balance is 10.48, and half a second is learned.

### Known gaps, for the owner to decide
README.md or NOTES.md names each of these. I tried them, and they could hurt.
1. **Jobs can spend what an announced rush needs, if any of it is more than a day away.** With a rate of 12, a cap of 288, a reserve of 10, a balance of 200 and a steady 9 an hour, I announced 54 an hour for 3 hours, 30 hours ahead. A job took 212 credits, and the launch ran out, though without the job its lowest balance was 162. A rush that has begun fares no better: 15 an hour for 48 hours from now ran out on its second day, and without the job left 56. `status` shows the Expected line, with no warning, while the jobs are spending those credits. The ticket's case 4 asks for this, but its first "must hold" reads as if it couldn't happen.
2. **A reboot forgets all use since the last `set` or run, with no warning.** I entered 288, and three hours used 162 with no run. `status` showed 126.00, and a minute after a reboot it showed 288.00. Jobs would spend credits that aren't there. Rule 1 reads as if time unwatched could only leave the balance too low.
3. **A mark that the run ignores looks as if it works.** I marked a script that had started both the run and a busy job, as cron might. From another shell, `mark` accepted it and `status` said "4 processes, 0 paused". The job ran on with nothing spare, and nothing said why.
4. **Pausing takes over a millisecond for each job that has a child,** and the younger jobs run meanwhile. That was 0.4 seconds for 300 such jobs and 1.3 for 1,000, where README.md says "usually a few milliseconds". It matters only with a thin reserve.

The owner has already accepted two others, which behave as described: a marked script's orphan runs freely, and a lone job can run to its end within one interval.
