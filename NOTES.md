# Notes

## Open questions about the spec
- **What should happen to a marked script that has `set -m` itself, when a shell with job control or tmux starts it?** It's left alone, as the ticket says, so it goes on when a program that it calls is paused. Pausing it would have its caller go on instead, and pausing nothing would spend the reserve. README.md warns of it.

## Rules that must always hold
1. My balance is what I entered, plus what was earned, less what was used, in whole units. It never exceeds the cap or goes below zero. After more than five minutes unwatched, it's never higher than the same use would have left it, whenever in that time it came.
2. Background work gets only credits that the forecast leaves above my reserve, or that would overflow unused. It never makes the rush run short.
3. Background work isn't kept waiting while there are such credits to pay for it, except that a job with no allowance left waits for as long as rule 7 needs.
4. A foreground process, such as my shell or tmux, is never paused, even if its arguments mention a marked script.
5. A job that was paused is resumed in the end, or I'm told that it ended. It's never forgotten, however the program ends and whatever I mark, even if it stays paused while others run.
6. The forecast expects each time of day to be as busy as it has been in the last week, or as I've announced if that's more, and doesn't count background work.
7. Away from the cap, a job with no allowance left never gets a turn that could take what's set aside.
8. A job with allowance left gets every turn, but never my reserve.
9. Jobs get no credits that the forecast needs in the next seven days, whether the rush is learned or announced.
10. An announcement changes the use that's expected in no other hours, not even the same ones on another day.
11. A marked shell script waits without its caller going on.

## Other rules
- A unit is a fraction of a credit so small that a millisecond's earnings and a millisecond's use are both whole.
- Background work may use credits that would overflow before the rush, even if the forecast falls below the reserve anyway.
- Credits have to last for seven days from the end of the current quarter of an hour. If the foreground alone uses more than the server earns, jobs may get credits that it would have used after that.
- The reserve is a tenth of the first cap that she enters, until she sets it. Any reserve up to the cap is accepted, though one that equals the cap leaves jobs nothing, not even overflow.
- A job runs until it's noticed, and some can't be kept paused, so rules 2 and 9 have the limits that README.md lists. So do rules 5 and 11.
- The pattern is kept by quarters of an hour of the UTC day. A quarter counts once it has been watched for five minutes, and the "last week" is the latest day on which it was watched and the seven such days before.
- A quarter that hasn't been learned is expected to use twice what it earns.
- A run expects the foreground to go on as it is for up to a minute, within the current quarter. So jobs may borrow up to a minute's overflow, and a surprise pauses them sooner. `status` goes by the pattern and the announcement alone.
- What a quarter was expected to use and hasn't yet is still expected before it ends. That counts only the part of it that a run has watched, and goes for an announced rush too, even one that's announced partway through the quarter.
- An announced figure is the foreground's whole use, and isn't added to the pattern's. It may be 0, and is spread evenly over its hours.
- An announcement doesn't lower the guess at a quarter that hasn't been learned, either.
- `expect --clear` succeeds before any figures are entered, and saves nothing.
- An announcement is refused, and its line leaves `status`, from the instant that its last hour ends. It may begin at any later time, up to the year 9999.
- Jobs run for a turn of `--interval`. At the cap, a turn may be as short as 50 ms. Allowances don't change whether there's a turn, or how long it is.
- A mark may have a daily allowance. `--daily 0` or `unmark` removes it, and `set` or marking again without `--daily` keeps it. It may exceed the cap.
- A job counts under one mark. Going from the process up through its ancestors, that's the first mark with an allowance, or else the first mark. On one process, a pid's mark comes before a name's. A mark that the run ignores doesn't count.
- A mark's use starts from zero whenever the UTC date changes, even backwards, and a round's use belongs to the date on which it ends. It survives a restart, a `set`, a new allowance, and unmarking and marking again. Time without a run counts under no mark.
- `status` shows a mark's use as it was last saved, which is every minute and when a run ends. A run that's killed loses up to a minute of it. The run itself goes by the count at each round.
- A job has allowance left while its mark's use today is below that mark's allowance. It then runs in every turn, so it may overrun by one.
- What's set aside is the sum of all the allowances, in full, whatever has been used. A mark on a pid whose process has ended sets nothing aside, even before its parent has waited for it.
- Any other job runs in a turn only if nothing is set aside, or a forecast of eight days leaves enough spare for every processor throughout the turn and for all that's set aside, or one interval's earnings would take the balance above the cap.
- While jobs have to wait, even if others have a turn, a run also looks for new ones every 40 ms. It does so for 15 seconds, rounded up to whole rounds, after it starts, and after a round finds a new job, or a process whose children have ended with 40 ms of use or more.
- What a job uses after the last round that sees it counts under its parent's mark, or as foreground if its parent isn't a job.
- If a child ends in the very middle of a reading, its parent's mark may be charged too much, by at most what the whole machine used in one round.
- A job pays only for its own processes' time. Work that it asks of a database, say, is foreground.
- A process stops being a job once its marked name or its marked ancestor is gone: after an `exec`, or when it's orphaned, as a daemon is. Unless another mark covers it, it then runs freely and is learned as foreground.
- A shell, Python, Perl, Ruby, Node or PHP that runs a script goes by the script's name, and not its own, if nothing comes before the script but the options that README.md lists.
- The kernel keeps only 15 bytes of a name, so one of that length or more is taken from the process's arguments. If it isn't there, as when they've been replaced by a title, the process matches no name. A first argument with a slash after a space is taken for a title. The process can still be marked by its pid or through an ancestor.
- A mark on a pid covers that one process, and not a later owner of the pid. It stays listed until it's unmarked.
- `mark` refuses what the command itself runs under, such as her shell or sshd. A run ignores marks on init, itself, its ancestors and its watchdog. Its other children can be jobs, as after `backup.sh & exec credits run`. The run doesn't wait for them, so `status` counts one that has ended until the run ends too.
- A job that's a shell script isn't paused itself if its parent is tmux, or is a shell in the same session and another process group. It's paused all the same if that parent is a job that has to wait, and isn't such a script too.
- The shells for that are sh, ash, bash, rbash, dash, ksh, mksh, zsh, csh, tcsh and fish. One that's given `-c`, `-s` or no file isn't running a script.
- A job that someone else stopped is left stopped, unless it's the parent of one that's being resumed. Such a parent is woken even if it isn't a job, since `su` and `sudo` need that, and even if its child was killed during the pause. If this user may not wake it, that's reported once, and the run goes on. If it's a job that has to wait, it's kept paused instead, and is woken with the others that wait.
- A run sees a job paused if it has sent it SIGSTOP and finds it stopped, 40 ms later or at any later look. If the job then ends before the run resumes it, even after something else has woken it, that's reported at the next round or as the run ends, under the mark that it last counted under.
- A job won't stay paused once it, or its children that have ended, have used the processor after each of three rounds in a row that had it wait. That goes for a script that's left alone too. It's reported once for a process in a run, and its end isn't reported while it goes on so.
- `resume` and a starting run give the pid of each process on the saved list that has ended. The list has no marks.
- A job that this user may not signal is reported once, and from then on counts as foreground, and under no mark. If another user's run left it paused, it stays on the list, and `resume` or `run` exits with 1.
- When two readings of the kernel's counters are more than five minutes apart, the earnings are added first, up to the cap, and then all the use is taken off, down to zero. Over a shorter gap, the use is spread evenly. After a reboot, the gap is the time since the boot.
- Time without a run teaches the pattern nothing. Nothing is earned or charged between the last saved reading and a reboot. A run saves after its first round, and then every minute.
- `set` without `--balance` carries on from the balance that `status` shows.
- The line that says that the balance may be too low is about the gap since the last saved reading. So it goes once any `set` or a run has saved that balance.
- Lowering the cap cuts the balance to it. A balance or a reserve above the cap is refused.
- A rate has at most two decimal places and is at most 10,000. Other figures have at most six and are at most 1,000,000.
- A run that can't read or save its files resumes the jobs and exits with 1. A damaged file is reported and never overwritten.
