# Notes

## Rules that must always hold
README.md lists the known exceptions to these, under "Before you mark anything" and "Limits".

1. My balance is what I entered, plus what was earned, less what was used, in whole units. It never exceeds the cap or goes below zero. After more than five minutes unwatched with no reboot, it's never higher than the same use would have left it, whenever in that time it came.
2. Jobs get only credits that the forecast for the next seven days leaves above my reserve, or that would overflow unused. They never make a rush run short, whether it's learned or announced.
3. While there are such credits, a job with allowance left gets every turn. Any other job is kept waiting just when, away from the cap, its turn could take what's set aside.
4. A foreground process, such as my shell or tmux, is never paused, even if its arguments mention a marked script.
5. A job that was paused is resumed in the end, or I'm told that it ended. It's never forgotten, however the program ends and whatever I mark, even if it stays paused while others run.
6. The forecast expects each time of day to be as busy as the foreground has been in the last week, without the use that's traced to jobs. An announcement raises its own hours to my figure, and changes no others, not even the same ones on another day.
7. A marked shell script waits without its caller going on.

## Other rules

### The figures and the balance
- A unit is a fraction of a credit so small that a millisecond's earnings and a millisecond's use are both whole.
- A rate has at most two decimal places and is at most 10,000. Other figures have at most six and are at most 1,000,000.
- Lowering the cap cuts the balance to it. A balance or a reserve above the cap is refused.
- A reserve that equals the cap leaves jobs nothing, not even overflow.
- Over a gap of five minutes or less between readings, the use is spread evenly. After a reboot, the gap is the time since the boot.
- The line that says that the balance may be too low is about the gap since the last saved reading. So it goes once any `set` or a run has saved that balance.

### The forecast
- The pattern is kept by quarters of an hour of the UTC day. A quarter counts once it has been watched for five minutes, and the "last week" is the latest day on which it was watched and the seven such days before.
- Time without a run teaches the pattern nothing, and counts under no mark.
- A run expects the foreground to go on as it is for up to a minute, within the current quarter. So jobs may borrow up to a minute's overflow, and a surprise pauses them sooner. `status` goes by the pattern and the announcement alone.
- What a quarter was expected to use and hasn't yet is still expected before it ends. That counts only the part of it that a run has watched, and goes for a rush that's announced partway through the quarter too.
- An announced figure may be 0, and is spread evenly over its hours. They may begin as late as the year 9999.
- `expect --clear` succeeds before any figures are entered, and saves nothing.

### Marks and allowances
- A mark on a pid covers that one process, and not a later owner of the pid. It stays listed until it's unmarked.
- `mark` refuses what the command itself runs under, such as her shell or sshd.
- A line break or another control character in a mark's name is shown as U+FFFD.
- An allowance may exceed the cap. `unmark` removes it.
- A job has allowance left while its mark's use today is below the allowance, so it may overrun by one turn. The run goes by the count at each round.
- An allowance on a pid stops being set aside as soon as the process has ended, even before its parent has waited for it.
- A mark's use starts from zero even if the date changes backwards, and a round's use belongs to the date on which it ends. It survives a new allowance, and unmarking and marking again. A run that's killed loses up to a minute of it.
- No use counts under a mark that the run ignores.
- What a job uses after the last round that sees it counts under its parent's mark. It counts as foreground if the parent isn't a job, or ignores SIGCHLD.
- If a child ends in the very middle of a reading, its parent's mark may be charged too much, by at most what the whole machine used in one round.
- A job pays only for its own processes' time. Work that it asks of a database, say, is foreground.

### Which processes are jobs
- An interpreter that goes by its script's name doesn't go by its own too. Node and PHP do that only if no option comes before the script.
- A process stops being a job once its marked name or its marked ancestor is gone: after an `exec`, or when it's orphaned, as a daemon is. Unless another mark covers it, it then runs freely and is learned as foreground.
- The run's children other than its watchdog can be jobs, as after `backup.sh & exec credits run`. The run doesn't wait for them, so `status` counts one that has ended until the run ends too.
- A job that this user may not signal is reported once, and from then on counts as foreground, and under no mark. If another user's run left it paused, it stays on the list, and `resume` or `run` exits with 1.

### Pausing and resuming
- At the cap, a turn may be as short as 50 ms.
- While jobs have to wait, even if others have a turn, a run also looks for new ones every 40 ms. It does so for 15 seconds, rounded up to whole rounds, after it starts, and after a round finds a new job, or a process whose children have ended with 40 ms of use or more.
- A script's caller is taken to have job control if it's a shell in the same session and another process group. The script is paused all the same if its caller is a job that has to wait, and isn't such a script too.
- The shells for that are sh, ash, bash, rbash, dash, ksh, mksh, zsh, csh, tcsh and fish. One that's given `-c`, `-s` or no file isn't running a script.
- A job that someone else stopped is left stopped, unless it's the parent of one that's being resumed. Such a parent is woken even if it isn't a job, since `su` and `sudo` need that, and even if its child was killed during the pause. If this user may not wake it, that's reported once, and the run goes on. If it's a job that has to wait, it's kept paused instead, and is woken with the others that wait.
- A run sees a job paused if it has sent it SIGSTOP and finds it stopped, 40 ms later or at any later look. If the job then ends before the run resumes it, even after something else has woken it, that's reported at the next round or as the run ends, under the mark that it last counted under.
- In judging whether a job won't stay paused, the use of its children that have ended counts too. Its end isn't reported while it goes on working through its pauses.

### Runs and saved files
- While a run goes on, `resume` and a second `run` are refused.
- A run saves after its first round, then every minute, and when it's asked to end.
- A run that can't read or save its files resumes the jobs and exits with 1. A damaged file is reported and never overwritten.
