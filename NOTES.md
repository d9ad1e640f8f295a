# Notes

## Rules that must always hold
A *limit* is a known case that its rule doesn't cover. README.md says more under "Limits".

1. **Nothing that I set up is forgotten.** Once a setup may have begun, its undo is owed until it
   succeeds or I waive it, however the test or the wrapper ends. That holds even if a command
   removes, unlinks or replaces the state folder.
   *Limits:* unwind is killed before it has put the journal back, or the journal's last records are
   damaged. Or a command puts another run's journal there that still owes something, or a plain
   file at the folder's name. unwind never deletes either. It stops, and only its report lists
   what's owed.
2. **Nothing is undone that wasn't set up.** An undo runs only if its setup may have begun. A
   skipped step's setup and undo never run in that run, whichever invocation finishes its cleanup.
3. **An undo that's recorded as finished never runs again,** even if a command removes, unlinks or
   replaces the state folder.
   *Limits:* those of rule 1, and a copy of the state folder that isn't refused.
4. **Undos run in reverse order,** and never while the test, a setup or a failed setup's jobs are
   still running.
   *Limits:* a process that a search misses, and a command that removes `command.lock`.
5. **A failed undo holds back the steps that it relies on, and no others,** also where it relies on
   them through a skipped step.
6. **A test's result is never hidden.** A failed test is reported as failed, whatever happens to the
   cleanup, and even if a later try of that run passes. A test whose shell ended in time keeps its
   own result, however quick it was and however busy the machine is.
   *Limits:* `down` in a copy that was made with hard links can erase a running try's result. A
   result that couldn't be saved is only in that invocation's report.
7. **A step whose value was lost is never undone, and stays owed until I waive it,** across any
   crash. A value that its setup contradicted is lost, so no undo runs with it.
   *Limits:* a loss goes unseen if the setup keeps or puts back the first line of its output's file.
   Neither a wiped first value nor a cut-off line that could be the start of the same value counts
   as a contradiction.
8. **A test runs only on fixtures that all still stand:** never once `down` or any undo has begun,
   or after a restart, across any crash.
   *Limits:* a server that has died or was stopped as a test's leftover, a container that was
   restarted on the same machine, a skipped step's fixture, and a copy of the state folder that
   isn't refused.
9. **Nothing of a kept run is undone** until `down`, a new run or a restart ends the keeping.
   *Limit:* a copy of the state folder that isn't refused.
10. **No command starts at a moved run's old path,** if its state folder has moved and the folder
    there isn't the one where it began.
    *Limit:* a journal from before working folders were told apart.

## Other rules

**Recovering and keeping**

- Each invocation tries an owed undo once.
- A step can't be waived while a step that needs it is owed, also through skipped steps.
- `up` cleans up if a signal comes before the keeping is recorded. `run --keep` goes by its test's
  result, so it keeps the run if a signal comes once the test has failed.
- `down` has begun once it has recorded that the keeping is over. That's the first thing it does
  when it has the state folder, before any wait for a killed try's processes.
- `recover` stops what's left of a kept run's killed try, though it undoes nothing.
- A try counts from when it's journaled, so one that couldn't start counts too, but not as failed.
  If `test` can't begin a try, it exits with 121 or 125, and never with an earlier try's code.
- A restart is told by the kernel's boot id. If that can't be read, `up` and `run --keep` are
  refused before they do anything, as are `test`, `status` and `waive` for a kept run. So is
  `values`, if that run has values and all its steps are skipped. `down` still works.

**Skipping**

- `--skip` is for the new run alone. If an earlier run owes that step's undo, it's run first.
- A skipped step is reported, and `values` prints its values, even if the run stopped before it.
- A `--set` that's malformed is refused even if a later one gives the same name.

**Commands and their processes**

- An undo that exits by itself may leave a server running, which has to send its output elsewhere,
  since unwind stops reading it.
- A test's result is settled when its shell ends, even if a timeout or a signal comes while what it
  left running is being stopped, or unwind is late to act on either.
- A command that's stopped gets SIGTERM, and SIGKILL 5 seconds later. If a killed run's command or a
  failed setup's job is still there 30 seconds after that, or can't be looked for, unwind gives up,
  and undoes nothing. The next invocation tries again.
- If a test was killed or stopped, and its processes can't be ended or looked for, that run reports
  its result, and undoes nothing. The result isn't saved, so later reports give it as unknown, and
  `--keep` doesn't keep the run.
- If the process that tracks a command is killed, the command's processes are found as a failed
  setup's are, and the same ones may be missed. A search waits up to a second for one that's in the
  middle of an exec. It can miss one that keeps starting another and exiting.
- Only the test gets standard input, and not if that's a terminal. No command can prompt at one.
- Commands don't inherit variables named `STET_*`, or descriptors beyond the standard three.
- An undo's timeout includes any wait for unwind's standard error to be read.

**Values**

- Only one step may print a name. A plan can't print one that dash or bash overwrites, such as `PWD`
  or `RANDOM`, nor `BASH_*`.
- A value that's empty, has a NUL or is 128 KiB or more wasn't printed, though it contradicts any
  other. A final line with no newline counts only if the setup exited with 0, and no job added to
  its output as it was stopped. Otherwise it still contradicts a value that it isn't the start of.
- A failed setup's undo gets the values that its jobs printed until they were stopped, but one that
  comes after the setup's shell has ended doesn't make it pass. What a passed setup's server prints
  later isn't read, so it contradicts nothing.
- A missing value is lost if the setup's output no longer begins with the line that unwind put
  there, or if that file is gone after a crash. If another run's output is copied over a setup's,
  all of its values are lost. The report names the first in `prints`, and each run or recovery that
  passes over the step warns of it.
- `values` prints a setup's values once its end is recorded. For one that was killed, that's done by
  the next recovery. It prints their bytes as they were, even if they aren't UTF-8.
- A command can't start if its values together pass Linux's limit, which is usually 2 MiB.
- A value survives a kill as soon as it's printed, and a power cut about 0.2 seconds later. Values
  stay in the state folder until the next run, in files that only you can read.

**The state folder**

- A state folder that's another user's, or that others can write, is refused, except by `status`. So
  is one that's still in use after 2 seconds, except by `status` and `values`.
- A working folder is told by its inode and its time of creation, or its device if the disk gives no
  such time. An unwind from before those were recorded can't read today's journals.
- If a command swaps the project for a copy, the run goes on in the copy's state folder. If the
  project is only moved, the run stays with the folder that moved.
- A state folder that a run has left is refused by every command but `check`. If the invocation that
  left it finishes the run, it gets the finished journal. Otherwise it counts as holding no run for
  as long as the new folder has that run, finished.
- A state folder is put back with any folders above it. A damaged journal that a command left there
  is written over, and a folder of yours that it left writable by others is made private.
- If the disk fills, a reserve is freed for the journal. If the journal still can't be written, or
  another invocation has added to a copy that was put in its place, unwind stops, and leaves the
  cleanup to the next invocation.
