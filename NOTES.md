# Notes

## Rules that must always hold
1. A package is shown as isolated only if every path from a pressure source to any of its jobs
   crosses a closed valve, whichever way the pipes normally flow.
2. A valve that's worked on in a shift never counts as closed in it. A later shift that closes it
   has a caution until that job is finished.
3. No valve is listed for reopening while an unfinished job relies on it.
4. Packages that together stop both a duty pump and its standby are flagged, even if either pump
   still has a route through a recycle line.
5. A crew that follows the lists has each of a package's valves closed in every shift of that
   package.
6. Rearranging the outline never loses or duplicates a job, and a save never overwrites someone
   else's changes.
7. Writing a line as `recycle` rather than `flow` never changes a package's valves, or whether it's
   isolated.
8. Bringing in a job that's inside a package never changes that package's valves.
9. A package in progress is marked isolated only if all of its valves are on record as closed, and
   none is being worked on.
10. Undo aside, no edit makes the plan forget a closed valve. It stays in the current shift's lists
    until a handover or a hand-back reopens it, or it's worked on.
11. Until the first handover, a plan has no current shift and no record, and nothing under "Once
    under way" applies to it. A file that names no current shift opens as not started.
12. A package that's been handed back has no unfinished job.
13. Nothing under "Handing back" applies to a plan in which nothing has been handed back, and such a
    plan is saved with no trace of it.
14. A hand-back never lets pressure reach a job in progress that was shut in, whichever jobs on valves
    have begun.
15. The draft never gives the all-clear while a package is marked `CLOSE VALVES`.

## Other rules
- Each `source` is a pressure source, and so is each `outlet`, since a pipeline or a flare header can
  push back. A pump isn't one, so stopping it is left to the safety review.
- One closed valve is enough, so there's no double block and bleed, and no spades. Every valve is
  taken to hold, and to be open before the shutdown.
- A job in a later shift already relies on its valves. One that's needed in shifts 1 and 3 stays
  closed through shift 2, and what that stops is shown and flagged. An unplanned job relies on nothing.
- A valve that's been worked on is next closed in the first shift that needs it, and no earlier.
- A package is surrounded by the nearest valves. One with the package's work on both sides stays open.
- Every job in a package relies on all of its valves, so none is reopened until all are finished.
- A package does without any valve that's worked on in one of its shifts, and uses the next ones out.
- If a later package works on an unfinished package's valve, its own valves are kept closed too.
- A package that can't be isolated still has its valves listed, since its other jobs may rely on them.
- Each shift's outages and flags take earlier work to have finished on time, and its valves to have
  been reopened. There's a caution where both pumps would stop if the shift overlapped the one
  before, or if valves that any earlier shift kept closed were still closed. It says what to finish.
  Once those valves alone stop both pumps, it's only repeated in shifts that stop one of them.
- A caution doesn't take away the all-clear. With pump A in shift 1 and its standby in shift 3, the
  header says `No flags` while A is unfinished, and only shift 3 has a caution.
- A pump is stopped if it's cut off or worked on, or has no supply or no way out along `flow` lines.
  It may still be under pressure.
- Equipment is listed as stopped if it loses a supply or a way out that it normally has, even if it
  only has one of them, as a turbine or a tank may.
- A flag names each package that would stop one of the two pumps alone, or that has one of the
  closures nearest to them. One package alone can be flagged. A flag doesn't prevent an edit or a print.
- The order of packages within a shift only numbers them. They all count as being open at once.
- `g` and the details leave out finished jobs and those that can't be isolated. On an unplanned job,
  they take it as a package by itself, whatever else is in the plan.
- `n` offers the packages that the job is inside in the outline's order, then those that share the most
  valves, then a new package, and then the rest.
- A new package starts in its job's shift, or in the last shift if the job was unplanned. Once under
  way, it starts no earlier than the next shift, which is added if need be.
- A network is refused if an item has no pipes or isn't joined to a pressure source, or if a pump has
  no flow while every valve is open. A recycle line counts as a pipe there, but not as flow.
- A plan is refused if a job's tag isn't in the network.
- A line of the network ends at a line feed, a carriage return, both, or any other Unicode line break.
- The plan is JSON, with shifts counted from 0. If it can't be saved, as when someone else has
  changed the file, the screen says so. On quitting, the plan is then printed, and the exit code is 1.
- If someone else changes the plan's file or the network's, the screen says so within a second or
  two, and `p` prints no draft and exits with 1. To see their changes, start the program again.
- Undo goes back to the start of the session.

## Once under way
- A handover takes off the record the old shift's "reopen" list, and any valve that it worked on. A
  package that overruns may need other valves in the new shift. If one of those is in that list, the
  sheet has it both to reopen and to close, so the record never has a valve that was to be reopened.
- `LATE` stays with a package that has overrun, whenever it has an unfinished job, even after `+`.
- The current shift's "Closed" and "Close now" both count for its outages and flags, and go into its
  end-of-shift lists. Neither has a valve that it works on.
- Later shifts follow on from those two lists. A done package keeps no valve closed, but a package in
  progress still does without a valve that was worked on in one of its past shifts.
- A flag names a valve on record that no package needs, by the rule for naming a package.
- While there are valves to close now, the shift's lists keep those on record closed. A later shift has
  a caution that names them, if both pumps would stop unless they're reopened.
- A plan is refused if its record has a tag that isn't a valve. It's refused too if a done package has
  an unfinished job, which only editing by hand can bring about, since that job's valves would be
  listed for reopening.
- Past shifts, done packages and their jobs can only be renamed. `J` and `K` pass over done packages,
  and `a` on a past shift adds an unplanned job, as on any shift.
- No work or shift can be put before the current shift, which can't be deleted.
- A package in progress can't be deleted, moved to another shift or shortened into the past, and no
  job can leave it. It can change places with another in progress that started in the same shift.
- No edit or handover may start a package that's NOT ISOLATED, or make one in progress so. If a change
  to the network has made it so, it's flagged, and edits and handovers go on.
- A handover selects the new shift.
- A sheet's "Worked on" list has each valve once, in the network's order, whether or not it was on
  record. A handover's only covers the packages that become done at it. An empty list isn't shown.

## Handing back
- The valves to reopen for a package are its own, and any others on record inside it, such as one that
  it needed before it gained a job. Other valves that nothing needs wait for the handover.
- One of those stays closed if another package in progress or to come needs it, even a finished one.
  That goes by the plan as it will be, with the package ending in the current shift.
- One also stays closed if it borders a job in progress that the record shuts in, and that the
  hand-back would open to pressure, for any choice of which jobs on valves on record have begun. It
  then waits for the handover, even after `C`.
- A valve that the package worked on comes off the record, and isn't listed for reopening. Every other
  package in that shift still does without it, even one that's brought in afterwards.
- The package is then shown under its first shift, like any done package, and the selection follows it.
- A plan is refused if a package was handed back in a shift that isn't its last, or hasn't started.
