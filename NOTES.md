# Notes

## Rules that must always hold
1. A package is shown as isolated only if every path from a pressure source to any of its jobs
   crosses a closed valve, whichever way the pipes normally flow.
2. A valve that's worked on in a shift never counts as closed in it. A later shift that closes it
   has a caution until that job is finished.
3. No valve is listed for reopening while an unfinished job relies on it.
4. Packages that together stop both a duty pump and its standby are flagged, even if either pump
   still has a route through a recycle line.
5. A crew that follows the lists has each of a package's valves closed in every shift of that
   package.
6. Rearranging the outline never loses or duplicates a job, and a save never overwrites someone
   else's changes.
7. Writing a line as `recycle` rather than `flow` never changes a package's valves, or whether it's
   isolated.
8. Bringing in a job that's inside a package never changes that package's valves.

## Other rules
- Each `source` is a pressure source, and so is each `outlet`, since a pipeline or a flare header can
  push back. A pump isn't one, so stopping it is left to the safety review.
- One closed valve is enough, so there's no double block and bleed, and no spades. Every valve is
  taken to hold, and to be open before the shutdown.
- A job in a later shift already relies on its valves. One that's needed in shifts 1 and 3 stays
  closed through shift 2, and what that stops is shown and flagged. An unplanned job relies on nothing.
- A package is surrounded by the nearest valves. One with the package's work on both sides stays open.
- Every job in a package relies on all of its valves, so none is reopened until all are finished.
- A package does without any valve that's worked on in one of its shifts, and uses the next ones out.
- If a later package works on an unfinished package's valve, its own valves are kept closed too.
- A package that can't be isolated still has its valves listed, since its other jobs may rely on them.
- Each shift's outages and flags take earlier work to have finished on time, and its valves to have
  been reopened. There's a caution where both pumps would stop if the shift overlapped the one
  before, or if valves that any earlier shift kept closed were still closed. It says what to finish.
  Once those valves alone stop both pumps, it's only repeated in shifts that stop one of them.
- A caution doesn't take away the all-clear. With pump A in shift 1 and its standby in shift 3, the
  header says `No flags` while A is unfinished, and only shift 3 has a caution.
- A pump is stopped if it's cut off or worked on, or has no supply or no way out along `flow` lines.
  It may still be under pressure.
- Equipment is listed as stopped if it loses a supply or a way out that it normally has, even if it
  only has one of them, as a turbine or a tank may.
- A flag names each package that would stop one of the two pumps alone, or that has one of the
  closures nearest to them. One package alone can be flagged. A flag doesn't prevent an edit or a print.
- The order of packages within a shift only numbers them. They all count as being open at once.
- `g` and the details leave out finished jobs and those that can't be isolated. On an unplanned job,
  they take it as a package by itself, whatever else is in the plan.
- `n` offers the packages that the job is inside in the outline's order, then those that share the most
  valves, then a new package, and then the rest.
- A new package starts in its job's shift, or in the last shift if the job was unplanned.
- A network is refused if an item has no pipes or isn't joined to a pressure source, or if a pump has
  no flow while every valve is open. A recycle line counts as a pipe there, but not as flow.
- A plan is refused if a job's tag isn't in the network.
- A line of the network ends at a line feed, a carriage return, both, or any other Unicode line break.
- The plan is JSON, with shifts counted from 0. If it can't be saved, as when someone else has
  changed the file, the screen says so. On quitting, the plan is then printed, and the exit code is 1.
- If someone else changes the plan's file or the network's, the screen says so within a second or
  two, and `p` prints no draft and exits with 1. To see their changes, start the program again.
- Undo goes back to the start of the session.
