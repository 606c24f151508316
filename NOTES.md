# Notes

README.md explains the words that are used here.

## Rules that must always hold
1. A package is shown as isolated only if every path from a pressure source to any of its jobs
   crosses a closed valve, whichever way the pipes normally flow. If it's in progress, all of its
   valves have to be on record as closed, with none being worked on.
2. A valve that's worked on in a shift never counts as closed in it. A later shift that closes it
   has a caution until that job is finished.
3. No valve is listed for reopening while an unfinished job relies on it.
4. Packages that together stop both a duty pump and its standby are flagged, even if either pump
   still has a route through a recycle line.
5. A crew that follows the lists has each of a package's valves closed in every shift of that
   package.
6. Rearranging the outline never loses or duplicates a job, and a save never overwrites someone
   else's changes.
7. Writing a line as `recycle` rather than `flow` never changes a package's valves, or whether it's
   isolated.
8. Bringing in a job that's inside a package never changes that package's valves.
9. Undo aside, no edit makes the plan forget a closed valve. It stays in the current shift's lists
   until a handover or a hand-back reopens it, or it's worked on.
10. A done package has no unfinished job, whether its shifts are past or it's been handed back, since
    that job's valves would be listed for reopening. A file that has one is refused.
11. A hand-back never lets pressure reach a job in progress that was shut in, whichever jobs on valves
    have begun.
12. The draft never gives the all-clear while a package is marked `CLOSE VALVES`.

## Other rules

### Valves
- A pump isn't a pressure source, so stopping it is left to the safety review.
- One closed valve is enough, so there's no double block and bleed, and no spades. Every valve is
  taken to hold, and to be open before the shutdown.
- A package is surrounded by the nearest valves. One with the package's work on both sides stays open.
- A package does without any valve that's worked on in one of its shifts, even a past one, and uses the
  next ones out.
- A job in a later shift already relies on its valves, so one that's needed in shifts 1 and 3 stays
  closed through shift 2. But once it's been worked on, it's next closed in the first shift that needs
  it.
- A package that can't be isolated still has its valves listed, since its other jobs may rely on them.
- The order of packages within a shift only numbers them. They all count as being worked on at once.

### Pumps and outages
- A pump is stopped if it's cut off or worked on, or has no supply or no way out along `flow` lines.
  It may still be under pressure.
- Equipment is listed as stopped if it loses a supply or a way out that it normally has, even if it
  only has one of them, as a turbine or a tank may.
- A flag names each package that would stop one of the two pumps alone, or that has one of the
  closures nearest to them. It names a valve on record that no package needs by the same rule. One
  package alone can be flagged. A flag for pumps doesn't prevent an edit, and no flag prevents a print.
- A shift's outages, like its flags, take earlier work to have finished and its valves to have been
  reopened.
- There's a caution where both pumps would stop if the shift overlapped the one before, or if valves
  that any earlier shift kept closed were still closed. It says what to finish, and names any valves
  to reopen that were only waiting for `C`. Once the valves that were kept closed stop both pumps
  alone, it's only repeated in shifts that stop one of them.

### Editing
- `g` and the details leave out finished jobs and those that can't be isolated. On an unplanned job,
  they take it as a package by itself, whatever else is in the plan.
- `n` offers the packages that the job is inside in the outline's order, then those that share the most
  valves, then a new package, and then the rest.
- A new package starts in its job's shift, or in the last shift if the job was unplanned. If that has
  started, it takes the next shift, which is added if need be.

### Once under way
- The current shift's "Closed" and "Close now" both count for its outages and flags, and go into its
  end-of-shift lists. Later shifts follow on from those, and a done package keeps no valve closed.
- `LATE` stays with a package that has overrun, whenever it has an unfinished job, even after `+`.
- `J` and `K` pass over done packages, and `a` on a past shift adds an unplanned job, as on any shift.
- No work or shift can be put before the current shift, which can't be deleted.
- A package in progress can't be shortened into the past. It can change places with another in
  progress that started in the same shift.
- If a change to the network has made a package in progress `NOT ISOLATED`, it's flagged, and edits and
  handovers go on.
- A handover selects the new shift. A package that's handed back is shown under its first shift, like
  any done package, and the selection follows it.
- A sheet's "Worked on" list has each valve once, in the network's order, and isn't shown if it's empty.

### Handing back
- The valves to reopen for a package are its own, and any others on record inside it, such as one that
  it needed before it gained a job. One that's been worked on isn't among them.
- Whether another package needs one of those goes by the plan as it will be, with this package ending
  in the current shift. A finished package counts too, until it's done.
- One also stays closed if it borders a job in progress that the record shuts in, and that the
  hand-back would open to pressure. That's judged first as if every job on a valve on record had
  begun, and then for each job as if those on its nearest valves hadn't.

### Files
- A network is refused if an item has no pipes or isn't joined to a pressure source, or if a pump has
  no flow while every valve is open. A recycle line counts as a pipe there, but not as flow.
- A line of the network ends at a line feed, a carriage return, both, or any other Unicode line break.
- A plan is refused if a job's tag isn't in the network, if its record has a tag that isn't a valve, or
  if a package was handed back in a shift that isn't its last, or hasn't started.
- If the plan still can't be saved on quitting, the exit code is 1.
- If someone else changes the plan's file or the network's, the screen says so within a second or
  two, and `p` prints no draft and exits with 1. To see their changes, start the program again.
