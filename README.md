# Shutdown Job Grouper

This is a full-screen terminal program for planning an offshore maintenance shutdown, so that the crew
doesn't close and reopen the same valves for separate jobs. You give it a simplified network of pipes,
valves and equipment, nest jobs into work packages, and order those across shifts. It finds the valves
around each package, the equipment that goes out of service with it and the closures that can carry
over, and it prints a draft for the crew's formal safety review. Once work begins, it follows the
shutdown from shift to shift.

The draft isn't a permit, and it's only as right as the network that you give it. Read the
[limits](#limits) and [what's proved](#whats-proved-and-whats-only-tested) before you rely on it.

## Words that it uses

- A *job* is work on one item of the network. A *package* is a group of jobs that share their valves,
  over one or more shifts. A job that's in no package is *unplanned*, and no valve is closed for it.
- A package is *isolated* if every path to it from a source of pressure crosses a closed valve. If no
  usable valves could do that, it's *open to pressure*, and is marked `NOT ISOLATED`.
- A job is *inside* an isolated package if its item can be reached from one of the package's jobs
  without touching a valve that the package closes. It can join that package with no more closures.
- A *flag* marks a package that's open to pressure, or a shift that stops both a duty pump and its
  standby. Flags take earlier shifts' work to have finished.
- A *caution* says what to finish before a shift starts, where an overrun would stop both pumps or
  take away a valve that's relied on. It isn't a flag.
- At the end of a shift, a closed valve is *carried over* if a later shift needs it, *kept closed* if
  it's waiting for a job to be marked finished, or else *reopened*.
- A *handover* starts the next shift, and a *hand-back* returns one finished package to production
  before then. Each shows a *sheet* for you to confirm.
- The *record* is the list of valves that you've confirmed as closed.

## Planning a shutdown

Build the program, and print the draft of the example plan:

    stet build
    tmp/main examples/platform.txt examples/plan.json --print

After its title and a notice, the draft begins like this:

    0 of 11 jobs finished. 7 closures, against 12 job by job.

    Needs attention
      BOTH PUMPS STOPPED in shift 1: P-120A and its standby P-120B, by WP1, WP2.

    == Shift 1: Mon day ==
      BOTH PUMPS STOPPED in shift 1: P-120A and its standby P-120B, by WP1, WP2.
      Close at the start
        HV-121A  Train A suction
        HV-122A  Pump A discharge
        HV-121B  Train B suction
        HV-122B  Pump B discharge

There's a flag, as both oil pumps are out on Monday. To clear it, open a copy of the plan:

    cp examples/plan.json my-plan.json
    tmp/main examples/platform.txt my-plan.json

Select "Oil pump B" with the arrows, and press `>` twice to move it to Tuesday. Press `g` to bring in
the strainer job that shares its valves, and then `d` to read the draft, which now has the all-clear:

    0 of 11 jobs finished. 7 closures, against 14 job by job.

    No package is open to pressure, and no pair of pumps is stopped.

Escape goes back to the outline. Changes are saved as you go. To start from nothing, name a plan that
doesn't exist.

| Key | What it does |
|-|-|
| `↑` `↓`, `j` `k` | Select a row. Tab goes to the details, to scroll them |
| `a` | Add a job |
| `n` or `→` | Nest the job in a package. Those that it's inside come first, then those that share the most valves |
| `←` | Take the job out of its package |
| `g` | Group the job or package with the unplanned jobs that are inside it or share a valve |
| `J` `K` | Move the job or package down or up |
| `<` `>` | Start the package a shift earlier or later |
| `+` `-` | Make the package a shift longer or shorter. Use `+` when you expect work to overrun |
| Space | Mark the job finished or unfinished |
| `H` | Hand over to the next shift, or start the first. Enter confirms the sheet, and Escape changes nothing |
| `C` | Put the current shift's "Close now" valves on record, once they're closed |
| `O` | Hand a finished package back without waiting for the handover. Enter confirms the valves to reopen |
| `s`, `r`, `x`, `u` | Add a shift, rename, delete, undo |
| `d` | Read the draft. There, `p` prints it and quits |
| `?`, `q` | List the keys, quit |

Escape closes any sheet or dialog, however soon the next key follows, and that key then acts as usual.
The few exceptions are among the limits.

## Following the shutdown

This carries on from the example above, with "Oil pump B" on Tuesday.

1. Press `H`. The handover sheet says that shift 1 has to close HV-121A and HV-122A. Press Enter.
   Shift 1 is marked `NOW`, and "Oil pump A" is marked `CLOSE VALVES`. That isn't a flag, but the
   draft has the package and those valves under "Needs attention", in place of its all-clear.
2. When the crew has closed them, press `C`. They move from "Close now" to "Closed", which is the
   record, and the package is `isolated`. Until then, `H` is refused.
3. Mark both of its jobs finished with Space, and press `H`. The sheet says to reopen HV-121A, and
   what shift 2 has to close. HV-122A stays closed for the cooler. Press Enter, and then `C`. Shift 1
   and its package are `done`, and the draft now begins with shift 2.
4. Leave the cooler's job unfinished, and press `H` again. The sheet has that package overrunning, and
   flags both oil pumps, since pump B is due out too. Enter would lengthen the cooler's package and
   mark it `LATE`. Press Escape instead, move "Oil pump B" on with `>`, and then hand over.
5. When the cooler's job is finished, mark it so and press `O`, to *hand it back* at once. The sheet
   says to reopen HV-122A and HV-123A. Press Enter. They come off the record, the package is `done`,
   and it's still shift 3. Now `<` brings "Oil pump B" into this shift with no flag.

A package is *in progress* if the current shift is one of its own, and *done* if its last shift is
past or it's been handed back. What's past or done can only be renamed. A package in progress can gain
jobs, but can't lose one, or be moved to another shift or deleted. If it then needs other valves, it's
marked `CLOSE VALVES` again, and the shift's lists reopen no valve on record until they're closed. A
new package starts no earlier than the next shift, and `<` brings it into the current one. No edit or
handover may start a package that's `NOT ISOLATED`, or make one in progress so.

To be handed back, a package has to be in progress and `isolated`, with all of its jobs finished. It
ends in the current shift, even if it was planned for longer. Others may still be waiting for `C`.
The sheet has a valve under "Keep closed" if another package needs it, now or later, or if it's keeping
pressure from work that's still marked `CLOSE VALVES`. That one says "(until the handover)", and stays
closed even after `C`. To have it reopened with the rest, press `C` before `O`.

Nothing tells the program how a valve was left after a job on it, so it's taken to be open, even if it
was on record as closed. The sheet that ends its package, a hand-back's or a handover's, lists it under
"Worked on, and taken to be open", unless the handover has it under "Close now". **Have the crew check
each of these valves.** One that's been left closed could stop both pumps with no flag.

`H`, `C` and `O` are saved and undone like any edit. Undo goes back to the start of the session.

## The network's file

The network is a text file that you write, such as examples/platform.txt or this one:

    # Each item is KIND TAG, and then any description.
    source   IN   Separator
    drain    SEA  Overboard
    valve    V1
    valve    V2
    pump     A    Duty pump
    pump     B    Standby pump

    # Pipes are written in the direction of flow. Pressure goes both ways.
    flow IN > V1 > A > SEA
    flow IN > V2 > B > SEA
    standby B for A

The kinds are `source`, `outlet`, `drain`, `valve`, `junction`, `equipment` and `pump`. Sources and
outlets have pressure, and a drain is open to the air. A valve joins exactly two items, so draw a tee
as a junction. Write a line that flows both ways once in each direction. A job can be on any item,
even a valve.

**A loop that's written with `flow` alone can hide stopped pumps.** With the export shut, the oil would
seem to get away round a minimum-flow line and through the separator's other outlets, so there would
be no flag. Write the line that goes back with `recycle`:

    valve FV-125
    recycle OIL-OUT > FV-125 > V-100

A recycle line carries pressure like any other pipe, so it counts for a package's valves and for
what's cut off. But it's never anything's supply or way out. A pipe that's written both as `flow` and
as `recycle`, in the same direction, counts as `flow`.

## The plan's file

The program writes the plan as JSON. This one is in its first shift, with pump A's valves closed:

    {
      "shifts": ["Mon day", "Mon night"],
      "packages": [
        {
          "name": "Oil pump A",
          "first_shift": 0,
          "last_shift": 0,
          "jobs": [{"tag": "P-120A", "title": "Replace mechanical seal", "is_finished": true}]
        }
      ],
      "unplanned": [{"tag": "F-120B", "title": "Clean strainer"}],
      "now": {"shift": 0, "record": ["HV-121A", "HV-122A"]}
    }

Shifts are counted from 0 here, and a plan with no `now` hasn't started. A package that has overrun
also has the `due_shift` that it was to end in, and one that's been handed back has `handed_back_in`.

There are three reasons to edit the file by hand. Quit the program first.

- If you rename an item in the network, change its tag in any job, and in `record` if it's there.
- If `C` was pressed by mistake and the program has been restarted since, take the valves' tags out of
  `record`.
- If a job was added by mistake to a package in progress and the program has been restarted since,
  take it out of that package's `jobs`. The program won't let it leave.

## Limits

**What the program can't see**

- It doesn't cover trapped pressure, draining, purging or electrical isolation. If a package on a pump
  gains the cooler beside it, the valve between them can be listed for reopening while both jobs are
  unfinished. The draft has a notice about trapped pressure, but the sheets don't.
- It only checks the pumps that a `standby` line pairs, and the draft doesn't list those pairs. A
  missing line can give a false all-clear, and so can a loop that's written with `flow`.
- The header can say `No flags`, and the draft give the all-clear, while a shift has a caution. Read
  each shift.

**Valves that stay closed, or can't be used**

- A valve is carried over for a later package even if it will be worked on before then. Through an
  idle shift, it stays closed for nothing, and what it stops is shown and flagged.
- A hand-back can leave its pump stopped, and its sheet doesn't say so. A valve on record that no
  package needs, and that's outside this one, waits for the handover. Only the shift's lists show it.
- A valve that's been worked on can't be used for the rest of that shift, even after a hand-back.
  Other packages use the next valves out, which may stop more.
- A handover's sheet can say both to reopen a valve and to close it, if a package that overruns newly
  needs it. It comes off the record until you press `C`.

**Saving**

- If the screen says `NOT SAVED`, quit with `q`, which prints the plan so that you can keep it. Closing
  the terminal loses everything since the last save, even `H` and `C`. Any change by someone else to
  the plan's file, even a blank line, stops every later save.

**Typing ahead after Escape**

- A terminal's own key codes begin with Escape too. Escape, `O` and Enter works, but Escape, `O` and a
  printable character are read as one code if they arrive together. If it's a key's code, it acts as
  that key and **the sheet stays open.** So `C` makes `→`, and `H` makes Home. The others are `A`, `B`,
  `D`, `F`, `M`, `P` to `S`, `a` to `d` and `~`. Otherwise the sheet closes, and both keys are lost.
- Escape can also be lost before `[`, `]`, `P` or `_` and another character, but none of those four is
  a command. Alt and a letter is read as Escape and that letter.

**Speed**

- With 5,500 items and 2,000 jobs over 28 shifts, an edit takes about a third of a second, and the
  draft four seconds. Halfway through, with 1,000 valves on record that no package needs and a flag to
  explain, an edit takes 1.5 seconds, and so do `O` and the Enter after it.
- With all of that work in every shift, the draft takes 20 seconds. If it's also under way with 500
  pairs of pumps flagged, the draft or an edit can take over half a minute.
- Edits that are typed ahead of a slow screen can be lost if a signal stops the program.

## What's proved, and what's only tested

The main rules are proved for every network and plan:

- A package counts as isolated only if every path to it from a source of pressure crosses a closed
  valve, and one in progress only if its valves are on record.
- No shift lists a package's valve for reopening while that package has an unfinished job.
- A shift is flagged exactly when its closures and work stop both a duty pump and its standby.
- A hand-back lets no pressure reach a job in progress that the record was shutting in. Any valve
  that the package itself worked on is taken to be open already.
- The draft gives the all-clear only if nothing is flagged, and no package is marked `CLOSE VALVES`.

The cautions, undo, saving, which key does what, and the wording and layout of the screen, the sheets
and the draft are only tested. Nothing proves that the program can't crash or hang. To check it all,
run `stet prove --thorough` and then `stet test --thorough --scripts`. The rest of this page says just
where each proof stops.

### What's proved

**Valves and pumps.** The results behind the screen and the draft are those of the plan they show.

- If a package counts as isolated, then in each of its shifts that isn't past, every path from a source
  or an outlet to any of its jobs crosses a valve that's closed and that no job of that shift is on.
  Here and below, a shift's work leaves out packages that have been handed back.
- A valve counts as closed only if that shift lists it for closing, or the one before carries it over,
  or, in the current shift, it's on record.
- A shift lists a valve for closing only if one of its own packages needs it. One that's carried over
  counts as closed in the next shift, unless that shift works on it.
- No shift lists any of a package's valves for reopening while the package has an unfinished job. If
  a package further down the plan works on one of those valves, its own aren't listed either.
- A shift is flagged for a duty pump and its standby exactly when its closures and work leave neither
  with an open route along `flow` lines from a source to an outlet or a drain. The packages and
  valves that the flag names are enough to stop both. Earlier work is taken to have finished, with its
  valves reopened, and any valve that it worked on left open. The cautions for when it hasn't finished
  are only tested.
- Given the valves that are closed, any other equipment that loses its supply or its way out counts
  as cut off or stopped, and as cut off only if pressure can't reach it. Listing it is only tested.

**The record.** Undo, which key does what, and the words of the sheets are only tested.

- A package in progress gets the mark `isolated`, or the green line, only if all of its valves are on
  record and none is being worked on.
- The current shift counts each valve on record as closed, unless it works on it. While it has others
  to close, it can't be handed over, and its own lists reopen no valve on record. A hand-back still can.
- `C` adds exactly the "Close now" valves to the record. A handover takes off exactly those that the
  old shift reopens or works on. A hand-back takes off exactly those that it reopens or the package
  worked on. No other edit changes the record, and only a handover changes the current shift.
- At a handover, an unfinished package in progress keeps all of its valves on record. If it needs
  others in the new shift, those may have been listed for reopening.
- No edit, handover or hand-back leaves an unfinished job in a done package, such as one that's been
  handed back, and no such plan is loaded.
- A package can be handed back exactly when it's in progress, isolated and finished. It then ends in
  the current shift, and no other package's shifts or jobs change.
- A hand-back reopens none of the "Surrounding valves" of any remaining package. That it reopens the
  rest of its own is only tested.
- A hand-back lets no pressure reach another package's job in progress that the record was shutting in,
  whichever jobs on valves have begun. A valve that the package itself worked on is taken to be open.

**Recycle lines and grouping.** The proof starts from some work and the valves that are free to close.
That the same holds for a package in a whole plan is only tested.

- Writing a line as `recycle` rather than `flow` changes neither the work's valves nor whether it's
  isolated. Nor does adding a job that's inside it.
- The jobs that are found for `g` are exactly the unfinished, unplanned ones that are inside the work
  or share a valve with it, if both can be isolated. Working out each job's own valves, moving the
  jobs, listing them and what `n` offers are only tested.

**The outline's marks.** The proof stops at their words. Drawing them on the right row is only tested.

- A package that's open to pressure is marked `NOT ISOLATED`, and never `isolated`. One that's named
  in any shift's flag is marked `PUMPS`, and the shift `BOTH PUMPS`.
- The header says `No flags` exactly when no package is open to pressure and no shift is flagged.

**The draft.** The proof stops where a line is added to the page. Wrapping, printing, the wording of
a warning, and that each line ends up in the right place are only tested.

- It gives the all-clear only if nothing is flagged, and no package is marked `CLOSE VALVES`. It adds
  a warning for each flag, and for each such package.
- A package that's open to pressure never gets the green line that calls it isolated.
- Each shift that isn't past lists every valve that it counts as closed, as closed already or to
  close. Each list at its end is there, with exactly the valves that were worked out for that heading.
  No list of valves skips a tag.

**The network.** If a file is accepted, every item, pipe and standby pair in its lines is in the
network. Each pipe is of its line's kind, `flow` or `recycle`, and there are no others. Cutting the
text into lines, words and tags is only tested, and so is adding no other item or pair.

**Edits.** The proof starts from an edit and a row. Undo, and which key makes which edit, are only
tested.

- Only adding, deleting, renaming or ticking a job changes the plan's jobs. No other edit loses,
  duplicates or finishes one. Renaming or ticking a job changes no other.
- A plan is loaded with its packages in order of their first shifts, and each edit keeps that order.

### What's checked as it runs

The program checks these each time, and refuses or warns if one doesn't hold.

- The plan's shifts, tags and record, and the network's rules in NOTES.md, as each file is loaded.
- That no package is started while it's open to pressure, and none in progress is opened to it, at each
  edit and handover.
- That nobody else has changed the plan's file, at each save. The check and the write share a lock,
  which a text editor doesn't take, so its save in that same instant could still be lost.
- That neither file has changed behind the screen, every second and before `p` prints the draft.

### What's only tested

The tests cover these.

- From a random network's text to its printed draft, against a slow model (src/crew/): that
  pressure never reaches a crew that follows the lists, even if work overruns; that work is isolated
  whenever valves can do it; the flags, and that they name each package that stops a pump by itself;
  the cautions, and that heeding one leaves a pump running; and which equipment is cut off or
  stopped. These plants have three pumps, and the plans up to four packages. test/large.py checks
  the flags of one large plan, before it starts and halfway through, and a hand-back in it.
- Random edits, handovers and hand-backs on those plans, against the same model: that "Closed" is what
  the crew has really closed; the sheets, and that no valve leaves the record without one naming it by
  the end of its package; what overruns; each shift's lists, flags and outages; and that no edit
  changes what's done, or takes work out of progress.
- For random hand-backs, with every choice of which jobs on valves have begun (src/hand_back.tests):
  that all the valves that no package needs are reopened, if no choice makes that unsafe.
- For random networks and plans, against a slow model (src/suggestions.tests): what `g` brings in, what
  the details list, what `n` offers, and that nesting a job that's inside leaves the package's valves.
- On generated input: that every valve is reopened once all is finished, that a shutdown that goes to
  plan has the lists of its first draft, that the details on the screen match the draft, that any keys
  can be undone, and saves by three planners in turn.
- By example: which valves a flag names, the words of each refusal, that a plan with nothing handed
  back is saved as it always was, refusing a bad file, saving (also with a failing disk, and two
  planners at once), a file that changes behind the screen, the keys (also straight after Escape), the
  totals, the layout, and the printed draft, the handovers and the plan's file on this page.
