# Shutdown Job Grouper

A full-screen planning outline for offshore maintenance. You nest jobs into work packages and order
them across shifts. It finds the valves around each package, the equipment that goes out of service
with it and the closures that carry over, and prints a draft for the crew's formal safety review.
Once work begins, it follows the shutdown from shift to shift, with a record of what's really closed.
The draft isn't a permit, and it's only as right as the network that you give it.

## Running it

    stet build
    cp examples/plan.json my-plan.json
    tmp/main examples/platform.txt my-plan.json            # edit the plan
    tmp/main examples/platform.txt my-plan.json --print    # print the draft

The example starts with a flag, as both oil pumps are out on Monday. Select "Oil pump B" and press
`>` twice to move it to Tuesday, and then `g` to bring in the strainer job that shares its valves.
To start from nothing, name a plan that doesn't exist. Changes are saved as you go.

| Key | What it does |
|-|-|
| `↑` `↓`, `j` `k` | Select a row. Tab goes to the details, to scroll them |
| `a` | Add a job |
| `n` or `→` | Nest the job in a package. Those that it's inside come first, then those that share the most valves |
| `←` | Take the job out of its package |
| `g` | Group the job or package with the unplanned jobs that are inside it or share a valve |
| `J` `K` | Move the job or package down or up |
| `<` `>` | Start the package a shift earlier or later |
| `+` `-` | Make the package a shift longer or shorter. Use `+` when you expect work to overrun |
| Space | Mark the job finished or unfinished |
| `H` | Hand over to the next shift, or start the first. Enter confirms the sheet, and Escape changes nothing |
| `C` | Put the current shift's "Close now" valves on record, once they're closed |
| `O` | Hand a finished package back without waiting for the handover. Enter confirms the valves to reopen |
| `s`, `r`, `x`, `u` | Add a shift, rename, delete, undo |
| `d` | Read the draft. There, `p` prints it and quits |
| `?`, `q` | List the keys, quit |

Escape closes any sheet or dialog, however soon the next key follows, and that key then acts as usual.
The limit is that a terminal's own key codes begin with Escape too. Escape, `O` and Enter works, but
Escape, `O` and a printable character are read as one code if they arrive together:

- If it's a key's code, it acts as that key and **the sheet stays open.** So `C` makes `→`, and `H`
  makes Home. The others are `A`, `B`, `D`, `F`, `M`, `P` to `S`, `a` to `d` and `~`.
- Otherwise the sheet closes, and the `O` and that character are lost.

Escape can also be lost before `[`, `]`, `P` or `_` and another character, but none of those four is a
command. Alt and a letter is read as Escape and that letter.

A job is *inside* an isolated package if its item can be reached from one of the package's jobs without
touching a valve that the package closes. It can join that package with no more closures.

At the end of a shift, each closed valve is in one of three lists. It's *carried over* if a later
shift needs it, *kept closed* if it's waiting for a job to be marked finished, or else *reopened*.
Flags take earlier shifts' work to have finished. Where an overrun would stop both pumps or take away
a valve that's relied on, the shift starts with a caution that says what to finish first.

## Following the shutdown

Carry on from the example above, with "Oil pump B" on Tuesday.

1. Press `H`. The handover sheet says that shift 1 has to close HV-121A and HV-122A. Press Enter.
   Shift 1 is marked `NOW`, and "Oil pump A" is marked `CLOSE VALVES`. That isn't a flag, but the
   draft has the package and those valves under "Needs attention", in place of its all-clear.
2. When the crew has closed them, press `C`. They move from "Close now" to "Closed", which is the
   *record*, and the package is `isolated`. Until then, `H` is refused.
3. Mark both of its jobs finished with Space, and press `H`. The sheet says to reopen HV-121A, and
   what shift 2 has to close. HV-122A stays closed for the cooler. Press Enter, and then `C`. Shift 1
   and its package are `done`, and the draft now begins with shift 2.
4. Leave the cooler's job unfinished, and press `H` again. The sheet has that package overrunning, and
   flags both oil pumps, since pump B is due out too. Enter would lengthen the cooler's package and
   mark it `LATE`. Press Escape instead, move "Oil pump B" on with `>`, and then hand over.
5. When the cooler's job is finished, mark it so and press `O`, to *hand it back* at once. The sheet
   says to reopen HV-122A and HV-123A. Press Enter. They come off the record, the package is `done`,
   and it's still shift 3. Now `<` brings "Oil pump B" into this shift with no flag.

A package is *in progress* if the current shift is one of its own, and *done* if its last shift is
past or it's been handed back. What's past or done can only be renamed. A package in progress can gain
jobs, but can't lose one, or be moved or deleted. If it then needs other valves, it's marked
`CLOSE VALVES` again, and the shift's lists reopen no valve on record until they're closed. A new
package starts no earlier than the next shift, and `<` brings it into the current one. No edit or
handover may start a package that's `NOT ISOLATED`, or make one in progress so.

To be handed back, a package has to be in progress and `isolated`, with all of its jobs finished. It
ends in the current shift, even if it was planned for longer. Others may still be waiting for `C`.
The sheet has a valve under "Keep closed" if another package needs it, now or later, or if it's keeping
pressure from work that's still marked `CLOSE VALVES`. That one says "(until the handover)", and stays
closed even after `C`. To have it reopened with the rest, press `C` before `O`.

Nothing tells the program how a valve was left after a job on it, so it's taken to be open, even if it
was on record as closed. The sheet that ends its package, a hand-back's or a handover's, lists it under
"Worked on, and taken to be open", unless the handover has it under "Close now". **Have the crew check
each of these valves.** One that's been left closed could stop both pumps with no flag.

`H`, `C` and `O` are saved and undone like any edit. The record is kept by tag, under `now` in the
plan's file, so if you rename a closed valve in the network, rename it there too. Undo only goes back
to the start of the session. If `C` was pressed by mistake and the program has been restarted since,
quit and take the valve's tag out of that record by hand.

## The network

    # Each item is KIND TAG, and then any description.
    source   IN   Separator
    drain    SEA  Overboard
    valve    V1
    valve    V2
    pump     A    Duty pump
    pump     B    Standby pump

    # Pipes are written in the direction of flow. Pressure goes both ways.
    flow IN > V1 > A > SEA
    flow IN > V2 > B > SEA
    standby B for A

The kinds are `source`, `outlet`, `drain`, `valve`, `junction`, `equipment` and `pump`. Sources and
outlets have pressure, and a drain is open to the air. A valve joins exactly two items, so draw a tee
as a junction. Write a line that flows both ways once in each direction. A job can be on any item,
even a valve.

**A loop that's written with `flow` alone can hide stopped pumps.** With the export shut, the oil would
seem to get away round a minimum-flow line and through the separator's other outlets, so there would
be no flag. Write the line that goes back with `recycle`:

    valve FV-125
    recycle OIL-OUT > FV-125 > V-100

A recycle line carries pressure like any other pipe, so it counts for a package's valves and for
what's cut off. But it's never anything's supply or way out. A pipe that's written both as `flow` and
as `recycle`, in the same direction, counts as `flow`.

## What's proved

These hold for every network and plan. They don't say that the program can't crash or hang.

Here and in the draft, a package is *open to pressure* if no usable valves could isolate it. One that's
only waiting for its valves to be closed doesn't count, so the header can say `No flags` while a package
is marked `CLOSE VALVES`. Both that and the draft's all-clear can be shown while a shift has a caution.

**Valves and pumps.** The results behind the screen and the draft are those of the plan they show.

- If a package counts as isolated, then in each of its shifts that isn't past, every path from a source
  or an outlet to any of its jobs crosses a valve that's closed and that no job of that shift is on.
  Here and below, a shift's work leaves out packages that have been handed back.
- A valve counts as closed only if that shift lists it for closing, or the one before carries it over,
  or, in the current shift, it's on record.
- A shift lists a valve for closing only if one of its own packages needs it. One that's carried over
  counts as closed in the next shift, unless that shift works on it.
- No shift lists any of a package's valves for reopening while the package has an unfinished job. If
  a package further down the plan works on one of those valves, its own aren't listed either.
- A shift is flagged for a duty pump and its standby exactly when its closures and work leave neither
  with an open route along `flow` lines from a source to an outlet or a drain. The packages and
  valves that the flag names are enough to stop both. Earlier work is taken to have finished, with its
  valves reopened, and any valve that it worked on left open. The cautions for when it hasn't finished
  are only tested.
- Given the valves that are closed, any other equipment that loses its supply or its way out counts
  as cut off or stopped, and as cut off only if pressure can't reach it. Listing it is only tested.

**The record.** Undo, which key does what, and the words of the sheets are only tested.

- A package in progress gets the mark `isolated`, or the green line, only if all of its valves are on
  record and none is being worked on.
- The current shift counts each valve on record as closed, unless it works on it. While it has others
  to close, it can't be handed over, and its own lists reopen no valve on record. A hand-back still can.
- `C` adds exactly the "Close now" valves to the record. A handover takes off exactly those that the
  old shift reopens or works on. A hand-back takes off exactly those that it reopens or the package
  worked on. No other edit changes the record, and only a handover changes the current shift.
- At a handover, an unfinished package in progress keeps all of its valves on record. If it needs
  others in the new shift, those may have been listed for reopening.
- No edit, handover or hand-back leaves an unfinished job in a done package, such as one that's been
  handed back, and no such plan is loaded.
- A package can be handed back exactly when it's in progress, isolated and finished. It then ends in
  the current shift, and no other package's shifts or jobs change.
- A hand-back reopens none of the "Surrounding valves" of any remaining package. That it reopens the
  rest of its own is only tested.
- A hand-back lets no pressure reach another package's job in progress that the record was shutting in,
  whichever jobs on valves have begun. A valve that the package itself worked on is taken to be open.

**Recycle lines and grouping.** The proof starts from some work and the valves that are free to close.
That the same holds for a package in a whole plan is only tested.

- Writing a line as `recycle` rather than `flow` changes neither the work's valves nor whether it's
  isolated. Nor does adding a job that's inside it.
- The jobs that are found for `g` are exactly the unfinished, unplanned ones that are inside the work
  or share a valve with it, if both can be isolated. Working out each job's own valves, moving the
  jobs, listing them and what `n` offers are only tested.

**The outline's marks.** The proof stops at their words. Drawing them on the right row is only tested.

- A package that's open to pressure is marked `NOT ISOLATED`, and never `isolated`. One that's named
  in any shift's flag is marked `PUMPS`, and the shift `BOTH PUMPS`.
- The header says `No flags` exactly when no package is open to pressure and no shift is flagged.

**The draft.** The proof stops where a line is added to the page. Wrapping, printing, the wording of
a warning, and that each line ends up in the right place are only tested.

- It gives the all-clear only if there's no such problem, and no package in progress is waiting for a
  valve to be put on record. It adds a warning for each problem, and each package that's waiting.
- A package that's open to pressure never gets the green line that calls it isolated.
- Each shift that isn't past lists every valve that it counts as closed, as closed already or to
  close. Each list at its end is there, with exactly the valves that were worked out for that heading.
  No list of valves skips a tag.

**The network.** If a file is accepted, every item, pipe and standby pair in its lines is in the
network. Each pipe is of its line's kind, `flow` or `recycle`, and there are no others. Cutting the
text into lines, words and tags is only tested, and so is adding no other item or pair.

**Edits.** The proof starts from an edit and a row. Undo, and which key makes which edit, are only
tested.

- Only adding, deleting, renaming or ticking a job changes the plan's jobs. No other edit loses,
  duplicates or finishes one. Renaming or ticking a job changes no other.
- A plan is loaded with its packages in order of their first shifts, and each edit keeps that order.

## What's checked as it runs

- The plan's shifts, tags and record, and the network's rules in NOTES.md, as each file is loaded.
- That no package is started while it's open to pressure, and none in progress is opened to it, at each
  edit and handover.
- That nobody else has changed the plan's file, at each save. The check and the write share a lock,
  which a text editor doesn't take, so its save in that same instant could still be lost.
- That neither file has changed behind the screen, every second and before `p` prints the draft.

## What's only tested

- From a random network's text to its printed draft, against a slow model (src/crew.tests): that
  pressure never reaches a crew that follows the lists, even if work overruns; that work is isolated
  whenever valves can do it; the flags, and that they name each package that stops a pump by itself;
  the cautions, and that heeding one leaves a pump running; and which equipment is cut off or
  stopped. These plants have three pumps, and the plans up to four packages. test/large.py checks
  the flags of one large plan, before it starts and halfway through, and a hand-back in it.
- Random edits, handovers and hand-backs on those plans, against the same model: that "Closed" is what
  the crew has really closed; the sheets, and that no valve leaves the record without one naming it by
  the end of its package; what overruns; each shift's lists, flags and outages; and that no edit
  changes what's done, or takes work out of progress.
- For random hand-backs, with every choice of which jobs on valves have begun (src/hand_back.tests):
  that all the valves that no package needs are reopened, if no choice makes that unsafe.
- For random networks and plans, against a slow model (src/suggestions.tests): what `g` brings in, what
  the details list, what `n` offers, and that nesting a job that's inside leaves the package's valves.
- On generated input: that every valve is reopened once all is finished, that a shutdown that goes to
  plan has the lists of its first draft, that the details on the screen match the draft, that any keys
  can be undone, and saves by three planners in turn.
- By example: which valves a flag names, the words of each refusal, that a plan with nothing handed
  back is saved as it always was, refusing a bad file, saving (also with a failing disk, and two
  planners at once), a file that changes behind the screen, the keys (also straight after Escape), the
  totals and the layout.

With 5,500 items and 2,000 jobs, an edit takes about a third of a second, and the draft four
seconds. That's with the work spread over 28 shifts. With all of it in every shift, the draft takes
20. Halfway through, with 1,000 valves on record that no package needs and a flag to explain, an
edit takes 1.5 seconds, and so do `O` and the Enter after it.
