# Reviews

## 2027-01-08, after "Hand a finished package back early"

One bug was found. All of the cases below were run on the built program, with the example platform.
Jobs are unfinished, and packages one shift long, unless said otherwise.

### Bug: a hand-back reopens the valves that keep pipeline pressure from unfinished work

Start with this plan:

    {"shifts": ["", ""], "packages": [
      {"name": "Pump", "first_shift": 0, "last_shift": 0, "jobs": [{"tag": "P-120A", "title": "Work"}]},
      {"name": "Meter", "first_shift": 0, "last_shift": 0,
       "jobs": [{"tag": "OIL-OUT", "title": "Work"}, {"tag": "M-130", "title": "Work"}]},
      {"name": "Outlet valve", "first_shift": 1, "last_shift": 1,
       "jobs": [{"tag": "HV-123A", "title": "Work"}]}]}

1. Press `H`, Enter and `C`. HV-121A, HV-122A, HV-123A, HV-123B and XV-140 are on record.
2. Add a job on HV-122A to WP1. It's still `isolated`, by HV-121A and HV-123A, so the crew may take
   both the pump and HV-122A apart.
3. Press `+` on WP1, which makes it `CLOSE VALVES`. Add a job on HV-121A to it. That job may not
   begin yet, so HV-121A is still closed, and WP1's work is still shut in.
4. Finish both of WP2's jobs, and press `O` on it.

**The right answer** is to keep HV-123A closed. By SPEC.md, no valve is listed for reopening while an
unfinished job relies on it. NOTES.md says that this holds "whether or not work on another valve on
record has begun". Without the job on HV-121A, the sheet does have HV-123A under "Keep closed".

**The program** lists both HV-123A and XV-140 under "Reopen", with no warning, and Enter takes them
off the record. HV-130 hasn't been closed yet, so the oil pipeline is then open to HV-122A and P-120A,
through XV-140, M-130, HV-130, OIL-OUT, HV-123A and E-120A.

It's rare, as it took jobs on two valves on record, one begun and one not. Random shutdowns didn't
meet it.

### For the owner to decide

Each of these follows NOTES.md or README.md, but could hurt a user.

1. **Nobody is told to reopen a closed valve that was then worked on.** WP1 is on P-120A in shift 1,
   and WP2 on P-120B in shift 2. Hand over, press `C`, add a job on HV-122A to WP1, press `C`, finish
   both jobs and hand back. The sheet doesn't mention HV-122A, but it comes off the record. `<` on WP2
   then gives `No flags`. If the fitter left HV-122A closed, as it was found, both pumps stop.
2. **A hand-back can leave the pump stopped, and its sheet doesn't say so.** WP1 is on P-120A in shifts
   1-2, and WP2 on HV-122A in shift 2. Hand over and press `C`, which closes HV-123A for WP1. Delete
   WP2, press `C`, finish WP1 and hand it back. The sheet reopens HV-121A and HV-122A, and has no "Keep
   closed". HV-123A stays closed until the handover, which only the shift's lists show.
3. **The draft says "No package is open to pressure" while a package in progress has its valves open.**
   WP1 is on P-120A. Hand over, and press `d` before `C`. That line is at the top, and `CLOSE VALVES`
   is only further down. The same line is given despite a caution: with P-120A unfinished in shift 1
   and P-120B in shift 3, only shift 3 says that both pumps could stop.
4. **A handover's sheet can say both to reopen a valve and to close it.** In shift 1, WP1 is on P-120A,
   and WP2, which is finished, on E-120A. In shift 2, WP3 is on HV-122A and OIL-OUT. Hand over, press
   `C`, and then `H`. HV-123A is in both lists, though the overrunning WP1 is about to rely on it.
5. **A valve that has been repaired and handed back can't be used until the next shift.** WP1 is on
   HV-123A in shift 1, and WP2 on E-120A in shift 2. Hand over, press `C`, finish WP1, hand it back, and
   press `<` on WP2. It's told to close HV-123B and HV-130, which stops both pumps and is flagged. The
   reason given is that HV-123A is "being worked on".
6. **A valve kept "until other work is isolated" isn't freed once that work is isolated.** WP1 is on
   V-300 in shift 1, and WP2 on P-310A in shift 2. Hand over, press `C`, press `<` on WP2, and finish and
   hand back WP1. Then press `C`. HV-301 holds both water pumps out until the handover, which is
   flagged. This is the open question in NOTES.md.

### What else was tried, with no bug found

- About 3,800 random shutdowns, with 9,800 hand-backs and a restart after every step, against a model
  of which jobs may have begun and whether pressure reaches them.
- About 2,300 bursts of random keys, clicks and pastes, on terminals from 1 by 1 to 200 by 60.
- README.md's walk-through up to the overrun, scrolling a sheet and opening it again, two planners who
  hand back at once, and closing the terminal straight after an edit to a plan reached through a link.
- Plans that are empty, cut short, doubled, or have misspelled or repeated fields, huge numbers or an
  impossible hand-back. Networks that are empty or doubled, or have a byte order mark or CRLF.
- 5,500 items and 2,000 jobs. With the work spread over 28 shifts, an edit takes under a second. With
  all of it in every shift, under way, and all 500 pairs flagged, the draft took 43 seconds and an
  edit over 30. That isn't counted as a bug, since no real plan would be like it.

## 2027-01-08, a second review of the same program

This looked where the first didn't, and found two bugs. Neither lets pressure reach work. The first
review's bug hasn't been fixed, and is worse than both. Cases are on the same terms as above.

### Bug 1: the draft closes a valve a shift early, and stops both pumps for nothing

Print this plan, in which shift 3 has no work:

    {"shifts": ["", "", "", ""], "packages": [
      {"name": "Degasser", "first_shift": 0, "last_shift": 0, "jobs": [{"tag": "V-305", "title": "Work"}]},
      {"name": "Outlet", "first_shift": 1, "last_shift": 1, "jobs": [{"tag": "HV-301", "title": "Work"}]},
      {"name": "Inlet", "first_shift": 3, "last_shift": 3, "jobs": [{"tag": "XV-300", "title": "Work"}]}]}

HV-301 is closed in shift 1, worked on in shift 2, and not needed again until shift 4.

**The right answer** is to close HV-301 in shift 4, with nothing to close and no flag in shift 3.
NOTES.md has a valve *stay* closed between two shifts that need it, which saves a closure. This one
has been worked on, so it isn't closed any more, and closing it early saves nothing.

**The program** has HV-301 under "Close at the start" in shift 3, with "BOTH PUMPS STOPPED in shift 3:
P-310A and its standby P-310B, by WP3". It then contradicts that draft. Hand over, press `C`, finish
WP1 and hand over, all as planned, and shift 3 has no valve and no flag. So a crew that follows the
reviewed draft loses both water pumps for a shift, with a valve closed that isn't on record.

Of 17,799 random plans that were followed on time, 234 had a valve in the first draft that the shift
didn't have when it came. In 19 of those, that changed the flags.

### Bug 2 (minor): Escape is lost while the program is busy, so a sheet can be confirmed by mistake

Take a plan like that of test/large.py, with one more package that shuts the main inlet for all 28
shifts. `H` takes about a second there. Type `H`, Escape, `r`, `Mon` and Enter, a key every 0.3 seconds.

**The right answer** is that shift 1 is renamed and the shutdown hasn't started, since "Escape changes
nothing". That's what happens with 1.5 seconds between keys.

**The program** leaves the sheet open, and the Enter hands over. That's saved, and nothing is renamed.

A small plan does the same if Escape and the next key arrive together, as they may over a slow link.
Have finished, isolated packages on P-120A and K-210 in the current shift. Press `O` on WP1, and send
Escape, `j`, `j`, `O` and Enter at once. WP1 is handed back in place of WP2, so the wrong valves come
off the record. It takes typing ahead of the screen, and `u` puts it right if it's noticed.

### For the owner to decide

Each of these follows NOTES.md or README.md, but could hurt a user.

1. **A valve next to an opened pump can be listed for reopening.** WP1 is on P-120A. Hand over, press
   `C`, add a job on E-120A to WP1, press `C`, and then `H`. The sheet says to reopen HV-122A, with both
   jobs unfinished and no caution. No source can reach the pump, but whatever is trapped in the cooler
   can. The draft says that it doesn't cover trapped pressure, and the sheet doesn't.
2. **A missing `standby` line gives the all-clear.** Cut the last line off the example network, and
   put P-310A and P-310B in one shift. The draft says "no pair of pumps is stopped". It never lists
   the pairs that it checked, so the safety review can't see that one is missing.
3. **So does a loop that's written with `flow`,** as README.md warns. Add `valve FV-125` and
   `flow OIL-OUT > FV-125 > V-100`, and plan a job on M-130. Nothing points out the loop.
4. **A job that's added by mistake to a package in progress can't be taken out after a restart.** Add
   one on P-120B to a package on P-120A, quit and start again. `x` is refused, and so is `H` until pump
   B's valves are closed too. README.md says how to mend a mistaken `C` by hand, but not this.
5. **Closing the terminal while it says `NOT SAVED` loses all since the last save,** even `H` and `C`.
   The plan is only printed, to the terminal that has gone. Someone else's adding a blank line to the
   plan's file is enough to stop every later save.

### What else was tried, with no bug found

- In those 17,799 plans, on the example and on random networks with drains, dead ends and recycle
  lines, bug 1 aside: no shift needed a valve that the first draft left out, and the record ended
  empty. These were followed by editing the plan's file and printing it.
- A plan reached through a dangling link or a hard link, or in a missing folder. One that's deleted,
  created, moved or relinked while in use, and a network that's deleted. The file's mode is kept.
- The arguments in other orders, swapped or `-`, a full disk for the draft, no terminal, a plan with a
  byte order mark, and networks in UTF-16 and Latin-1.
- Escape sequences, line breaks, wide letters and right-to-left marks in names. Pasting several lines,
  editing with the focus in the details, and Ctrl-Z straight after an edit.
- Ctrl-C, SIGTERM and a closed terminal, with edits queued on a large plan. If the queue takes over
  five seconds, a signal loses the edits that were typed ahead and not yet drawn.
- 5,500 items and 2,000 jobs, with the units on a long header, with every job unplanned, and with the
  whole plant shut for 28 shifts. The draft took under 4 seconds, and an edit under 1.5.
