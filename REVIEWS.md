# Reviews

## 2027-01-08, after "Hand a finished package back early"

One bug was found. All of the cases below were run on the built program, with the example platform.
Jobs are unfinished, and packages one shift long, unless said otherwise.

### Bug: a hand-back reopens the valves that keep pipeline pressure from unfinished work

Start with this plan:

    {"shifts": ["", ""], "packages": [
      {"name": "Pump", "first_shift": 0, "last_shift": 0, "jobs": [{"tag": "P-120A", "title": "Work"}]},
      {"name": "Meter", "first_shift": 0, "last_shift": 0,
       "jobs": [{"tag": "OIL-OUT", "title": "Work"}, {"tag": "M-130", "title": "Work"}]},
      {"name": "Outlet valve", "first_shift": 1, "last_shift": 1,
       "jobs": [{"tag": "HV-123A", "title": "Work"}]}]}

1. Press `H`, Enter and `C`. HV-121A, HV-122A, HV-123A, HV-123B and XV-140 are on record.
2. Add a job on HV-122A to WP1. It's still `isolated`, by HV-121A and HV-123A, so the crew may take
   both the pump and HV-122A apart.
3. Press `+` on WP1, which makes it `CLOSE VALVES`. Add a job on HV-121A to it. That job may not
   begin yet, so HV-121A is still closed, and WP1's work is still shut in.
4. Finish both of WP2's jobs, and press `O` on it.

**The right answer** is to keep HV-123A closed. By SPEC.md, no valve is listed for reopening while an
unfinished job relies on it. NOTES.md says that this holds "whether or not work on another valve on
record has begun". Without the job on HV-121A, the sheet does have HV-123A under "Keep closed".

**The program** lists both HV-123A and XV-140 under "Reopen", with no warning, and Enter takes them
off the record. HV-130 hasn't been closed yet, so the oil pipeline is then open to HV-122A and P-120A,
through XV-140, M-130, HV-130, OIL-OUT, HV-123A and E-120A.

It's rare, as it took jobs on two valves on record, one begun and one not. Random shutdowns didn't
meet it.

### For the owner to decide

Each of these follows NOTES.md or README.md, but could hurt a user.

1. **Nobody is told to reopen a closed valve that was then worked on.** WP1 is on P-120A in shift 1,
   and WP2 on P-120B in shift 2. Hand over, press `C`, add a job on HV-122A to WP1, press `C`, finish
   both jobs and hand back. The sheet doesn't mention HV-122A, but it comes off the record. `<` on WP2
   then gives `No flags`. If the fitter left HV-122A closed, as it was found, both pumps stop.
2. **A hand-back can leave the pump stopped, and its sheet doesn't say so.** WP1 is on P-120A in shifts
   1-2, and WP2 on HV-122A in shift 2. Hand over and press `C`, which closes HV-123A for WP1. Delete
   WP2, press `C`, finish WP1 and hand it back. The sheet reopens HV-121A and HV-122A, and has no "Keep
   closed". HV-123A stays closed until the handover, which only the shift's lists show.
3. **The draft says "No package is open to pressure" while a package in progress has its valves open.**
   WP1 is on P-120A. Hand over, and press `d` before `C`. That line is at the top, and `CLOSE VALVES`
   is only further down. The same line is given despite a caution: with P-120A unfinished in shift 1
   and P-120B in shift 3, only shift 3 says that both pumps could stop.
4. **A handover's sheet can say both to reopen a valve and to close it.** In shift 1, WP1 is on P-120A,
   and WP2, which is finished, on E-120A. In shift 2, WP3 is on HV-122A and OIL-OUT. Hand over, press
   `C`, and then `H`. HV-123A is in both lists, though the overrunning WP1 is about to rely on it.
5. **A valve that has been repaired and handed back can't be used until the next shift.** WP1 is on
   HV-123A in shift 1, and WP2 on E-120A in shift 2. Hand over, press `C`, finish WP1, hand it back, and
   press `<` on WP2. It's told to close HV-123B and HV-130, which stops both pumps and is flagged. The
   reason given is that HV-123A is "being worked on".
6. **A valve kept "until other work is isolated" isn't freed once that work is isolated.** WP1 is on
   V-300 in shift 1, and WP2 on P-310A in shift 2. Hand over, press `C`, press `<` on WP2, and finish and
   hand back WP1. Then press `C`. HV-301 holds both water pumps out until the handover, which is
   flagged. This is the open question in NOTES.md.

### What else was tried, with no bug found

- About 3,800 random shutdowns, with 9,800 hand-backs and a restart after every step, against a model
  of which jobs may have begun and whether pressure reaches them.
- About 2,300 bursts of random keys, clicks and pastes, on terminals from 1 by 1 to 200 by 60.
- README.md's walk-through up to the overrun, scrolling a sheet and opening it again, two planners who
  hand back at once, and closing the terminal straight after an edit to a plan reached through a link.
- Plans that are empty, cut short, doubled, or have misspelled or repeated fields, huge numbers or an
  impossible hand-back. Networks that are empty or doubled, or have a byte order mark or CRLF.
- 5,500 items and 2,000 jobs. With the work spread over 28 shifts, an edit takes under a second. With
  all of it in every shift, under way, and all 500 pairs flagged, the draft took 43 seconds and an
  edit over 30. That isn't counted as a bug, since no real plan would be like it.
