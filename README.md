# Shutdown Job Grouper

A full-screen planning outline for offshore maintenance. You nest jobs into work packages and order
them across shifts. It finds the valves around each package, the equipment that goes out of service
with it and the closures that carry over, and prints a draft for the crew's formal safety review.
The draft isn't a permit, and it's only as right as the network that you give it.

## Running it

    stet build
    cp examples/plan.json my-plan.json
    tmp/main examples/platform.txt my-plan.json            # edit the plan
    tmp/main examples/platform.txt my-plan.json --print    # print the draft

The example starts with a flag, as both oil pumps are out on Monday. Select "Oil pump B" and press
`>` twice to move it to Tuesday, and then `g` to bring in the strainer job that shares its valves.
To start from nothing, name a plan that doesn't exist. Changes are saved as you go.

| Key | What it does |
|-|-|
| `↑` `↓`, `j` `k` | Select a row. Tab goes to the details, to scroll them |
| `a` | Add a job |
| `n` or `→` | Nest the job in a package. Those that share the most valves are offered first |
| `←` | Take the job out of its package |
| `g` | Group the job or package with the unplanned jobs that share a valve |
| `J` `K` | Move the job or package down or up |
| `<` `>` | Start the package a shift earlier or later |
| `+` `-` | Make the package a shift longer or shorter. Use `+` when work overruns |
| Space | Mark the job finished or unfinished |
| `s`, `r`, `x`, `u` | Add a shift, rename, delete, undo |
| `d` | Read the draft. There, `p` prints it and quits |
| `?`, `q` | List the keys, quit |

At the end of a shift, each closed valve is in one of three lists. It's *carried over* if a later
shift needs it, *kept closed* if it's waiting for a job to be marked finished, or else *reopened*.

## The network

    # Each item is KIND TAG, and then any description.
    source   IN   Separator
    drain    SEA  Overboard
    valve    V1
    valve    V2
    pump     A    Duty pump
    pump     B    Standby pump

    # Pipes are written in the direction of flow. Pressure goes both ways.
    flow IN > V1 > A > SEA
    flow IN > V2 > B > SEA
    standby B for A

The kinds are `source`, `outlet`, `drain`, `valve`, `junction`, `equipment` and `pump`. Sources and
outlets have pressure, and a drain is open to the air. A valve joins exactly two items, so draw a tee
as a junction. Write a line that flows both ways once in each direction. A job can be on any item,
even a valve.

## What's proved

These hold for every network and plan.

- If a package counts as isolated, then in each of its shifts, every path from a pressure source to
  any of its jobs crosses a valve that's closed and that nobody is working on.
- A valve counts as closed only if that shift lists it for closing, or the one before carries it over.
- No shift lists any of a package's valves for reopening while the package has an unfinished job.
- A shift is flagged for a duty pump and its standby whenever its closures and work leave neither
  with an open route from a source to an outlet or a drain.
- Moving a job, moving or dissolving a package, and adding or removing a shift lose no job and
  duplicate none.

## What's only tested

- Against a slow model, on generated plants: that work is isolated whenever valves can do it, which
  equipment is cut off or stopped, that no flag is false, that the packages named in a flag are
  enough to cause it, that pressure never reaches work that overruns, and that every valve is
  reopened once all is finished.
- Reading the two files, saving (also with a failing disk, and two planners at once), the keys, the
  suggested groups, the cautions at a change of shift, and putting the results on the screen and in
  the draft.

With 5,500 items and 2,000 jobs, an edit takes about a third of a second, and the draft four seconds.
