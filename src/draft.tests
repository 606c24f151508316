import ./planner { Planner, planner_of, start_shift }
import ./plants { analysis_of, plan_of, under_way }

fn draft_of(outline: Str) -> Text { write(analysis_of(plan_of(outline))).printed() }

test "the draft has the totals, each shift in turn, and a line to sign" {
  (_, body) = draft_of("0-1 K-210*").cut_text("on time.\n\n")
  expect body == """
    1 of 1 job finished. 2 closures, against 2 job by job.

    No package is open to pressure, and no pair of pumps is stopped.

    == Shift 1 ==
      Close at the start
        HV-210   Compressor suction
        XV-220   Gas export riser
      Stopped, but still under pressure
        V-200    Gas scrubber

      WP1 K-210 (shifts 1-2)
        Isolated once the valves below are closed.
        Jobs
          [x] K-210    Overhaul
        Surrounding valves
          HV-210   Compressor suction
          XV-220   Gas export riser
        Stopped, but still under pressure
          V-200    Gas scrubber

      At the end, carry over closed
        HV-210   Compressor suction (for WP1)
        XV-220   Gas export riser (for WP1)

    == Shift 2 ==
      Carried over, so check that they're closed
        HV-210   Compressor suction
        XV-220   Gas export riser
      Stopped, but still under pressure
        V-200    Gas scrubber

      WP1 K-210 (shifts 1-2)
        Continues, as described in shift 1.

      At the end, reopen
        HV-210   Compressor suction
        XV-220   Gas export riser

    Reviewed by ______________________ Date ____________

    """
}

test "every problem is listed at the top" {
  (top, _) = draft_of("0 P-310A; 0 P-310B; 1 XV-220").cut_text("== Shift 1")
  expect top.contains("Needs attention\n  WP3 NOT ISOLATED.")
  expect top.contains("shift 1: P-310A and its standby P-310B, by WP1, WP2.")
}

test "one problem of either kind is enough to lose the all-clear" {
  (outline, problem) = each(
    ("0 XV-220", "WP1 NOT ISOLATED."),
    ("0 P-120A; 2 XV-220*", "WP2 NOT ISOLATED."),
    ("0-1 P-120A; 1 P-120B", "BOTH PUMPS STOPPED in shift 2"),
  )
  expect draft_of(outline).contains("Needs attention\n  {problem}")
  expect not draft_of(outline).contains("No package is open")
}

test "a valve that's been worked on isn't closed again until a shift needs it" {
  printed = draft_of("0 V-305; 1 HV-301; 3 XV-300")
  expect printed.contains("""
    == Shift 3 ==
      Nothing is worked on. Earlier valves stay closed until their work is finished.

    == Shift 4 ==
    """)
  expect printed.cut_text("== Shift 4").1 is some(last)
    and not last.contains("Carried over")
    and last.contains("""
      Close at the start
          XV-100   Separator inlet
          XV-110   Separator oil outlet
          XV-200   Separator gas outlet
          HV-301   Hydrocyclone outlet
      """)

  (top, _) = printed.cut_text("== Shift 1")
  flags = top.lines().filter_map(line => line.strip_prefix("  BOTH PUMPS STOPPED in "))
  expect flags.map(flag => flag.cut_text(" and ").0)
    == ["shift 1: P-310A", "shift 2: P-310A", "shift 4: P-120A", "shift 4: P-310A"]
}

test "a valve that isn't worked on is carried over through an idle shift" {
  printed = draft_of("0 P-120A; 2 F-120A")
  expect printed.contains(all_clear) and printed.contains("""
    == Shift 2 ==
      Carried over, so check that they're closed
        HV-121A  Train A suction
        HV-122A  Pump A discharge
    """)
}

test "unplanned jobs are listed as having no isolation" {
  var plan = plan_of("0 P-120A K-210*")
  plan.dissolve_package(0)
  printed = write(analysis_of(plan)).printed()
  expect printed.contains("""
    == Shift 1 ==
      Nothing is closed or worked on.

    Unplanned jobs, which have no isolation
      [ ] P-120A   Overhaul
      [x] K-210    Overhaul
    """)
}

test "once under way, the draft begins with the current shift, and its packages in full" {
  plan = under_way("0 P-310A*; 0-2 K-210", 1, "HV-210")
  printed = write(analysis_of(plan)).printed()
  expect printed.cut_text("on time.\n\n").1 is some(body) and body.starts_with("""
    1 of 2 jobs finished. Now in shift 2.

    Needs attention
      WP2 CLOSE VALVES. Don't work until these are closed and on record: XV-220.

    == Shift 2 ==
      NOW. This is the current shift.
      Closed
        HV-210   Compressor suction
      Close now
        XV-220   Gas export riser
      Stopped, but still under pressure
        V-200    Gas scrubber

      WP2 K-210 (shifts 1-3)
        CLOSE VALVES. Don't work until these are closed and on record: XV-220.
        Jobs
          [ ] K-210    Overhaul
    """)
  expect printed.contains("Continues, as described in shift 2.") and not printed.contains("WP1")
}

// ## On the screen

test "a valve is carried over for a later package, even if it will be worked on before then" {
  var planner = planner_of(plan_of("0 V-305; 2 HV-301; 3 XV-300"))
  carried_over = "Carried over, so check that they're closed"
  expect planner.listed(2, carried_over) == "HV-301 HV-311A HV-311B"
  expect planner.details().any(line => line.ends_with("its standby P-310B, by WP2, WP3."))
  expect planner.details().has("HV-301 Hydrocyclone outlet (for WP3)")
  expect planner.listed(3, carried_over) == "HV-311A HV-311B"
  expect planner.listed(3, "Close at the start") == "XV-300"
  expect planner.listed(4, "Close at the start") == "XV-100 XV-110 XV-200 HV-301"
}

const scroll_bar = "┃"

// What the draft says between its totals and its first shift.
fn Planner.top_of_draft(edit self) -> List<Text> {
  @press("d")
  lines = @rows().map(line => copy line.trim_suffix(scroll_bar).trim()).filter(line => line != "")
  @press("\x1b")
  totals = lines.find_where(line => line.contains("Now in shift")) else panic("it has no totals")
  copy lines[totals + 1..lines.find("== Shift 1 ==") else panic("it has no shift")]
}

const close_valves = "CLOSE VALVES. Don't work until these are closed and on record:"

test "the draft gives no all-clear until the valves are closed, though that isn't a flag" {
  var planner = planner_of(plan_of("0 P-120A"))
  planner.press(start_shift)
  expect planner.top_of_draft() == ["Needs attention", "WP1 {close_valves} HV-121A, HV-122A."]
  expect planner.screen.starts_with(" DRAFT No flags")

  planner.press("C")
  expect planner.top_of_draft()
    == ["No package is open to pressure, and no pair of pumps is stopped."]
}

test "the draft names each package that has valves to close, along with any flags" {
  var planner = planner_of(plan_of("0 P-120A; 0 P-120B"))
  flag = "BOTH PUMPS STOPPED in shift 1: P-120A and its standby P-120B, by WP1, WP2."
  planner.press(start_shift)
  expect planner.top_of_draft() == [
    "Needs attention",
    "WP1 {close_valves} HV-121A, HV-122A.",
    "WP2 {close_valves} HV-121B, HV-122B.",
    flag,
  ]
  expect planner.screen.starts_with(" DRAFT 1 flag ·")

  planner.press("C")
  expect planner.top_of_draft() == ["Needs attention", flag]
}
