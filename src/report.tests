import ./plants { analysis_of, minimum_flow, plan_of, platform, under_way }

fn written(network: Network, plan: Plan, add: fn(edit Page, Analysis)) -> Text {
  var page = Page.new()
  add(edit page, analysis_of(plan, network))
  page.printed()
}

fn package_text(outline: Str, network: Network = platform()) -> Text {
  written(network, plan_of(outline), (edit page, analysis) => add_package(edit page, analysis, 0))
}

fn shift_text(outline: Str, shift: Size, network: Network = platform()) -> Text {
  shift_text_of(plan_of(outline), shift, network)
}

fn shift_text_of(plan: Plan, shift: Size, network: Network = platform()) -> Text {
  written(network, plan, (edit page, analysis) => {
    add_shift_start(edit page, analysis, shift)
    add_shift_end(edit page, analysis, shift)
  })
}

test "a package has its valves, and what goes out of service with it" {
  expect package_text("0 P-120A") == """
    Isolated once the valves below are closed.
    Jobs
      [ ] P-120A   Overhaul
    Surrounding valves
      HV-121A  Train A suction
      HV-122A  Pump A discharge
    Cut off with it
      F-120A   Strainer A
    Stopped, but still under pressure
      E-120A   Oil cooler A

    """
}

test "a package that's open to a source, or empty, isn't called isolated" {
  expect package_text("0 CH-100")
    .starts_with("NOT ISOLATED. No usable valve shuts out pressure from WELLS.")
  expect not package_text(each("0 P-120A CH-100", "0")).contains("Isolated")
  expect shift_text("0-1 CH-100", 1).starts_with("WP1 NOT ISOLATED.")
}

test "a clash is shown on the package and on the shift" {
  warning = "BOTH PUMPS STOPPED in shift 1: P-120A and its standby P-120B, by WP1, WP2."
  expect package_text("0 P-120A; 0 P-120B").contains(warning)
  expect shift_text("0 P-120A; 0 P-120B", 0).contains(warning)
}

test "each of a shift's valves is under the right heading" {
  expect shift_text("0 P-120A; 1 E-120A* P-310A*; 2 HV-312A", 1) == """
    Carried over, so check that they're closed
      HV-122A  Pump A discharge
    Close at the start
      HV-123A  Train A outlet
      HV-311A  Water pump A suction
      HV-312A  Water pump A discharge
    Stopped, but still under pressure
      F-120A   Strainer A
      P-120A   Oil export pump A
    At the end, carry over closed
      HV-311A  Water pump A suction (for WP3)
    At the end, keep closed for unfinished work
      HV-122A  Pump A discharge (waiting for WP1)
    At the end, reopen
      HV-123A  Train A outlet
      HV-312A  Water pump A discharge

    """
}

test "a shift says what has to be finished before it starts" {
  expect shift_text("0 P-120A; 1 P-120B", 1)
    .starts_with("Finish shift 1 and reopen its valves first")
  expect shift_text("0 P-120A; 1 HV-122A", 1).starts_with("Finish WP1 before working on HV-122A")
  expect not shift_text(each("0 P-120A*; 1 HV-122A", "1 HV-122A; 2 P-120A"), 1).contains("Finish")
}

test "a shift says what an earlier one kept closed that would stop both pumps" {
  expect shift_text("0 P-120A; 2 P-120B", 2).starts_with("""
    Finish WP1 and reopen its valves first, or P-120A and its standby P-120B both
    stop.
    """)
  expect not shift_text(each("0 P-120A*; 2 P-120B", "0 P-310A; 2 P-120B"), 2).contains("Finish")
}

test "an idle shift doesn't say that nothing is closed while valves are kept closed" {
  expect shift_text("0 P-120A*; 2 K-210", 1) == "Nothing is closed or worked on.\n"
  expect shift_text("0 P-120A; 2 K-210", 1)
    == "Nothing is worked on. Earlier valves stay closed until their work is finished.\n"
}

test "a shift says so before it relies on a valve that's still being worked on" {
  shift = each(1, 2)
  expect shift_text("0 HV-122A; {shift} P-120A", shift)
    .starts_with("Finish WP1's work on HV-122A before relying on it.")
  expect not shift_text("0 HV-122A* F-120A; {shift} P-120A", shift).contains("relying")
}

test "closing the export stops both pumps, though they have a recycle line" {
  expect package_text("0 M-130", platform(minimum_flow)) == """
    Isolated once the valves below are closed.
    BOTH PUMPS STOPPED in shift 1: P-120A and its standby P-120B, by WP1.
    Jobs
      [ ] M-130    Overhaul
    Surrounding valves
      HV-130   Meter inlet
      XV-140   Oil export riser
    Stopped, but still under pressure
      F-120A   Strainer A
      P-120A   Oil export pump A
      E-120A   Oil cooler A
      F-120B   Strainer B
      P-120B   Oil export pump B
      E-120B   Oil cooler B

    """
}

test "a loop that's written as flow is a way out, even if it's written as recycle too" {
  as_flow = minimum_flow.replace("recycle", "flow")
  as_recycle = "recycle OIL-OUT > FV-125 > V-100"
  lines = each(as_flow, "{as_flow}\n{as_recycle}", "{as_recycle}\n{as_flow}")
  text = shift_text("0 M-130", 0, platform(lines))
  expect not text.contains("BOTH PUMPS") and text.contains("No other equipment goes out of service")
}

test "a pump that's left with only its own recycle line is stopped" {
  network = platform("valve FV-125A\nrecycle P-120A > FV-125A > V-100")
  expect package_text("0 E-120A; 0 P-120B", network) == """
    Isolated once the valves below are closed.
    BOTH PUMPS STOPPED in shift 1: P-120A and its standby P-120B, by WP1, WP2.
    Jobs
      [ ] E-120A   Overhaul
    Surrounding valves
      HV-122A  Pump A discharge
      HV-123A  Train A outlet
    Stopped, but still under pressure
      F-120A   Strainer A
      P-120A   Oil export pump A

    """
  expect shift_text("0 E-120A; 1 P-120B", 1, network).starts_with("Finish shift 1 and reopen")
  expect shift_text("0 E-120A; 2 P-120B", 2, network).starts_with("Finish WP1 and reopen")
}

test "a flag names a valve on record that no package needs" {
  expect shift_text_of(under_way("0 P-120B", 0, "HV-121A"), 0)
    .replace("\n", " ")
    .contains("P-120A and its standby P-120B, by WP1, HV-121A.")
}

test "a valve on record says what it's waiting for, and a later shift says to reopen it" {
  plan = under_way("0 K-210; 2 P-120B", 0, "HV-121A")
  expect shift_text_of(plan, 0).contains("""
    At the end, keep closed for unfinished work
      HV-121A  Train A suction (until the other valves are closed)
      HV-210   Compressor suction (waiting for WP1)
    """)
  expect shift_text_of(plan, 2)
    .starts_with("Reopen HV-121A first, or P-120A and its standby P-120B both stop.\nClose at")
}
