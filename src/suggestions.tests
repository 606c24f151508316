// Checks what g, n and the details suggest for random plans, against a slow model.
import random
import ./app { App }
import ./details
import ./isolation { Isolation }
import ./network { Network }
import ./outline { Row }
import ./plan { Job, Slot }
import ./planner { Planner }
import ./plants { is_joined, is_pressurized, plan_of }
import ./random_plants { random_plan, random_plant }
import ./schedule { draw_up, site_of }

const backlog_size = 6

// A random plan, with some unplanned jobs and one more package that's wide enough to surround them.
fn random_app(seed: u64) -> App {
  var rng = random.new(seed)
  network = random_plant(edit rng)
  var plan = random_plan(network, edit rng)
  wide = plan.add_package("Wide", rng.below(plan.shifts.size))
  for item in network.items {
    if not item.kind.has_pressure and item.kind != :valve and rng.below(4) > 0 {
      plan.insert_job(Slot { package: wide, at: 0 }, Job { tag: item.tag, title: "Overhaul" })
    }
  }

  for at in 0..backlog_size {
    tag = network.items[rng.below(network.items.size)].tag
    job = Job { tag, title: "Job{at}", is_finished: rng.below(5) == 0 }
    plan.insert_job(Slot { package: none, at }, job)
  }

  App.new(network, plan)
}

fn on_row(take app: App, row: Row) -> App {
  app.select(app.rows.value.find(row) else panic("there's no such row"))
  app
}

// ## The model

fn alone(network: Network, job: Job) -> Isolation {
  draw_up(network, plan_of("0 {job.tag}")).isolations[0]
}

fn is_isolated(network: Network, work: Isolation) -> Bool {
  not work.sites.any(site => is_pressurized(network, site, work.valves))
}

fn is_inside(network: Network, job: Job, work: Isolation) -> Bool {
  item = site_of(network, job)
  work.sites.any(site => is_joined(network, site, item, work.valves, follows_flow: false))
    and is_isolated(network, work)
}

fn shared_valves(network: Network, job: Job, work: Isolation) -> Int {
  alone(network, job).valves.count(id => work.valves.has(id))
}

// ## Tests

test "g brings in the jobs that are inside or share a valve, and the details list them" (
  seed: u64,
) {
  app = random_app(seed)
  network = app.analysis.network.value
  plan = app.analysis.plan.value
  for row in app.rows.value {
    (work, others) = match row {
      :package(at) => (app.analysis.schedule.isolations[at], plan.unplanned)
      :job(slot) if slot.package is none =>
        (alone(network, plan.job(slot)), plan.unplanned.filter(job => job != plan.job(slot)))
      else => continue
    }

    can_grow = is_isolated(network, work)
    due = others.filter(job => {
      can_grow
        and not job.is_finished
        and (is_inside(network, job, work) or shared_valves(network, job, work) > 0)
        and is_isolated(network, alone(network, job))
    })

    var grouped = on_row(app, row)
    grouped.group()
    expect grouped.analysis.plan.unplanned == others.filter(job => not due.has(job))

    lines = details.describe(app.analysis.value, row).lines
    expect others.filter(job => lines.any(line => line.text == job.title)) == due
  }
}

// The first word of each choice that n shows, and then its benefit.
fn brief_offers(take app: App) -> List<Text> {
  Planner.new(app, (72, 16))
    .after("n")
    .offers()
    .map(offer => "{offer.cut(' ').0}{offer.cut(')').1 else ""}")
}

test "n offers the packages that a job is inside first, and then those that share most" (
  seed: u64,
) {
  app = random_app(seed)
  network = app.analysis.network.value
  for row in app.rows.value {
    :job(slot) = row else continue
    job = app.analysis.plan.value.job(slot)
    var inside = List<Text>(), sharing = List<(Int, Text)>(), rest: List<Text> = ["A"]
    for at, work in app.analysis.schedule.isolations {
      if at == slot.package { continue }
      count = shared_valves(network, job, work)
      if is_inside(network, job, work) {
        inside.push("WP{at + 1} no more closures")
      } else if count > 0 {
        sharing.push(
          (-count, "WP{at + 1} shares {count} of {alone(network, job).valves.size} valves")
        )
      } else {
        rest.push("WP{at + 1}")
      }
    }

    expect brief_offers(on_row(app, row)) == inside + sharing.sorted().map(offer => offer.1) + rest
  }
}

// The job may come from another package, which may be working on this one's valves.
test "a job is inside a package exactly when nesting it leaves the same valves to isolate it" (
  seed: u64,
) {
  app = random_app(seed)
  network = app.analysis.network.value
  for row in app.rows.value {
    :job(slot) = row else continue
    for at, before in app.analysis.schedule.isolations {
      if at == slot.package or before.sites.is_empty() { continue }
      var plan = copy app.analysis.plan.value
      plan.move_job(slot, Slot { package: at, at: 0 })
      after = draw_up(network, plan).isolations[at]
      expect is_inside(network, app.analysis.plan.value.job(slot), before)
        == (after.valves == before.valves and after.is_complete())
    }
  }
}
