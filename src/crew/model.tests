// A slow model of what a plan does to the plant, which shares no search with the program.
import ../network { Id, Network, PumpPair }
import ../plan { Package, Plan }
import ../plants { ids_of, is_pressurized, is_running }

pub data Model { plant: read Network, plan: read Plan }

pub fn Model.sites_of(self, package: Package) -> List<Id> {
  package.jobs.flat_map(job => ids_of(@plant, job.tag))
}

pub fn Model.is_done(self, package: Package) -> Bool {
  package.handed_back_in is not none or package.last_shift < (@plan.now?.shift else 0)
}

pub fn Model.in_progress(self) -> List<Package> {
  now = @plan.now else return []
  @plan.packages.filter(package => package.first_shift <= now.shift and not @is_done(package))
}

// The work that's going on in a shift, or is to come in it.
pub fn Model.sites_in(self, shift: Int) -> List<Id> {
  @plan.packages
    .filter(package => package.first_shift <= shift <= package.last_shift and not @is_done(package))
    .flat_map(package => @sites_of(package))
}

// This takes in work that's done.
fn Model.sites_between(self, first_shift: Int, last_shift: Int) -> List<Id> {
  @plan.packages
    .filter(package => package.first_shift <= last_shift and package.last_shift >= first_shift)
    .flat_map(package => @sites_of(package))
}

// Whether pressure reaches the package even with every valve closed that nobody is working on.
pub fn Model.is_open_to_pressure(self, package: Package) -> Bool {
  worked_on = @sites_between(package.first_shift, package.last_shift)
  valves = @plant.ids_where(kind => kind == :valve).filter(id => not worked_on.has(id))
  @sites_of(package).any(site => is_pressurized(@plant, site, valves))
}

pub fn is_unfinished(package: Package) -> Bool { package.jobs.any(job => not job.is_finished) }

// A valve that's being worked on doesn't hold, even if it was closed.
pub fn Model.is_safe(self, in_progress: [Package], closed: [Id]) -> Bool {
  sites = in_progress.flat_map(package => @sites_of(package))
  holding = closed.filter(id => not sites.has(id))
  not sites.any(site => is_pressurized(@plant, site, holding))
}

// The names of the pairs that have no pump to run.
pub fn Model.stopped_pairs(self, blocked: [Id]) -> List<Text> {
  @plant.pump_pairs
    .filter(pair => @pumps_running(pair, blocked) == 0)
    .map(pair => @name_of(pair))
    .sorted()
}

pub fn Model.pumps_running(self, pair: PumpPair, blocked: [Id]) -> Int {
  [pair.duty, pair.standby].count(pump => is_running(@plant, pump, blocked))
}

pub fn Model.name_of(self, pair: PumpPair) -> Text {
  "{@plant.items[pair.duty].tag} and its standby {@plant.items[pair.standby].tag}"
}
