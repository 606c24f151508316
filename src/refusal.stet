// Why an edit or a command is refused, and what the planner is told.
import ./report { codes, package_code }

pub type Refusal =
  | blank_name
  | needs_job
  | needs_package
  | no_companions
  | cannot_move
  | too_short
  | shift_in_use
  | needs_item
  | done
  | before_now
  | shift_is_current
  | in_progress
  | ends_in_past
  | job_in_progress
  | not_started
  | nothing_to_close
  | valves_to_close
  | would_open_to_pressure(packages: List<Size>)
  | not_ready(package: Size, NotReady)

// Why a package can't be handed back.
pub table NotReady | message: Str {
  done             | "is done, so it can only be renamed."
  not_in_progress  | "isn't in progress, so it can't be handed back."
  empty            | "has no jobs, so it can't be handed back."
  not_isolated     | "is NOT ISOLATED, so it can't be handed back."
  valves_to_close  | "has valves to close first. Press C once they're closed."
  job_to_finish    | "has a job to finish first."
}

pub fn Refusal.message(self) -> Text {
  match self {
    :blank_name => "A job or a package needs a name."
    :needs_job => "Select a job first."
    :needs_package => "Select a package first."
    :no_companions => "No unplanned job shares a valve with this package, or is inside it."
    :cannot_move => "That can't move any further."
    :too_short => "A package takes at least one shift."
    :shift_in_use => "Only an empty shift can be deleted, and not the only one."
    :needs_item => "Select a job, a package or a shift first."
    :done => "That's done, so it can only be renamed."
    :before_now => "Nothing can be put before the current shift."
    :shift_is_current => "The current shift can't be deleted."
    :in_progress => "A package in progress can't be deleted or moved to another shift."
    :ends_in_past => "A package in progress can't be shortened into the past."
    :job_in_progress => "No job can leave a package in progress."
    :not_started => "The shutdown hasn't started. Press H to start it."
    :nothing_to_close => "There are no valves to close now."
    :valves_to_close => "There are valves to close first. Press C once they're closed."
    :would_open_to_pressure(packages) =>
      "That would leave {codes(packages)} in progress and NOT ISOLATED."
    :not_ready(package, reason) => "{package_code(package)} {reason.message}"
  }
}
