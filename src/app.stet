// The state of the interface. There are no ports here.
import ./analysis { Analysis }
import ./network { Network }
import ./outline { Row }
import ./plan { Plan }

// The whole state is copied at every key, so the large parts are shared.
pub type App {
  pub readonly analysis: Frozen<Analysis>,
  pub readonly rows: Frozen<List<Row>>,
  pub selected: Size = 0,
}

pub fn App.new(take network: Network, take plan: Plan) -> App {
  rows = Frozen.of(outline.rows(plan))
  App { analysis: Frozen.of(Analysis.new(Frozen.of(network), Frozen.of(plan))), rows }
}

pub fn App.cursor(self) -> Row { @rows.value[@selected] }
