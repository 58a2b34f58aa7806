// Ends a run in each of the ways that one can end.

import intercom { KeyEvents, Layout, PanelKey, rehearse, run, run_with_lamps, wait }
import sim
import tasks

with intercom

pub type Ending = closed | broke | canceled | deadline

// Runs for 1 s with some keys held, and then ends in the given way. If the panels broke, the run
// has to fail, and only an error that says something else is passed on.
pub fn run_until(
  ending: Ending,
  make_layout: scope fn() -> Layout,
  held: [PanelKey],
  has_lamps: Bool = false,
) {
  sim.set_max_delay(0ms)
  for key in held { KeyEvents.send(:pressed(key)) }
  match ending {
    :closed => rehearse(make_layout, () => wait(1s))
    :broke => {
      rehearse(make_layout, () => {
        wait(1s)
        KeyEvents.send(:malformed)
      }) catch :panels_broke {
        return
      }

      panic("the run should have failed")
    }
    :canceled => tasks.cancel_when(() => run_either(make_layout, has_lamps), () => wait(1s))
    :deadline => tasks.limit_waits(1s, () => run_either(make_layout, has_lamps))
  }
}

fn run_either(make_layout: scope fn() -> Layout, has_lamps: Bool) {
  if has_lamps { run_with_lamps(make_layout) } else { run(make_layout) }
}
