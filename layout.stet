// What an integrator sets up: each key's macro, and the routes that need no key.

part of intercom

pub type Delay = Duration where it >= 0s

// One step of a macro. Its code runs when the step fires, so it can use your ports to choose its
// actions then. It can't wait, which is why a release can never come in the middle of a step.
// If it panics, the step sets up nothing, and the rest of the macro goes on.
pub type Step { delay: Delay, actions: later nonblocking fn() -> List<Action> }

// A step that fires right after the one before it, or at the press if it's the first.
pub fn at_once(take actions: later nonblocking fn() -> List<Action>) -> Step { after(0s, actions) }

// A step that fires `delay` after the one before it fell due, or after the press if it's the first.
pub fn after(delay: Delay, take actions: later nonblocking fn() -> List<Action>) -> Step {
  Step { delay, actions }
}

// Sends a source's audio to a destination.
pub fn route(source: Str, destination: Str) -> Action { :route(Crosspoint { source, destination }) }

// A route that's off while any held key has an interrupt of higher priority into the same
// destination. It comes back by itself when the last of those lets go. Equals are heard together.
pub fn interrupt(source: Str, destination: Str, priority: Priority) -> Action {
  :interrupt(Crosspoint { source, destination }, priority)
}

// Turns a source down in a destination, whenever that route is up. It doesn't open the route.
pub fn duck(source: Str, destination: Str, depth: Decibels) -> Action {
  :duck(Crosspoint { source, destination }, depth)
}

// Turns a standing route off, however it's ducked. It does nothing where there's no standing route,
// and it doesn't cut a key's route or interrupt, even on the same crosspoint.
pub fn mute(source: Str, destination: Str) -> Action { :mute(Crosspoint { source, destination }) }

pub type Layout { macros: Map<PanelKey, List<Step>> = Map(), standing: Set<Crosspoint> = Set() }

pub fn Layout.new() -> Layout { Layout {} }

// Gives a key a macro, in place of any that it had.
pub fn Layout.assign(edit self, key: PanelKey, take steps: List<Step>) {
  claim identical(@macros.get(key), some(old steps))
  claim every other: PanelKey {
    other == key or identical(@macros.get(other), (old @macros).get(other))
  }

  claim @standing == old @standing

  @macros[key] = steps
}

// Adds a standing route, such as a program feed. It's up from the start, and no release takes it
// down, though a macro can duck it or mute it.
pub fn Layout.keep_up(edit self, source: Str, destination: Str) {
  claim every path: Crosspoint {
    @standing.has(path)
      == ((old @standing).has(path) or (path.source == source and path.destination == destination))
  }

  claim identical(@macros, old @macros)

  @standing.add(Crosspoint { source, destination })
}

// Returns when each step of a key's macro falls due. A key with no macro has no steps.
fn Layout.cues(self, key: PanelKey, pressed_at: MonotonicTime) -> List<Cue> {
  claim if @macros.get(key) is some(steps) {
    result.size == steps.size and every step, cue in result {
      cue.step == step
        and cue.due
          == (if step == 0 { pressed_at } else { result[step - 1].due }) + steps[step].delay
    }
  } else {
    result.is_empty()
  }

  // No step is due before the press, or before an earlier step, however long the delays are.
  claim every cue in result { cue.due >= pressed_at }
  claim every step in 1..result.size { result[step - 1].due <= result[step].due }

  steps = @macros.get(key) else return []
  cues_for(steps.map(step => step.delay), pressed_at)
}

fn cues_for(delays: [Delay], pressed_at: MonotonicTime) -> List<Cue> {
  claim result.size == delays.size
  claim every step, cue in result {
    cue.step == step
      and cue.due == (if step == 0 { pressed_at } else { result[step - 1].due }) + delays[step]
  }

  var cues = List<Cue>(), due = pressed_at
  for step, delay in delays {
    due += delay
    cues.push(Cue { step, due })
  }

  cues
}

// Runs the code of a cue's step, and returns what it asks for.
fn Layout.run_step(self, key: PanelKey, cue: Cue) -> List<Action> {
  steps = @macros.get(key) else panic("a key that has a cue has a macro")
  steps[cue.step].actions()
}
