// A stake's states, the events that move it between them, and its ablation.
import ./reading { Event, Millimeters }

pub table State | label: Str {
  not_installed | "not-installed"
  installed     | "installed"
  extended      | "extended"
  melted_out    | "melted-out"
  lost          | "lost"
  redrilled     | "redrilled"
}

// Returns none if the event isn't allowed in that state.
pub table next_state(state: State, event: Event) -> State? {
  :not_installed       | :install(_)   => :installed
  :not_installed       | _             => none
  _                    | :redrill(_)   => :redrilled
  :melted_out or :lost | _             => none
  _                    | :measure(_)   => state
  _                    | :extend(_, _) => :extended
  _                    | :melt_out     => :melted_out
  _                    | :lose         => :lost
  _                    | _             => none
}

// The table in README.md, which goes by event.
pub proof fn transitions_are_as_documented(state: State, event: Event) {
  spec is_standing = state is :installed | :extended | :redrilled
  claim next_state(state, event) == match event {
    :install(_) if state is :not_installed => State.installed
    :measure(_) if is_standing => state
    :extend(_, _) if is_standing => State.extended
    :melt_out if is_standing => State.melted_out
    :lose if is_standing => State.lost
    :redrill(_) if is_standing or state is :melted_out | :lost => State.redrilled
    else => none
  }
}

// An exposed length, and how much was added to the stake since the one before.
data Measurement { exposed: Millimeters, added: Millimeters = 0 }

spec fn sum_of_changes(measurements: [Measurement]) -> Int {
  if measurements.size < 2 { return 0 }
  earlier = measurements[..measurements.size - 1]
  latest = measurements[measurements.size - 1]
  sum_of_changes(earlier) + (latest.exposed - latest.added - earlier[earlier.size - 1].exposed)
}

// A stake's life lasts from its installation or a redrilling until the next redrilling.
pub type Stake {
  pub readonly state: State = :not_installed,
  pub readonly life: Int = 0,  // 1 once it's installed, and 1 more at each redrilling
  pub readonly exposed: Millimeters = 0,  // as last measured
  pub readonly ablation: Int = 0,  // in this life, in mm. New snow makes it fall.
  measurements: ProofOnly<List<Measurement>> = proof_only([]),  // those of this life
}
  claim @ablation == sum_of_changes(@measurements)
  claim if @state is :not_installed {
    @life == 0 and @exposed == 0 and @ablation == 0
  } else {
    @life >= 1
  }
  claim if @state is not :not_installed {
    @measurements.size > 0 and @exposed == @measurements[@measurements.size - 1].exposed
  }

  // All that shows was either there at the start, or added as a section, or bared by melt.
  claim if @state is not :not_installed {
    @exposed == @measurements[0].exposed + @measurements.sum(each => each.added) + @ablation
  }

pub fn Stake.new() -> Stake {
  claim result.state is :not_installed

  Stake {}
}

// Returns the stake as the event leaves it, or none if the event isn't allowed.
pub fn Stake.after(self, event: Event) -> Stake? {
  claim result?.state == next_state(@state, event)

  // A stake that's melted out or lost can only be redrilled. Any other can be too, once it's
  // been installed.
  claim if @state is :melted_out | :lost { (result is not none) == (event is :redrill(_)) }
  claim if event is :redrill(_) { (result is none) == (@state is :not_installed) }

  // Nothing but the count of lives outlasts a redrilling, and no other event drops a measurement.
  claim if result is some(next) {
    match event {
      :install(exposed) | :redrill(exposed) => next.life == @life + 1
        and next.ablation == 0
        and next.measurements == [Measurement { exposed }]
      :measure(exposed) =>
        next.life == @life and next.measurements == @measurements + [Measurement { exposed }]
      :extend(added, exposed) =>
        next.life == @life and next.measurements == @measurements + [Measurement { exposed, added }]
      :melt_out | :lose => next.life == @life and next.measurements == @measurements
    }
  }

  // Adding a section to a stake isn't melt.
  claim if event is :extend(section, exposed) and exposed == @exposed + section {
    result is none or result?.ablation == @ablation
  }

  state = try next_state(@state, event)
  match event {
    :install(exposed) | :redrill(exposed) => Stake {
      state,
      life: @life + 1,
      exposed,
      measurements: proof_only([Measurement { exposed }]),
    }
    :measure(exposed) => @measured(state, Measurement { exposed })
    :extend(added, exposed) => @measured(state, Measurement { exposed, added })
    :melt_out | :lose => Stake { ..self, state }
  }
}

fn Stake.measured(self, state: State, measurement: Measurement) -> Stake {
  require @state is not :not_installed
  proved require state is not :not_installed

  Stake {
    state,
    life: @life,
    exposed: measurement.exposed,
    ablation: @ablation + (measurement.exposed - measurement.added - @exposed),
    measurements: proof_only(@measurements + [measurement]),
  }
}
