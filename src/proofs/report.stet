// Why the summary, which is made from the meters, agrees with the timeline's marks.
part of report

// Each acceptance that's marked as forged was made by an honest meter, which still has it.
proof fn marks_are_on_honest_meters(simulation: Simulation, honest: [Meter]) {
  require simulation.are_the_honest_meters(honest)
  claim every entry in simulation.history {
    if entry.event is :accepted(id, acceptance, true) {
      any meter in honest { meter.setup.id == id and meter.accepted.has(acceptance) }
    }
  } by {
    if entry.event is :accepted(id, acceptance, true) {
      prove acceptances_by(id, simulation.history).has(acceptance)
    }
  }
}

// An honest meter's acceptance of an order that was never issued is marked as forged.
proof fn forgeries_are_marked(simulation: Simulation, honest: [Meter], order: Order) {
  require simulation.are_the_honest_meters(honest)
  claim every meter in honest {
    every acceptance in meter.accepted {
      if acceptance.order == order and not simulation.network.issued.has(order) {
        is_marked(simulation.history, meter.setup.id, order)
      }
    }
  } by {
    history = simulation.history
    prove acceptances_by(meter.setup.id, history).has(acceptance)
    found = history.find_where(
      entry => entry.event is :accepted(id, shown, _)
        and id == meter.setup.id
        and shown == acceptance
    )
    prove found is not none
    if found is some(at) {
      prove history == history[..at] + history[at..]
      prove issued_in(history) == issued_in(history[..at]) + issued_in(history[at..])
      prove is_forgery_at(history, at)
    }
  }
}
