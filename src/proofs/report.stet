// Why the summary, which is made from the meters, agrees with the timeline's marks.
part of report

// Each acceptance that's marked as forged was made by an honest meter, which still has it.
proof fn marks_are_on_honest_meters(simulation: Simulation, honest: [Meter]) {
  require simulation.are_the_honest_meters(honest)
  claim every entry in simulation.history {
    if entry.event is :accepted(id, acceptance, true) {
      any meter in honest { meter.setup.id == id and meter.accepted.has(acceptance) }
    }
  } by {
    if entry.event is :accepted(id, acceptance, true) {
      prove acceptances_by(id, simulation.history).has(acceptance)
    }
  }
}

// An honest meter's acceptance of an order that was never issued is marked as forged.
proof fn forgeries_are_marked(simulation: Simulation, honest: [Meter], order: Order) {
  require simulation.are_the_honest_meters(honest)
  claim every meter in honest {
    every acceptance in meter.accepted {
      if acceptance.order == order and not simulation.network.issued.has(order) {
        is_marked(simulation.history, meter.setup.id, order)
      }
    }
  } by {
    history = simulation.history
    prove acceptances_by(meter.setup.id, history).has(acceptance)
    found = history.find_where(
      entry => entry.event is :accepted(id, shown, _)
        and id == meter.setup.id
        and shown == acceptance
    )
    prove found is not none
    if found is some(at) {
      prove history == history[..at] + history[at..]
      prove issued_in(history) == issued_in(history[..at]) + issued_in(history[at..])
      prove is_forgery_at(history, at)
    }
  }
}

// A list of all that honest meters have accepted has the order of each marked acceptance.
proof fn marked_orders_are_known(simulation: Simulation, honest: [Meter], orders: [Order]) {
  require simulation.are_the_honest_meters(honest)
  require every meter in honest {
    every acceptance in meter.accepted { orders.has(acceptance.order) }
  }

  claim every entry in simulation.history {
    if entry.event is :accepted(_, acceptance, true) { orders.has(acceptance.order) }
  }

  marks_are_on_honest_meters(simulation, honest)
}

// If the order of each marked acceptance is judged, any mark shows in some verdict.
proof fn marks_show_as_harm(history: [Entry], orders: [Order], verdicts: [Verdict]) {
  require every entry in history {
    if entry.event is :accepted(_, acceptance, true) { orders.has(acceptance.order) }
  }

  require verdicts.size == orders.size,
    every at, order in orders {
      verdicts[at].shows_harm() == any id: NodeId { is_marked(history, id, order) }
    }

  claim every entry in history {
    if entry.event is :accepted(_, _, true) {
      any verdict in verdicts { verdict.shows_harm() }
    }
  }
}
