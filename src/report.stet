// Puts a finished simulation into words.
import ./meter { Order }
import ./routes { NodeId, Route, source }
import ./simulation { Event, Simulation }

const tick_width = 5

pub fn describe(simulation: Simulation, names: [Text]) -> Text {
  var text = ""
  for entry in simulation.history {
    tick = "{entry.tick}".pad_start(tick_width)
    text += "{tick}  {describe_event(entry.event, names)}\n"
    if entry.event is :accepted(meter, acceptance) {
      indent = " ".repeat(tick.size + 4)
      for route in acceptance.routes { text += "{indent}{describe_route(route, meter, names)}\n" }
    }
  }

  text + "\nSettled at tick {simulation.tick}.\n"
}

fn describe_event(event: Event, names: [Text]) -> Text {
  match event {
    :issued(order) => "{names[source]} issues {describe_order(order)}"
    :accepted(meter, acceptance) => "{names[meter]} accepts {describe_order(acceptance.order)}"
    :went_down(meter) => "{names[meter]} goes down, and forgets its routes"
    :came_back(meter) => "{names[meter]} is back"
  }
}

fn describe_order(order: Order) -> Text { "order {order.number} \"{order.tariff}\"" }

fn describe_route(route: Route, receiver: NodeId, names: [Text]) -> Text {
  var text = names[source]
  for relay in route { text += " > {names[relay]}" }
  text + " > {names[receiver]}"
}
