// The ways that a simulated meter can lie. The rules of honest meters depend on none of this.
import ./meter { Message, Order }
import ./routes { NodeId, Route }

pub type Lie = silent | alters(tariff: Text) | invents(Order)

pub data Liar { id: NodeId, lie: Lie }

// What the liar sends in place of what an honest meter would relay.
pub fn Liar.tamper(self, take honest: List<Message>) -> List<Message> {
  claim every message in result {
    any original in honest { original.from == message.from }
  }

  match @lie {
    :silent => []
    :alters(tariff) =>
      honest.map(message => Message { ..message, order: Order { ..message.order, tariff } })
    :invents(_) => honest
  }
}

// What the liar sends without having heard anything.
pub fn Liar.inventions(self, neighbors: [NodeId], node_count: Size) -> List<Message> {
  claim every message in result { message.from == @id }

  :invents(order) = @lie else return []
  @false_routes(node_count)
    .flat_map(route => neighbors.map(to => Message { from: @id, to, order, route }))
}

// The liar poses as the source and as each other meter, claims to have heard the order from each
// of them, and pads a route with a loop.
fn Liar.false_routes(self, node_count: Size) -> List<Route> {
  var claimed: List<List<NodeId>> = [[], [@id], [@id, @id]]
  for other in 1..node_count {
    if other != @id { claimed.append([[other], [other, @id]]) }
  }

  claimed.map(relays => Route(relays))
}
