// The orders that a meter vouches for, and how strongly. Almost every message is looked up here,
// and a Map in place of this list made an estate with 20 orders a tenth slower.
import ./meter { Order }
import ./routes { Strength }

pub data Vouch { order: Order, strength: Strength }

pub type Vouches { pub readonly list: List<Vouch> = [] }  // In the order first given.
  claim @list.all_distinct(vouch => vouch.order)

pub fn Vouches.new() -> Vouches { Vouches {} }

// The strength of the vouch for this order, or none if there's no vouch.
pub fn Vouches.get(self, order: Order) -> Strength? {
  claim if result is some(strength) { @list.has(Vouch { order, strength }) }
  claim every vouch in @list {
    if vouch.order == order { result == vouch.strength }
  }

  @list.first_where(vouch => vouch.order == order)?.strength
}

pub fn Vouches.put(edit self, order: Order, strength: Strength) {
  claim every other: Order {
    @get(other) == if other == order { some(strength) } else { (old self).get(other) }
  }

  if @list.find_where(vouch => vouch.order == order) is some(at) {
    @list[at].strength = strength
  } else {
    @list.push(Vouch { order, strength })
  }
}
