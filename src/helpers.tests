import ./fleet { Fleet }
import ./goods { Baskets, Cargo }
import ./hulls { Hull }
import ./lake { Square }

pub fn at(label: Str) -> Square { lake.parse_square(label) else panic("that's not a square") }

// Each trader is given by a name, a square and baskets of fish, and has 20 cowries.
pub fn fleet_of(traders: [(Str, Str, Baskets)]) -> Fleet {
  var fleet = Fleet()
  for (name, label, fish) in traders {
    fleet.launch(name, Hull {
      kind: :trader,
      square: at(label),
      cargo: Cargo { fish },
      cowries: 20,
    })
  }

  fleet
}
