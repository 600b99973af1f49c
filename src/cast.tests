// The people that scenes are played with.
import time { YearMonth }
import server/scenarios { TestClient, wait }
import ./account { signed_in }
import ./draw
import ./kitchens
import ./people { invited }
import ./state { KitchenDetails, Name }
import ./visits

// A scene starts on the first of March.
pub const march = YearMonth { year: 2027, month: 3 }
pub const april = YearMonth { year: 2027, month: 4 }

pub data Chef { name: Text, id: Text, client: TestClient }

// Invites someone, who registers a kitchen. Ann's is "Ann's Kitchen", at "1 Ann Street".
pub fn chef(name: Name) -> Chef {
  (client, id) = invited(name)
  details = KitchenDetails { name: "{name}'s Kitchen", address: "1 {name} Street" }
  client.send(Server.kitchens.register(details))
  Chef { name, id, client }
}

pub fn chefs(count: Size) -> List<Chef> {
  names: List<Name> = ["Ann", "Bo", "Cy", "Di", "Ed", "Flo", "Gus"]
  names[..count].map(name => chef(name))
}

pub fn run_draw(month: YearMonth) { signed_in("admin").send(Server.draw.this_month(month)) }

pub data Pair { month: YearMonth, visitor: Chef, host: Chef }

// Everyone's assignments, which only a test can put together. They're in the order of their hosts.
pub fn pairs(group: [Chef]) -> List<Pair> {
  var found = List<Pair>()
  for visitor in group {
    for assignment in visitor.client.send(Server.visits.mine()) {
      host = group.first_where(it => it.id == assignment.kitchen_id) else panic("not in the group")
      found.push(Pair { month: assignment.month, visitor, host })
    }
  }

  found.sorted_by(pair => (pair.host.name[..], pair.month.month))
}

// Lets time pass, and signs everyone in again, since a session lasts only 30 days.
pub fn days_later(days: Int, group: [Chef]) -> List<Chef> {
  wait(24h * days)
  group.map(member => Chef { ..member, client: signed_in(member.name) })
}
