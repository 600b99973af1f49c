// The people that scenes are played with.
import server/scenarios { TestClient }
import ./kitchens
import ./people { invited }
import ./state { KitchenDetails, Name }

pub data Chef { name: Text, id: Text, client: TestClient }

// Invites someone, who registers a kitchen. Ann's is "Ann's Kitchen", at "1 Ann Street".
pub fn chef(name: Name) -> Chef {
  (client, id) = invited(name)
  details = KitchenDetails { name: "{name}'s Kitchen", address: "1 {name} Street" }
  client.send(Server.kitchens.register(details))
  Chef { name, id, client }
}
