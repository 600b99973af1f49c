// A member's own kitchen.
import calls { Edit }
import unicode
import server/backend { ServerZone, Tx, User }
import ./access
import ./calendar
import ./state { Kitchen, State }

pub type KitchenDetails = state.KitchenDetails

export query mine(user: User, db: State) -> KitchenDetails? {
  access.own_kitchen(db, user)?.details
}

export mutation register(
  user: User,
  zone: ServerZone,
  edit db: State,
  edit tx: Tx,
  details: KitchenDetails,
) {
  if access.own_kitchen(db, user) is not none {
    fail calls.invalid("You've already registered a kitchen.")
  }

  check_name_is_free(db, user, details.name)
  db.kitchens.insert(tx.user_id, Kitchen { details, joined_on: calendar.today(zone, tx.now) })
}

export mutation update(
  user: User,
  edit db: State,
  edit tx: Tx,
  change: Edit<KitchenDetails>,
) -> KitchenDetails {
  var kitchen = db.kitchens.get(tx.user_id) else fail calls.invalid("Register your kitchen first.")
  kitchen.details = change.over(kitchen.details)
  check_name_is_free(db, user, kitchen.details.name)
  db.kitchens.put(tx.user_id, kitchen)
  kitchen.details
}

// If two members registered the same kitchen, one could be sent to audit it.
fn check_name_is_free(db: State, user: User, name: Str) {
  wanted = unicode.name_key(name)
  for row in db.kitchens.all() {
    if row.key() != user.id and unicode.name_key(row.value().details.name) == wanted {
      fail calls.invalid("Another member has registered that kitchen.", field: "name")
    }
  }
}
