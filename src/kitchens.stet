// A member's own kitchen.
import calls { Edit }
import unicode
import server/backend { ServerZone, Tx, User }
import ./access
import ./calendar
import ./state { Kitchen, State }

pub type KitchenDetails = state.KitchenDetails

export query mine(user: User, db: State) -> KitchenDetails? {
  access.own_kitchen(db, user)?.details
}

export mutation register(
  user: User,
  zone: ServerZone,
  edit db: State,
  edit tx: Tx,
  details: KitchenDetails,
) {
  if access.own_kitchen(db, user) is not none {
    fail calls.invalid("You've already registered a kitchen.")
  }

  check_name(db, user, details.name)
  db.kitchens.insert(tx.user_id, Kitchen { details, joined_on: calendar.today(zone, tx.now) })
}

export mutation update(
  user: User,
  edit db: State,
  edit tx: Tx,
  change: Edit<KitchenDetails>,
) -> KitchenDetails {
  var kitchen = db.kitchens.get(tx.user_id) else fail calls.invalid("Register your kitchen first.")
  details = change.over(kitchen.details)
  if details.name != kitchen.details.name { check_name(db, user, details.name) }
  kitchen.details = details
  db.kitchens.put(tx.user_id, kitchen)
  kitchen.details
}

// If two members registered the same kitchen, one could be sent to audit it.
fn check_name(db: State, user: User, name: Str) {
  wanted = as_read(name)
  if wanted.is_empty() {
    fail calls.invalid("Enter a name that can be seen.", field: "name")
  }

  for row in db.kitchens.all() {
    if row.key() != user.id and as_read(row.value().details.name) == wanted {
      fail calls.invalid("Another member has registered that kitchen.", field: "name")
    }
  }
}

// Evens out case, compatibility forms, the kind and amount of space between words, and three curled
// apostrophes, and drops the characters that Unicode calls ignorable. Other names that look alike
// still differ, such as those with ´ for an apostrophe, a dropped space or U+2800.
fn as_read(name: Str) -> Text {
  var visible = ""
  for character in unicode.nfkc(name).chars {
    if unicode.is_default_ignorable(character) { continue }
    visible.push_char(if character is '‘' | '’' | 'ʼ' { '\'' } else { character })
  }

  unicode.name_key(unicode.words(visible).join(" "))
}
