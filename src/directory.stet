// What every member may know about the rest of the group.
import fields
import unicode
import server/backend { User }
import ./access
import ./state { State }

pub data Listing {
  key id: Text,
  kitchen: Text,
  chef: Text,
  conflict_count: Int,
  is_mine: Bool,
  may_open_history: Bool,
  is_unreachable: Bool,  // Only a coordinator is told that nobody may visit a kitchen.
}

pub Listing is fields.Fields

export query list(user: User, db: State) -> List<Listing> {
  group = db.kitchens_in_group()
  group.map(id => Listing {
    id,
    kitchen: db.kitchen_name(id),
    chef: db.member_name(id),
    conflict_count: db.conflicts.count_under(id),
    is_mine: id == user.id,
    may_open_history: access.may_open_history(user, id),
    is_unreachable: access.is_coordinator(user) and is_unreachable(db, id, group),
  })
}

fn is_unreachable(db: State, id: Str, group: [Text]) -> Bool {
  group.size > 1 and group.all(other => other == id or db.has_conflict(id, other))
}

pub data Leaver { key id: Text, kitchen: Text, chef: Text }

// The kitchens that have left, and whose records the user may still open, by name.
export query leavers(user: User, db: State) -> List<Leaver> {
  db.kitchens.all()
    .to_list()
    .filter(((id, kitchen)) => kitchen.has_left() and access.may_open_history(user, id))
    .map(((id, kitchen)) => Leaver { id, kitchen: kitchen.details.name, chef: db.member_name(id) })
    .sorted_by(leaver => unicode.name_key(leaver.kitchen))
}
