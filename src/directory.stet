// What every member may know about the rest of the group.
import server/backend { User }
import ./state { State }

pub data Listing { key id: Text, kitchen: Text, chef: Text, conflict_count: Int, is_mine: Bool }

export query list(user: User, db: State) -> List<Listing> {
  db.kitchens_in_group().map(id => Listing {
    id,
    kitchen: db.kitchen_name(id),
    chef: db.member_name(id),
    conflict_count: db.conflicts.count_under(id),
    is_mine: id == user.id,
  })
}
