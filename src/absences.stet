// Which kitchens a draw names as left out. That list is the members' check on the coordinator, who
// decides who is in the drum.
import unicode
import ./state { Kitchen, State }

// The ids of the kitchens that have left since the last draw, in the order of their names.
pub fn left_out(db: State) -> List<Text> {
  claim every id in result { db.kitchens.row(id)?.leaving is not none }
  claim every id: Text {
    if db.kitchens.row(id)?.leaving?.rounds_drawn is some(count) {
      result.has(id) == (count == db.rounds.size())
    }
  }

  gone =
    db.kitchens.all().to_list().filter(((id, kitchen)) => left_since_last_draw(db, id, kitchen))
  prove every id: Text {
    if db.kitchens.row(id)?.leaving?.rounds_drawn == db.rounds.size() {
      any (key, _) in gone { key == id }
    }
  }

  spec by_id = gone
  by_name = gone.sorted_by(((_, kitchen)) => unicode.name_key(kitchen.details.name))
  ids = by_name.map(((id, _)) => copy id)
  prove every (id, kitchen) in by_name { db.kitchens.row(id) == kitchen and kitchen.has_left() }
  prove every (id, _) in by_name { ids.has(id) }
  prove every (id, _) in by_id { ids.has(id) }
  ids
}

fn left_since_last_draw(db: State, id: Str, kitchen: Kitchen) -> Bool {
  leaving = kitchen.leaving else return false
  if leaving.rounds_drawn is some(count) { return count == db.rounds.size() }

  // It left under an earlier release, and so before any draw that saved a list.
  last = db.rounds.all().reversed().limit(1).values().first() else return true
  last.left_out is none and (last.kitchen_ids().has(id) or kitchen.joined_on >= last.drawn_on)
}
