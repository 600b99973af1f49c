// Who may see and do what. Queries and mutations get their rows from these functions, and don't
// test the user themselves.
import server/backend { User }
import ./roles
import ./state { Kitchen, State }

pub fn is_coordinator(user: User) -> Bool { roles.with_rank(user.role) is :coordinator }

// ## Kitchens

pub fn own_kitchen(db: State, user: User) -> Kitchen? { db.kitchens.get(user.id) }
