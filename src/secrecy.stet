// Proves that a drawn kitchen sees nothing that an undrawn one wouldn't. Nothing calls this code.
//
// Each proof makes one call on two servers, whose sealed visits and seeds can be anything at all,
// so long as they agree on the caller's own assignments and on the finished rounds. The caller's
// kitchen may be drawn on one and not on the other. The rest of the saved data is the same.
import time { Date, YearMonth }
import server/backend { Now, ServerZone, Tx, User }
import server/members { Member }
import ../share/handovers { Handover }
import ../share/ties { Tie }
import ./access
import ./account
import ./archive
import ./conflicts
import ./directory
import ./findings
import ./history
import ./kitchens
import ./logbook { Inspection }
import ./odds
import ./rounds
import ./sealed { Sealed }
import ./standing
import ./state { Explanation, Remark, State }
import ./visits

// ## Queries

// The queries that show nothing of any sealed visit, even the caller's own. Add each new one.
pub type Query =
  | profile
  | rounds
  | this_month
  | conflicts
  | directory
  | leavers
  | kitchen
  | odds
  | history(kitchen_id: Text)
  | findings
  | open_findings
  | stuck_fixes(accounts: List<Member>, today: Date)
  | reports
  | report(month: YearMonth, kitchen_id: Text)

pub fn no_query_tells(
  db: State,
  other_draws: Sealed,
  user: User,
  zone: ServerZone,
  now: Now,
  query: Query,
) -> ProofOnly<Bool> fails nothing {
  claim result

  twin = with_draws(db, other_draws)
  match query {
    :profile => agree(db, twin, it => account.me(user, it))
    :rounds => agree(db, twin, it => archive.list(user, it))
    :this_month => agree(db, twin, it => rounds.this_month(user, zone, now, it))
    :conflicts => agree(db, twin, it => conflicts.mine(user, it))
    :directory => agree(db, twin, it => directory.list(user, it))
    :leavers => agree(db, twin, it => directory.leavers(user, it))
    :kitchen => agree(db, twin, it => kitchens.mine(user, it))
    :odds => agree(db, twin, it => odds.mine(user, zone, now, it))
    :history(id) => agree(db, twin, it => history.of_kitchen(user, it, id))
    :findings => agree(db, twin, it => findings.to_do(user, zone, now, it))
    :open_findings => agree(db, twin, it => findings.all_open(user, zone, now, it))
    :stuck_fixes(accounts, today) =>
      agree(db, twin, it => findings.stuck_among(user, it, accounts, today))
    :reports => agree(db, twin, it => logbook.reports(user, it))
    :report(month, id) => agree(db, twin, it => logbook.report(user, zone, now, it, month, id))
  }
}

pub fn no_assignment_tells(
  db: State,
  other_draws: Sealed,
  user: User,
  zone: ServerZone,
  now: Now,
) -> ProofOnly<Bool> fails nothing {
  claim result

  twin = with_draws(db, other_draws)
  if own_visits(db, user) != own_visits(twin, user) { return proof_only(true) }
  agree(db, twin, it => visits.mine(user, zone, now, it))
}

pub fn no_briefing_tells(
  db: State,
  other_draws: Sealed,
  user: User,
  zone: ServerZone,
  now: Now,
  month: YearMonth,
  kitchen_id: Text,
) -> ProofOnly<Bool> fails nothing {
  claim result

  twin = with_draws(db, other_draws)
  if own_visits(db, user) != own_visits(twin, user) { return proof_only(true) }
  proof no_standing_tells(db, other_draws, kitchen_id)
  agree(db, twin, it => visits.briefing(user, zone, now, it, month, kitchen_id))
}

// It's `Sealed.seed_once_finished` that claims to give nothing while a round has a sealed visit.
pub fn no_round_tells(
  db: State,
  other_draws: Sealed,
  user: User,
  month: YearMonth,
) -> ProofOnly<Bool> fails nothing {
  claim result

  twin = with_draws(db, other_draws)
  if access.seed_once_finished(db, month) != access.seed_once_finished(twin, month) {
    return proof_only(true)
  }

  agree(db, twin, it => archive.record(user, it, month))
}

fn agree<T, E>(db: State, twin: State, call: fn(State) -> T fails E) -> ProofOnly<Bool> {
  first = outcome(() => call(db))
  second = outcome(() => call(twin))
  proof_only(identical(first, second))
}

// ## Mutations

// These are all that touch sealed visits, apart from the draw. main.stet claims that no others do.

pub fn no_declaration_tells(
  edit servers: Servers,
  user: User,
  zone: ServerZone,
  kitchen_id: Text,
  tie: Tie,
  note: Remark,
) -> ProofOnly<Bool> fails nothing {
  claim result

  servers.stay_alike(
    user,
    (edit db, edit tx) => conflicts.declare(zone, edit db, edit tx, kitchen_id, tie, note),
  )
}

pub fn no_taking_back_tells(
  edit servers: Servers,
  user: User,
  zone: ServerZone,
  kitchen_id: Text,
) -> ProofOnly<Bool> fails nothing {
  claim result

  servers.stay_alike(
    user,
    (edit db, edit tx) => conflicts.take_back(zone, edit db, edit tx, kitchen_id),
  )
}

pub fn no_withdrawal_tells(
  edit servers: Servers,
  user: User,
  zone: ServerZone,
  month: YearMonth,
  kitchen_id: Text,
) -> ProofOnly<Bool> fails nothing {
  claim result

  servers.stay_alike(
    user,
    (edit db, edit tx) => visits.withdraw(user, zone, edit db, edit tx, month, kitchen_id),
  )
}

pub fn no_inspection_tells(
  edit servers: Servers,
  user: User,
  zone: ServerZone,
  month: YearMonth,
  kitchen_id: Text,
  inspection: Inspection,
) -> ProofOnly<Bool> fails nothing {
  claim result

  proof no_standing_tells(servers.db, servers.twin.sealed, kitchen_id)
  proof {
    unfold logbook.log_inspection
    unfold Servers.stay_alike
  }

  servers.stay_alike(
    user,
    (edit db, edit tx) => logbook.log_inspection(
      user,
      zone,
      edit db,
      edit tx,
      month,
      kitchen_id,
      inspection,
    ),
  )
}

pub fn no_locked_door_tells(
  edit servers: Servers,
  user: User,
  zone: ServerZone,
  month: YearMonth,
  kitchen_id: Text,
  day: Date,
  reason: Explanation,
) -> ProofOnly<Bool> fails nothing {
  claim result

  proof no_standing_tells(servers.db, servers.twin.sealed, kitchen_id)
  proof {
    unfold logbook.log_no_entry
    unfold Servers.stay_alike
  }

  servers.stay_alike(
    user,
    (edit db, edit tx) => logbook.log_no_entry(
      user,
      zone,
      edit db,
      edit tx,
      month,
      kitchen_id,
      day,
      reason,
    ),
  )
}

// A sheet and a log go by the kitchen's open findings, which are the same on both servers.
proof fn no_standing_tells(db: State, other_draws: Sealed, kitchen_id: Text) {
  claim identical(standing.of(db, kitchen_id), standing.of(with_draws(db, other_draws), kitchen_id))
}

// The two servers, each in the middle of a change.
pub type Servers { db: State, tx: Tx, twin: State, twin_tx: Tx }

// The reply is the same, and so is all that's saved outside the sealed tables, so the proofs above
// still hold afterward.
fn Servers.stay_alike<E>(
  edit self,
  user: User,
  call: fn(edit State, edit Tx) fails E,
) -> ProofOnly<Bool> {
  @twin = with_draws(@db, @twin.sealed)
  if @tx.user_id != @twin_tx.user_id or @tx.now != @twin_tx.now { return proof_only(true) }
  if own_visits(@db, user) != own_visits(@twin, user) { return proof_only(true) }
  first = outcome(() => call(edit @db, edit @tx))
  second = outcome(() => call(edit @twin, edit @twin_tx))
  proof_only(identical(first, second) and identical(State { ..@db, sealed: @twin.sealed }, @twin))
}

// ## The two servers

fn with_draws(db: State, draws: Sealed) -> State {
  var twin = copy db
  twin.sealed = copy draws
  twin
}

// All that a visitor may know of a visit. Who has held it before, for one, is still a secret.
fn own_visits(db: State, user: User) -> List<(YearMonth, Text, Date, List<Handover>)> {
  access.assignments(db, user)
    .map(it => (it.month, copy it.kitchen_id, it.due_on, copy it.handovers))
}

// A refusal can tell as much as a reply.
type Outcome<T, E> = replied(T) | refused(E)

fn outcome<T, E>(call: fn() -> T fails E) -> Outcome<T, E> {
  :replied(call() catch failure { return :refused(failure) })
}
