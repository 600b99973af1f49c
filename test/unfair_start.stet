// Saves visits as a release with no rules might, and starts the built server on them. It's a script
// because the store only tests another build's rows, and a scene has just one build.
//
// Don't `stet accept` this file, though check suggests it and a release doesn't need it. That would
// mark these tables with a layout that the server doesn't know, so it would refuse them all.
import exec
import time { YearMonth }
import server/private_rows { Private }
import server/rules
import server/saved_state
import server/store
import ../src/pairing { Visit }
import ../src/state { Entry, Reason, Round }

// These have the names of the server's tables.
type Unruly {
  conflicts: store.Table<(Text, Text), Private<Reason>> = store.Table(),
  rounds: store.Table<YearMonth, Round> = store.Table(),
  sealed: Unsealed = Unsealed {},
}

type Unsealed { visits: store.Table<(YearMonth, Text), Visit> = store.Table() }

Unruly is store.Tables
Unsealed is store.Tables

Unruly is saved_state.Stored {
  fn rules(_before: Unruly, _after: Unruly, edit _tx: saved_state.Tx) {}
}

const march = YearMonth { year: 2027, month: 3 }

// In each of these, Ann holds the visit to Bo.
table Case           | should_start: Bool | folder: Literal {
  bo_has_declared    | true               | "opposed"
  ann_has_declared   | false              | "conflicted"
  bo_is_to_visit_ann | false              | "swapped"
  visit_is_misfiled  | false              | "misfiled"
}

fn Unruly.fill(edit self, case: Case) {
  kitchen_ids: List<Text> = ["ann", "bo", "cy"]
  entries = kitchen_ids.map(kitchen_id => Entry { kitchen_id, lots: 1, conflict_count: 0 })
  @rounds.put(march, Round { drawn_on: march.first_day(), drawn_by: "admin", entries, seal: "" })
  @sealed.visits.put((march, "bo"), visit("ann", "bo"))
  reason = Reason { tie: :other, note: "" }
  match case {
    :bo_has_declared => @conflicts.put(("bo", "ann"), Private("bo", reason))
    :ann_has_declared => @conflicts.put(("ann", "bo"), Private("ann", reason))
    :bo_is_to_visit_ann => @sealed.visits.put((march, "ann"), visit("bo", "ann"))
    :visit_is_misfiled => @sealed.visits.put((march, "bo"), visit("ann", "cy"))
  }
}

fn visit(visitor_id: Str, kitchen_id: Str) -> Visit {
  Visit { month: march, kitchen_id, visitor_id, due_on: march.first_day(), tiebreak: "" }
}

fn save(case: Case) {
  earlier = saved_state.Database<Unruly>.new()
  with saved_state.Store = earlier.open_in("{case.folder}") {
    earlier.change(rules.no_caller(), (db, _) => db.fill(case))
    earlier.close()
  }
}

type Ready {}

// Returns false if the server refuses the visits as unfair, and panics if it ends in any other way.
fn starts_on(case: Case) -> Bool {
  program = Env.get("PROGRAM") else panic("stet test --scripts sets PROGRAM")
  options = exec.Start {
    settings: [
      exec.EnvVar { name: "DATA", value: "{case.folder}" },
      exec.EnvVar { name: "DATA_THERE", value: "1" },
    ],
  }

  ended = exec.run_streaming("{program}", options, timeout: 40s, output => {
    if output.starts_with("ready") { fail Ready {} }
  }) catch Ready(_) {
    return true
  }

  if ended.status is :exited(2) and ended.error.contains("the saved visits are fair") {
    return false
  }

  Log.line("{ended.error.utf8_lossy()}")
  panic("the server ended for another reason")
}

fn main() -> u8 {
  for case in Case.all {
    save(case)
    if starts_on(case) != case.should_start {
      Log.line("the server was wrong to start, or to refuse to, when {case.name}")
      return 1
    }
  }

  0
}
