// Starts the server, which embeds the built page. Its settings are HOST, PORT, HOSTS, DATA,
// STET_BEHIND_PROXY, ADMIN_EMAIL, ADMIN_PASSWORD and those in mail_settings.stet.

import cores
import settings
import system
import server/backend
import server/built_page
import server/compression
import server/config
import server/earlier_pages
import server/http
import server/private_rows
import server/saved_state
import ./access
import ./archive
import ./conflicts
import ./draw
import ./logbook
import ./people
import ./routes
import ./sealed
import ./secrecy
import ./staffing
import ./state { database }
import ./visits

// Nothing else can read the reason for a conflict.
claim never uses private_rows.read_as except [access.own_conflicts]

// Nothing else can read a sealed visit.
claim never uses sealed.Sealed.assignments except [access.assignments]
claim never uses sealed.Sealed.seed_once_finished except [access.seed_once_finished]
claim never uses sealed.Sealed.settle except [staffing.settle]

// Only the draw, and the exports that have a proof in secrecy.stet, can reach the sealed tables.
// Give a new one its proof before you list it here.
claim never uses access.assignments except [
  visits.mine,
  visits.briefing,
  visits.withdraw,
  logbook.log_inspection,
  logbook.log_no_entry,
]

claim never uses access.seed_once_finished except [archive.record]

claim never uses staffing.settle except [
  conflicts.declare, conflicts.take_back, visits.withdraw, logbook.log_inspection,
  logbook.log_no_entry, staffing.settle_after_draw,
]

claim never uses sealed.Sealed.withdraw_from except [visits.withdraw]
claim never uses sealed.Sealed.close except [logbook.log_inspection, logbook.log_no_entry]
claim never uses sealed.Sealed.add_round except [draw.open_round]
claim never uses sealed.renew_shortlists except [draw.open_round]
claim never uses sealed.Sealed.release_overdue except [draw.open_round]
claim never uses sealed.Sealed.release_left_out except [draw.open_round]
claim never uses sealed.Sealed.forget_excuses except [draw.open_round]

fn main() {
  system.private_file_modes()  // so that this machine's other users can't read what it saves
  host = settings.host("HOST") else "127.0.0.1"
  port = settings.port("PORT") else 8080
  routes.config().validate(host)  // so that a bad setting stops it before it upgrades the data
  var page = built_page.load()
  with saved_state.Store = database.open(state.store_options) {
    // After a deploy, a returning visitor then downloads only what has changed in the scripts.
    earlier_pages.remember(edit page, database.upload_folder().path)
    people.add_first_coordinator()

    // Up to four cores serve requests. They share what's provided above, and each has its own
    // copy of anything that's created inside this call (stet doc SERVICE.cores).
    cores.each(config.core_count(port), _ => {
      http.serve(
        host,
        port,
        routes.config(),
        routes.identify,
        backend.error_response,
        store: database.upkeep(),
        router => {
          routes.add(edit router)

          router.public_page("GET /*", page)
          router.health("/healthz", () => true)
        },
        order: compression.Gzipped(),
      )
    })
  }
}
