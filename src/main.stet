// Stores planned possessions, and publishes their operating notices. Any number of copies can share
// the database. NOTES.md lists the rules that must always hold.
import cores
import settings
import system
import server/config
import server/db { Db }
import server/http
import server/session
import server/session_sql
import ./accounts
import ./changes
import ./database
import ./delivery
import ./errors
import ./mailer { Mailer }
import ./notices
import ./possessions
import ./renames
import ./scheduler

// A notice is only issued together with the possession that the rules in lifecycle.stet left.
claim never uses notices.issue except [scheduler.save]
claim never uses scheduler.save except [scheduler.issue_due, scheduler.apply]
claim never uses scheduler.issue_due except [scheduler.wake, scheduler.apply, renames.save]

// A change is only made by the functions that check it for a clash.
claim never uses scheduler.apply except [changes.submit, changes.sign_off]
claim never uses renames.save except [renames.rename_line]

// A notice is only mailed by the function that checks its status first.
claim never uses Mailer.send except [delivery.try_to_send]

fn add_routes(edit router: http.Router<Text>, outgoing: Mailer) {
  from outgoing

  accounts.add_routes(edit router)
  possessions.add_routes(edit router)
  changes.add_routes(edit router)
  renames.add_routes(edit router)
  notices.add_routes(edit router)
  router.background(scheduler.run)
  router.background(() => delivery.run(outgoing))
  router.background(() => accounts.mail_codes(outgoing))
  router.health("/healthz", () => true)
}

pub fn main() {
  system.private_file_modes()
  host = settings.host("HOST") else "127.0.0.1"
  port = settings.port("PORT") else 8080
  http_config = http.Config { max_body: 65_536, staff_role: accounts.admin_role }

  // Check the settings first, since a migration can't be undone.
  http_config.validate(host)
  _ = mailer.from_settings()

  // Transactions behave as if they ran one at a time, across all copies of the server. So what a
  // handler has checked is still true when it commits.
  var opened = db.open_from_settings(db.all_serializable())

  // A transaction that keeps conflicting is run alone, but only if it takes less than this.
  // Renaming 2,000 possessions takes a second or two, or far longer if they all clash.
  opened.max_write_pause = 10s
  opened.migrate<database.Migrations>()
  with Db = opened { accounts.add_first_admin() }

  cores.each(config.core_count(port), _ => {
    outgoing = mailer.from_settings()
    with Db = opened, session.Sessions = session_sql.in_db() {
      http.serve(
        host,
        port,
        http_config,
        accounts.identify,
        errors.render,
        router => add_routes(edit router, outgoing),
      )
    }
  })
}
