// The server's routes.
import server/backend
import server/http
import ../share/sheet_format { max_sheet_bytes }
import ./account
import ./account_mail
import ./alerts
import ./corrections
import ./defects
import ./impact
import ./imports
import ./lineage
import ./notes
import ./people
import ./recording
import ./rerun_sheet
import ./reruns
import ./reset
import ./results
import ./retiring
import ./search
import ./state { database }
import ./steps

pub fn config() -> http.Config {
  http.Config {
    logged_params: ["id"],  // The log shows each mutation's id, so it mustn't be a secret.

    // Each read works on the whole register, which may be as large as capacity.stet allows.
    memory: 2 << 30,
    cpu: 30s,
  }
}

// A file's add_routes serves its queries and mutations.
pub fn add(edit router: backend.Router) {
  account.add_routes(edit router)
  corrections.add_routes(edit router)
  defects.add_routes(edit router)
  impact.add_routes(edit router)

  // In JSON, one byte of a sheet may take six.
  router.with(
    http.Options { max_body: 7 * max_sheet_bytes },
    group => imports.add_routes(edit group),
  )
  lineage.add_routes(edit router)
  notes.add_routes(edit router)
  people.add_routes(edit router)
  recording.add_routes(edit router)
  rerun_sheet.add_routes(edit router)
  reruns.add_routes(edit router)
  reset.add_routes(edit router)
  results.add_routes(edit router)
  retiring.add_routes(edit router)
  search.add_routes(edit router)
  steps.add_routes(edit router)
  backend.add_sign_out(edit router, database)
  router.background(() => account_mail.send_codes(database))
  router.background(() => account_mail.send_links(database))
  router.background(() => alerts.send_queued())
}

// Says who sent each request.
pub fn identify(request: backend.Credentials) -> backend.Identity {
  backend.identify(request, database.members())
}
