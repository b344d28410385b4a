// A local service that lends credentials to terminal sessions. NOTES.md lists its rules.
import settings
import system
import server/auth
import server/config
import server/http
import server/saved_state
import ./approvals
import ./credentials
import ./folders
import ./idleness
import ./independence
import ./loans
import ./profiles
import ./readings
import ./reports
import ./requests
import ./revokes
import ./screen
import ./secrecy
import ./secrets
import ./silence
import ./state { database }

// Nothing but a loan decrypts a secret.
claim never uses secrets.open except [loans.lend]

// Nor does anything else restart an idle time.
claim never uses idleness.renew except [loans.lend]

fn add_routes(edit router: http.Router<Text>) {
  profiles.add_routes(edit router)
  credentials.add_routes(edit router)
  folders.add_routes(edit router)
  reports.add_routes(edit router)
  approvals.add_routes(edit router)
  revokes.add_routes(edit router)
  requests.add_routes(edit router)
  loans.add_routes(edit router)
  screen.add_routes(edit router)
  readings.add_cleanup_job(edit router)
  router.health("/healthz", () => true)
}

const host = "127.0.0.1"

// The helper may send thousands of reports a second, each with its own key, and none may be refused
// for that. So it's only their short life that limits the keys. A tool can't store any.
const store_options = saved_state.Options {
  idempotency_key_ttl: 10m,
  max_idempotency_keys_per_caller: system.no_limit,
}

fn main() {
  system.private_file_modes()  // so that this machine's other users can't read what it saves
  port = settings.port("PORT") else 8080
  tokens = config.tokens_from_env("TOKENS")
  secrets.check_key()
  http_config = http.Config { max_body: 65_536 }

  // Check the settings first, since opening the data may upgrade it, and that can't be undone.
  http_config.validate(host)
  with saved_state.Store = database.open(store_options),
      screen.Locks = screen.LockCounts(),
      silence.Calls = silence.CallWatch() {
    http.serve(
      host,
      port,
      http_config,
      request => auth.by_token(request.bearer(), tokens),
      http.coded_errors,
      add_routes,
      store: database.upkeep(),
    )
  }
}
