// A personal radio: it chooses a listener's next track from what they skip and what they play.
// NOTES.md lists the rules that must always hold, and README.md says what's proved.

import cores
import settings
import system
import server/auth
import server/config
import server/http
import server/members
import server/private_rows
import server/saved_state
import server/store
import ./access
import ./accounts
import ./curation
import ./listening
import ./privacy
import ./profile
import ./radio_proofs
import ./rekeying
import ./state { database }

// A listener's rows can only be read for that listener, once they've signed in or in a change
// that's made for them. That takes this claim and the two on those functions.
claim never uses private_rows.read_as except [access.viewer_for, access.writer_for]

// The move of old tastes is all that acts for a listener who isn't asking, and it's over before the
// server takes a request.
claim never uses saved_state.Tx.act_for except [rekeying.move_old_tastes]
claim before rekeying.move_old_tastes(_) { not http.serve called }

// Other writers wait for a change, and the store refuses a huge one, so rows go a batch at a time.
claim before store.Table.remove_range(_, _, limit) { limit <= 2_000 }

fn add_routes(edit router: http.Router<Text>) {
  accounts.add_routes(edit router)
  curation.add_routes(edit router)
  listening.add_routes(edit router)
  profile.add_routes(edit router)
  router.health("/healthz", () => true)
}

fn sign_in(request: http.SignInRequest) -> auth.SignIn<Text> {
  members.identify_caller(request, database.members())
}

fn main() {
  system.private_file_modes()  // so that this machine's other users can't read what it saves
  host = settings.host("HOST") else "127.0.0.1"
  port = settings.port("PORT") else 8080

  http_config = http.Config {
    max_body: 65_536,
    calls_per_tenant: 16,  // A pick reads the whole catalog, so one listener gets only a share.
    staff_role: access.curator_role,
  }

  // Check the settings first, since opening the data may upgrade it, and that can't be undone.
  http_config.validate(host)
  opened = database.open()
  operator = opened.operator()
  with saved_state.Store = take opened {
    rekeying.move_old_tastes(operator)
    members.add_admin_from_env("ADMIN_NAME", "ADMIN_PASSWORD", database, role: access.admin_role)
    cores.each(config.core_count(port), _ => {
      http.serve(
        host,
        port,
        http_config,
        sign_in,
        http.coded_errors,
        add_routes,
        store: database.upkeep(),
      )
    })
  }
}
