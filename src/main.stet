// The royalties service of a photographers' cooperative. Any number of copies can share the
// database. database.stet has the tables, and access.stet says who may do what.

import cores
import keys
import settings
import system
import server/config
import server/db { Db }
import server/http
import server/verbs
import ./access { Role }
import ./accounts
import ./advances
import ./coverage
import ./database
import ./matches
import ./picture_uses
import ./pictures
import ./pools
import ./receipts
import ./settlements
import ./statements

const longest_settlement = 2m

fn add_routes(edit router: http.Router<Text>) {
  // No write ignores its Idempotency-Key, so a repeat changes nothing.
  claim before verbs.Verbs.change(_, _, _, key) { key is not :ignored }
  claim http.Router.ignore_idempotency_keys never called

  accounts.add_routes(edit router)
  matches.add_routes(edit router)
  pictures.add_routes(edit router)
  pools.add_routes(edit router)
  advances.add_routes(edit router)
  receipts.add_routes(edit router)
  picture_uses.add_routes(edit router)
  settlements.add_routes(edit router)
  statements.add_routes(edit router)
  coverage.add_routes(edit router)
  router.health("/healthz", () => true)
}

// HOSTS lists the names that the server answers to, and DATABASE_URL names the database.
fn main() {
  system.private_file_modes()  // so that this machine's other users can't read what it saves
  host = settings.host("HOST") else "127.0.0.1"
  port = settings.port("PORT") else 8080
  admin_token = Keys.get("ADMIN_TOKEN") else fail config.invalid("ADMIN_TOKEN", "it isn't set")
  if not keys.has_min_size(admin_token, 16) {
    fail config.invalid("ADMIN_TOKEN", "it's under 16 bytes, so it could be guessed")
  }

  // A write spends at most half of its time waiting for a settlement.
  http_config = http.Config {
    max_body: 65_536,
    staff_role: Int(Role.treasurer),
    time_limit: longest_settlement * 2,
  }

  // Check the settings first, since a migration can't be undone.
  http_config.validate(host)

  // Transactions behave as if they ran one at a time, across all copies of the server. So what a
  // handler has checked is still true when it commits.
  var opened = db.open_from_settings(db.all_serializable())

  // A settlement conflicts with clients' reports, so they have to wait until it's done. It also
  // sends nothing to the database while it does its sums.
  opened.max_write_pause = longest_settlement
  opened.idle_transaction_timeout = 30s
  opened.migrate<database.Migrations>()

  cores.each(config.core_count(port), _ => {
    with Db = opened {
      http.serve(
        host,
        port,
        http_config,
        request => access.sign_in(request, admin_token),
        http.json_errors,
        add_routes,
      )
    }
  })
}
