// A survey service that untangles the histories of orangutan nests. Any number of copies can share
// the database. NOTES.md lists the rules that must always hold, and README.md says what keeps each.

import cores
import keys
import settings
import system
import server/config
import server/db { Db }
import server/http
import ./access
import ./accounts
import ./database
import ./history
import ./nests
import ./records
import ./repair
import ./reports
import ./review
import ./role { Role }
import ./sightings
import ./sites

// ## Rules for every route that saves sightings, including any that's added later

// What's saved is worked out from sightings that the transaction loaded after it locked their site.
// At read committed, any that were loaded before that could be stale.
claim before records.save(_, locked, before, _) inside db.change {
  (after access.lock_site(_, _, _) returned _ { records.of_nests called })
    and last records.of_nests(_, site_id, _) returned stored
    and site_id == locked.id
    and before == records.to_sightings(stored)
}

// It keeps their observations, and keeps the rules under that site's own limits.
claim before records.save(_, locked, before, after) inside db.change {
  history.has_same_observations(before, after) and any sites.find(_, site_id) returned site {
    site_id == locked.id
      and history.has_no_needless_dispute(after, site.tolerance())
      and if history.is_sound(before, site.tolerance()) {
        history.is_sound(after, site.tolerance())
      }
  }
}

// A sighting only becomes vouched by a repair that vouches for it.
claim before records.save(_, _, before, after) inside db.change {
  before.size == after.size and every at in 0..after.size {
    if after[at].status == :vouched and before[at].status != :vouched {
      any repair.apply(_, made, _, _) returned _ {
        made is :vouch(chosen) and chosen.sighting_id == after[at].id
      }
    }
  }
}

fn add_routes(edit router: http.Router<Text>) {
  accounts.add_routes(edit router)
  sites.add_routes(edit router)
  sightings.add_routes(edit router)
  nests.add_routes(edit router)
  review.add_routes(edit router)
  reports.add_routes(edit router)
  router.health("/healthz", () => true)
}

// HOSTS lists the names that the server answers to, and DATABASE_URL names the database.
fn main() {
  system.private_file_modes()
  host = settings.host("HOST") else "127.0.0.1"
  port = settings.port("PORT") else 8080
  admin_token = Keys.get("ADMIN_TOKEN") else fail config.invalid("ADMIN_TOKEN", "it isn't set")
  if not keys.has_min_size(admin_token, 16) {
    fail config.invalid("ADMIN_TOKEN", "it's under 16 bytes, so it could be guessed")
  }

  http_config = http.Config { max_body: 65_536, staff_role: Int(Role.admin) }

  // Check the settings first, since a migration can't be undone.
  http_config.validate(host)

  // A team uploads many sightings to one site at once. They queue for its lock (access.LockedSite),
  // where serializable transactions would keep aborting each other.
  var opened = db.open_from_settings(db.all_read_committed())
  opened.migrate<database.Migrations>()

  cores.each(config.core_count(port), _ => {
    with Db = opened {
      http.serve(
        host,
        port,
        http_config,
        request => access.sign_in(request, admin_token),
        http.json_errors,
        add_routes,
      )
    }
  })
}
