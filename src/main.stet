// Billboards by the Fortnight books sets of billboards for advertising campaigns. NOTES.md lists
// what must always hold, and README.md says what checks each of those rules.

import cores
import settings
import system
import tzdata
import zone
import server/auth
import server/config
import server/http
import server/members
import server/saved_state
import ./access
import ./routes/accounts
import ./routes/brands
import ./routes/campaigns
import ./routes/crews
import ./routes/errors
import ./routes/losses
import ./routes/outages
import ./routes/sites
import ./routes/work
import ./state { database }

fn add_routes(edit router: http.Router<Text>) {
  accounts.add_routes(edit router)
  sites.add_routes(edit router)
  work.add_routes(edit router)

  // These may search every site in a campaign's districts, check all of a brand's boards, or move
  // a year of a crew's jobs.
  router.with(http.Options { cpu: 25s }, group => {
    brands.add_routes(edit group)
    campaigns.add_routes(edit group)
    crews.add_routes(edit group)
    losses.add_routes(edit group)
    outages.add_routes(edit group)
  })

  router.health("/healthz", () => true)
}

fn sign_in(request: http.SignInRequest) -> auth.SignIn<Text> {
  members.identify_caller(request, database.members())
}

// HOSTS lists the names that the server answers to, and DATA is the folder for its data.
pub fn main() {
  system.private_file_modes()  // so that this machine's other users can't read what it saves
  host = settings.host("HOST") else "127.0.0.1"
  port = settings.port("PORT") else 8080
  time_zone = settings.parsed("TIME_ZONE", tzdata.load, "a zone's name, such as Europe/London")
    else zone.Zone.new_utc()

  http_config = http.Config {
    max_body: 65_536,
    staff_role: access.planner_role,
    logged_params: ["id"],  // The log shows each write's :id, so it mustn't be a secret.
  }

  // Check the settings first, since opening the data may upgrade it, and that can't be undone.
  http_config.validate(host)
  with settings.Given = settings.give(time_zone), saved_state.Store = database.open() {
    members.add_admin_from_env("ADMIN_NAME", "ADMIN_PASSWORD", database, role: access.manager_role)
    cores.each(config.core_count(port), _ => {
      http.serve(
        host,
        port,
        http_config,
        sign_in,
        errors.respond,
        add_routes,
        store: database.upkeep(),
      )
    })
  }
}
