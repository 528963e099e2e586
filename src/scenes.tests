// Helpers for the tests that run the real server on a simulated network, disk and clock. Each of
// those starts on Monday 2027-03-01.
import json
import server/scenarios { TestClient, anonymous, as_user }
import ./main

pub fn with_server(scene: fn()) {
  scenarios.run(main.main, settings: ["ADMIN_NAME=boss", "ADMIN_PASSWORD=boss password"], scene)
}

pub fn logged_in(name: Str) -> TestClient {
  as_user(name)
    .with_login(anonymous().post("/login", "name={name}&password={name}+password", :form))
}

pub fn site_form(district: Str, position: Int, audience: Int, rate: Int) -> Text {
  json.object()
    .put("district", district)
    .put("road", "high-street")
    .put("position_m", position)
    .put("daily_audience", audience)
    .put("daily_rate_cents", rate)
    .finish()
}

// Returns the new account's id.
pub fn add_person(boss: TestClient, name: Str, role: Str) -> Text {
  form = json.object().put("name", name).put("password", "{name} password").put("role", role)
  boss.post("/people", form.finish()).text_at("id")
}

pub fn crew_form(foreman: Str, jobs_per_day: Int) -> Text {
  districts: List<Text> = ["north", "south"]
  json.object()
    .put("foreman", foreman)
    .put("districts", districts)
    .put("jobs_per_day", jobs_per_day)
    .finish()
}
