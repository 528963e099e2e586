// Helpers for the tests that run the real server on a simulated network, disk and clock. Each of
// those starts on Monday 2027-03-01.
import json
import server/scenarios { TestClient, anonymous, as_user }
import ./main

pub fn with_server(scene: fn()) { with_settings([], scene) }

pub fn with_settings(extra: [Text], scene: fn()) {
  admin: List<Text> = ["ADMIN_NAME=boss", "ADMIN_PASSWORD=boss password"]
  scenarios.run(main.main, settings: admin + extra, scene)
}

pub fn logged_in(name: Str) -> TestClient {
  as_user(name)
    .with_login(anonymous().post("/login", "name={name}&password={name}+password", :form))
}

pub fn site_form(district: Str, position: Int, audience: Int, rate: Int) -> Text {
  json.object()
    .put("district", district)
    .put("road", "high-street")
    .put("position_m", position)
    .put("daily_audience", audience)
    .put("daily_rate_cents", rate)
    .finish()
}

// Returns the new account's id.
pub fn add_person(boss: TestClient, name: Str, role: Str) -> Text {
  form = json.object().put("name", name).put("password", "{name} password").put("role", role)
  boss.post("/people", form.finish()).text_at("id")
}

pub fn crew_form(foreman: Str, jobs_per_day: Int) -> Text {
  districts: List<Text> = ["north", "south"]
  json.object()
    .put("foreman", foreman)
    .put("districts", districts)
    .put("jobs_per_day", jobs_per_day)
    .finish()
}

pub data Agency { boss: TestClient, buyer_id: Text, foreman_id: Text }

// Sets up two rival brands, the buyer Ann, and Fred's crew, which does two jobs each weekday. The
// sites n1 to n4 cost 100 cents a day. n1 has 1,000 people a day, and each of the others 10 fewer.
pub fn open_agency() -> Agency {
  boss = logged_in("boss")
  (buyer_id, foreman_id) = (add_person(boss, "ann", "partner"), add_person(boss, "fred", "partner"))
  for i in 0..4 {
    _ = boss.put("/sites/n{i + 1}", site_form("north", 500 * i, 1_000 - 10 * i, 100))
  }

  for brand in ["fizz", "pop"] { _ = boss.put("/brands/{brand}", `{"category":"cola"}`) }
  _ = boss.put("/crews/van", crew_form(foreman_id, 2))
  Agency { boss, buyer_id, foreman_id }
}

// Asks for a fortnight in the north, with plenty of money.
pub fn campaign_form(brand: Str, buyer: Str, start: Str, boards: Int) -> Text {
  terms = json.object()
    .put("brand", brand)
    .put("buyer", buyer)
    .put("start", start)
    .put("fortnights", 1)
    .put("budget_cents", 1_000_000)
  terms.put("districts", [Want { district: "north", boards }]).finish()
}

data Want is json.Json { district: Text, boards: Int }
