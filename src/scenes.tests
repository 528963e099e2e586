// Helpers for the tests that run the real server on a simulated network, disk and clock. Each of
// those starts on Monday 2027-03-01.
import json { Json }
import server/scenarios { TestClient, anonymous, as_user }
import ./days { Weekday }
import ./main

pub fn with_server(scene: fn()) { with_settings([], scene) }

pub fn with_settings(extra: [Text], scene: fn()) {
  admin: List<Text> = ["ADMIN_NAME=boss", "ADMIN_PASSWORD=boss password"]
  scenarios.run(main.main, settings: admin + extra, scene)
}

pub fn logged_in(name: Str) -> TestClient {
  as_user(name)
    .with_login(anonymous().post("/login", "name={name}&password={name}+password", :form))
}

pub fn site_form(
  district: Str,
  position: Int,
  audience: Int,
  rate: Int,
  road: Str = "high-street",
) -> Text {
  json.object()
    .put("district", district)
    .put("road", road)
    .put("position_m", position)
    .put("daily_audience", audience)
    .put("daily_rate_cents", rate)
    .finish()
}

// Returns the new account's id.
pub fn add_person(boss: TestClient, name: Str, role: Str) -> Text {
  form = json.object().put("name", name).put("password", "{name} password").put("role", role)
  boss.post("/people", form.finish()).text_at("id")
}

// In this and in BookingForm, a field that's none isn't sent, and so gets the server's default.
pub data CrewForm {
  foreman: Text,
  jobs_per_day: Int,
  districts: List<Text> = ["north", "south"],
  weekdays: List<Weekday>? = none,
  days_off: List<Text>? = none,
}

CrewForm is Json

pub fn CrewForm.body(self) -> Text { json.encode(self) }

pub fn crew_form(foreman: Str, jobs_per_day: Int) -> Text {
  CrewForm { foreman, jobs_per_day }.body()
}

pub data Agency { boss: TestClient, buyer_id: Text, foreman_id: Text }

// Sets up two rival brands, the buyer Ann, and Fred's crew, which does two jobs each weekday. The
// sites n1 to n4 cost 100 cents a day. n1 has 1,000 people a day, and each of the others 10 fewer.
pub fn open_agency() -> Agency {
  boss = logged_in("boss")
  (buyer_id, foreman_id) = (add_person(boss, "ann", "partner"), add_person(boss, "fred", "partner"))
  for i in 0..4 {
    _ = boss.put("/sites/n{i + 1}", site_form("north", 500 * i, 1_000 - 10 * i, 100))
  }

  for brand in ["fizz", "pop"] { _ = boss.put("/brands/{brand}", `{"category":"cola"}`) }
  _ = boss.put("/crews/van", crew_form(foreman_id, 2))
  Agency { boss, buyer_id, foreman_id }
}

pub data Want { district: Text, boards: Int }

pub data BookingForm {
  brand: Text,
  buyer: Text,
  start: Text,
  districts: List<Want>,
  fortnights: Int = 1,
  budget_cents: Int = 1_000_000,
  spacing_m: Int? = none,
  stagger_days: Int? = none,
  grace_days: Int? = none,
}

BookingForm is Json

pub fn BookingForm.body(self) -> Text { json.encode(self) }

// Asks for a fortnight, with plenty of money.
pub fn campaign_form(
  brand: Str,
  buyer: Str,
  start: Str,
  boards: Int,
  district: Str = "north",
) -> BookingForm {
  BookingForm { brand, buyer, start, districts: [Want { district, boards }] }
}
