import server/scenarios
import /src/scenes { add_person, crew_form, logged_in, with_server }

with scenarios

test "a crew needs a foreman who can log in, and works Monday to Friday unless it says otherwise" {
  with_server(() => {
    boss = logged_in("boss")
    fred = add_person(boss, "fred", "partner")
    expect boss.put("/crews/van", crew_form("nobody", 2)).text_at("field") == "foreman"
    expect boss.put("/crews/van", crew_form(fred, 2)).status() == 200
    expect boss.get("/crews").json_at("items.0.weekdays") == `["mon","tue","wed","thu","fri"]`

    _ = boss.delete("/people/{fred}")
    expect boss.put("/crews/truck", crew_form(fred, 2)).status() == 400
  })
}
