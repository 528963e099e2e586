import server/scenarios { anonymous }
import /src/scenes { add_person, logged_in, site_form, with_server }

with scenarios

test "planners read the inventory, and only managers change it or add people" {
  with_server(() => {
    boss = logged_in("boss")
    _ = add_person(boss, "pat", "planner")
    _ = add_person(boss, "ann", "partner")
    (pat, ann) = (logged_in("pat"), logged_in("ann"))

    expect pat.get("/sites").status() == 200 and ann.get("/sites").status() == 403
    expect pat.put("/sites/n1", site_form("north", 0, 900, 100)).status() == 403
    expect pat.get("/people").text_at("items.2.role") == "partner"
    form = `{"name":"eve","password":"eve password","role":"manager"}`
    expect pat.post("/people", form).status() == 403
  })
}

test "someone who is shut out loses their session and can't log in" {
  with_server(() => {
    boss = logged_in("boss")
    id = add_person(boss, "pat", "planner")
    pat = logged_in("pat")
    expect boss.delete("/people/{id}").status() == 204
    expect pat.get("/sites").status() == 401
    expect anonymous().post("/login", "name=pat&password=pat+password", :form).status() == 403

    expect boss.delete("/people/nobody").status() == 404
    expect boss.delete("/people/{boss.get("/people").text_at("items.0.id")}").status() == 409
  })
}

test "people can replace the password that the manager gave them" {
  with_server(() => {
    _ = add_person(logged_in("boss"), "ann", "partner")
    form = `{"password":"ann password","new_password":"only ann knows"}`
    expect logged_in("ann").post("/password", form).status() == 200
    expect anonymous().post("/login", "name=ann&password=ann+password", :form).status() == 401
    expect anonymous().post("/login", "name=ann&password=only+ann+knows", :form).status() == 200
  })
}

test "a planner can't touch sightlines, brands or crews, or shut anyone out" {
  with_server(() => {
    agency = scenes.open_agency()
    _ = add_person(agency.boss, "pat", "planner")
    for (client, is_allowed) in [(logged_in("pat"), false), (agency.boss, true)] {
      for reply in [
        client.put("/sites/n1/sightlines/n2", ""),
        client.delete("/sites/n1/sightlines/n2"),
        client.put("/brands/fizz", `{"category":"car"}`),
        client.put("/crews/van", scenes.crew_form(agency.foreman_id, 5)),
        client.delete("/people/{agency.buyer_id}"),
      ] {
        expect if is_allowed { reply.status() is 200 | 204 } else { reply.status() == 403 }
      }
    }
  })
}
