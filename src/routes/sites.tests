import server/scenarios { anonymous, kill, start }
import /src/march
import /src/scenes { logged_in, site_form, with_server }

with scenarios

test "a site is saved, can be changed, and survives a crash" {
  with_server(() => {
    boss = logged_in("boss")
    expect boss.put("/sites/n1", site_form("north", 0, 900, 100)).status() == 200
    expect boss.put("/sites/n1", site_form("north", 0, 950, 100)).status() == 200

    kill()
    start([])
    listed = boss.get("/sites")
    expect listed.int_at("items.size") == 1 and listed.int_at("items.0.daily_audience") == 950
    expect anonymous().get("/sites").status() == 401
  })
}

test "a site with a bad figure or a misspelled district is refused" {
  with_server(() => {
    boss = logged_in("boss")
    expect boss.put("/sites/n1", site_form("North", 0, 900, 100)).text_at("field") == "district"
    expect boss.put("/sites/n1", site_form("north", -1, 900, 100)).status() == 400
    expect boss.put("/sites/n1", site_form("north", 0, 0, 100)).status() == 400
    expect boss.put("/sites/n1", site_form("north", 0, 900, -1)).status() == 400
    expect boss.get("/sites").int_at("items.size") == 0
  })
}

test "a sightline joins two known sites, both ways" {
  with_server(() => {
    boss = logged_in("boss")
    for id in ["n1", "n2"] { _ = boss.put("/sites/{id}", site_form("north", 0, 900, 100)) }
    expect boss.put("/sites/n1/sightlines/n1", "").status() == 400
    expect boss.put("/sites/n1/sightlines/n3", "").status() == 404

    expect boss.put("/sites/n1/sightlines/n2", "").status() == 204
    expect boss.get("/sites").json_at("items.1.in_sight_of") == `["n1"]`
    expect boss.delete("/sites/n2/sightlines/n1").status() == 204
    expect boss.get("/sites").json_at("items.0.in_sight_of") == "[]"
  })
}

test "sites are listed by name, in pages of 1 to 500" {
  with_server(() => {
    agency = march.open_agency()
    for id in ["c", "a", "b"] { agency.add_site(id, 1_000, 100) }
    first = agency.boss.get("/sites?limit=2")
    expect first.int_at("items.size") == 2
    expect first.text_at("items.0.id") == "a" and first.text_at("items.1.id") == "b"

    last = agency.boss.get("/sites?limit=2&from={first.text_at("next")}")
    expect last.int_at("items.size") == 1 and last.text_at("items.0.id") == "c"
    expect last.json_at("next") == "null"

    for (limit, status) in [(500, 200), (0, 400), (501, 400)] {
      expect agency.boss.get("/sites?limit={limit}").status() == status
    }
  })
}
