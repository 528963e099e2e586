import server/scenarios
import /src/scenes { campaign_form, open_agency, with_server }

with scenarios

test "a lost site is off sale until the loss is withdrawn" {
  with_server(() => {
    agency = open_agency()
    (boss, form) = (agency.boss, campaign_form("fizz", agency.buyer_id, "2027-03-08", 4))
    backward = `{"first_day":"2027-03-09","last_day":"2027-03-08"}`
    expect boss.post("/sites/n1/losses", backward).status() == 400
    expect boss.post("/sites/n9/losses", `{"first_day":"2027-03-20"}`).status() == 404

    id = boss.post("/sites/n1/losses", `{"first_day":"2027-03-20"}`).text_at("loss.id")
    expect boss.get("/losses").json_at("items.0.last_day") == "null"
    expect boss.post("/quotes", form).text_at("error") == "too_few_sites"
    expect boss.delete("/sites/n1/losses/{id}").status() == 204
    expect boss.post("/quotes", form).status() == 200
  })
}
