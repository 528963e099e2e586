import server/scenarios { day, wait }
import /src/scenes { campaign_form, logged_in, open_agency, with_server }

with scenarios

test "a buyer is charged from the day that the crew pastes until the last day sold" {
  with_server(() => {
    agency = open_agency()
    form = campaign_form("fizz", agency.buyer_id, "2027-03-02", 1)
    path = "/campaigns/{agency.boss.post("/campaigns", form.body()).text_at("id")}"
    (ann, fred) = (logged_in("ann"), logged_in("fred"))
    expect fred.get("/crews/van/jobs").int_at("jobs.size") == 0
    expect fred.get("/crews/van/jobs?date=2027-03-16").text_at("jobs.0.task") == "cover"
    expect ann.get("/crews/van/jobs").status() == 404

    wait(day * 3)  // The crew is two days late.
    expect ann.get(path).int_at("charged_cents") == 0
      and ann.get(path).int_at("price_cents") == 1_200
    expect fred.get("/crews/van/jobs").text_at("jobs.0.date") == "2027-03-02"
    expect ann.post("{path}/postings/1/paste", "").status() == 404
    expect fred.post("{path}/postings/1/paste", "").status() == 204

    wait(day * 5)
    expect ann.get(path).int_at("charged_cents") == 500

    wait(day * 10)
    expect ann.get(path).text_at("postings.0.stage") == "awaiting_cover"
    expect fred.post("{path}/postings/1/cover", "").status() == 204
    expect ann.get(path).int_at("charged_cents") == 1_200
  })
}
