import server/scenarios
import /src/scenes { logged_in, with_server }

test "a brand has one category, which has one spelling" with scenarios {
  with_server(() => {
    boss = logged_in("boss")
    expect boss.put("/brands/fizz", `{"category":"cola"}`).status() == 200
    expect boss.put("/brands/pop", `{"category":"Cola"}`).status() == 400
    expect boss.get("/brands").json_at("items") == `[{"id":"fizz","category":"cola"}]`
  })
}
