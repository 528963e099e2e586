// Brands, and the categories that say which of them compete.
import json { Json }
import server/http { Request, Response }
import server/verbs { Verbs }
import /src/access { Manager, Planner }
import /src/days
import /src/inventory
import /src/site { Code }
import /src/state { database }
import ./paging { Listing, Wanted }

pub fn add_routes(edit router: http.Router<Text>) {
  router.read("GET /brands", list)
  router.write("PUT /brands/:id", save)
}

data BrandForm is Json { category: Code }
data BrandView is Json { id: Text, category: Text }

fn list(_: Planner, request: Request, wanted: Wanted) -> Listing<BrandView> {
  database.read(request, state => {
    rows = state.categories.all()
    page = rows.page(wanted.from, wanted.limit, (id, category) => BrandView { id, category })
    Listing { items: page.items, next: page.next }
  })
}

fn save(manager: Manager, request: Request, id: Code, form: BrandForm) -> Response {
  database.write(request, manager.caller, (state, tx) => {
    inventory.save_brand(edit state, id, form.category, days.today(tx.now))
    http.json_of(200, BrandView { id, category: form.category })
  })
}
