// An administrator adds the post houses, which mixers and episodes then name.
import error
import json { Json }
import server/db { Page, Tx }
import server/http { Created, Request }
import server/verbs { Verbs }
import ./access { Administrator, PostHouse }
import ./inputs { Name, Paging }

pub fn add_routes(edit router: http.Router<Text>) {
  router.change("POST /houses", add_house)
  router.read("GET /houses", list_houses)
}

data NewHouse is Json { name: Name }

fn add_house(admin: Administrator, edit tx: Tx, new: NewHouse) -> Created<PostHouse> {
  Created(
    tx.execute_one<PostHouse>("""
      insert into {admin.post_houses()} (name) values ({new.name})
      on conflict (name) do nothing returning *
      """)
      else fail error.conflict(code: "taken")
  )
}

fn list_houses(admin: Administrator, request: Request, paging: Paging) -> Page<PostHouse> {
  admin.viewer().while_signed_in(request, () => {
    db.page<PostHouse>(admin.post_houses(), "id", paging.page())
  })
}

// Fails with 400 for the field `house_id`, unless it names a post house.
pub fn check_exists(admin: Administrator, edit tx: Tx, house_id: Int) {
  house = tx.find<PostHouse>(admin.post_houses(), house_id)
  _ = error.check_field("house_id", house, "names no post house")
}
