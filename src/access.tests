import calls { Edit, Seen }
import server/access_test { Customer }
import server/scenarios { TestClient, anonymous }
import server/two_worlds
import ./account { joined, signed_in }
import ./categories { add_category }
import ./cuts
import ./fabrics { FabricDetails }
import ./main { play }
import ./people { invited }
import ./sample
import ./styles { StyleDetails }
import ./what_if

// This fails if a merchandiser can change another's styles or use what's only for a director, or if
// someone who has left can use anything. It finds each export by itself.
test "each route keeps users apart" with scenarios {
  set_time_limit(5m)
  access_test.run(play, set_up_users, [
    :shared("/_calls/account/join"),
    :shared("/_calls/reset/*"),
    :shared("/_calls/categories/list /_calls/fabrics/list /_calls/what_if/*"),
    :shared("/_calls/cuts/history /_calls/cuts/one /_calls/sample/is_loaded"),
    :shared("/_calls/collection/overview /_calls/worksheet/of_category"),
    :shared_input("/_calls/styles/*", "fabric_id"),
    :shared_input("/_calls/styles/*", "partner_id"),
  ])
}

// The test above lets a `:shared` route send anything. This one plays a scene twice, changing only
// a secret, and fails if any route then sends an outsider something different.
test "only a director can tell what someone's email address is" with scenarios {
  set_time_limit(5m)
  two_worlds.run(play, worlds => {
    (director, (bo, bo_id)) = (signed_in("director"), invited("bo"))
    _ = worlds.secretly_either(
      owner: director,
      outsiders: [bo, anonymous()],
      () => director.post_call(Server.people.invite("Ann", "ann@example.com", :merchandiser)),
      () => director.post_call(Server.people.invite("Ann", "amy@example.com", :merchandiser)),
    )
    add_rows("bo", bo, bo_id, director)
    for outsider in [copy bo, anonymous()] { try_the_sample(outsider) }
  })
}

test "a visitor can't tell what's in the plan" with scenarios {
  set_time_limit(5m)
  two_worlds.run(play, worlds => {
    (director, (ann, ann_id)) = (signed_in("director"), invited("ann"))
    _ = worlds.secretly(owner: ann, outsiders: [anonymous()], () => {
      add_rows("ann", ann, ann_id, director)
      ann.post_call(Server.fabrics.list())
    })

    try_the_sample(anonymous())
  })
}

fn try_the_sample(outsider: TestClient) {
  _ = outsider.post_call(Server.sample.load())
  _ = outsider.post_call(Server.sample.remove())
}

// This is called for each of two users, on one server. If the test can't make an export work, it
// prints a line to add here, and a release waits for that.
fn set_up_users(name: Str) -> Customer {
  ((user, user_id), director) = (invited(name), signed_in("director"))
  add_rows(name, user, user_id, director)
  signed_out = joined("old-{name}")
  expect signed_out.post("/_calls/sign_out", "").status() == 204
  (leaver, leaver_id) = invited("left-{name}", :director)
  Customer {
    people: [user],
    staff: [copy director],
    staff_only: [
      "/_calls/people/*",
      "/_calls/categories/* except /_calls/categories/list",
      "/_calls/cuts/* except /_calls/cuts/history /_calls/cuts/one",
      "/_calls/sample/* except /_calls/sample/is_loaded",
      "/_calls/fabrics/* except /_calls/fabrics/list",
    ],
    refused: [(signed_out, "/_calls/account/my_name /_calls/fabrics/list")],
    leavers: [(leaver, director.new_call(Server.people.set_disabled(leaver_id, true)))],
  }
}

// Gives a merchandiser a category, in which they add two styles and edit one. The other is cut.
fn add_rows(name: Str, user: TestClient, user_id: Str, director: TestClient) {
  _ = add_category(director, "{name} hats")
  category_id = add_category(director, "{name} coats", Text(user_id))
  fabric = FabricDetails { name: "{name} tweed", mill: "{name} mill", minimum: 10 }
  fabric_id = director.send(Server.fabrics.add(fabric))
  coat = StyleDetails { name: "{name} coat", fabric_id, meters_each: 2, price: 300, quantity: 20 }
  coat_id = user.send(Server.styles.add(category_id, coat))
  belt = StyleDetails { ..coat, name: "{name} belt", partner_id: coat_id }
  belt_id = user.send(Server.styles.add(category_id, belt))
  _ = user.send(Server.styles.update(coat_id, Edit.of(coat, StyleDetails { ..coat, price: 320 })))
  _ = user.send(Server.styles.set_quantity(coat_id, Edit.of(20, 30)))
  chain = director.send(Server.what_if.preview([belt_id])).chain
  _ = director.send(Server.cuts.make(Seen.of(chain), "{name} note"))
}
