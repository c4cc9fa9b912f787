import calls { Edit, Seen }
import server/access_test { Customer }
import server/scenarios { Reply, TestClient, anonymous, as_user, checkpoint }
import server/two_worlds
import ../share/cost { Lot }
import ./account
import ./cuts
import ./fabrics { FabricDetails }
import ./main { play }
import ./people
import ./reset
import ./sample
import ./styles { SavedStyle, StyleDetails }
import ./surplus
import ./what_if
import ./worksheet
import ./testing/accounts { invited, joined, mailed_code, signed_in }
import ./testing/showroom { add_category }

// This fails if a merchandiser can change another's styles or use what's only for a director, or if
// someone who has left can use anything. It finds each export by itself.
test "each route keeps users apart" with scenarios {
  set_time_limit(5m)
  access_test.run(play, set_up_users, [
    :shared("/_calls/account/join"),
    :shared("/_calls/reset/*"),
    :shared("/_calls/categories/list /_calls/fabrics/list /_calls/what_if/*"),
    :shared("/_calls/cuts/history /_calls/cuts/one /_calls/sample/is_loaded"),
    :shared("/_calls/collection/overview /_calls/worksheet/of_category /_calls/orders/by_mill"),
    :shared_input("/_calls/styles/*", "fabric_id"),
    :shared_input("/_calls/styles/*", "partner_id"),
  ])
}

// The test above lets a `:shared` route send anything. This one plays a scene twice, changing only
// a secret, and fails if any route then sends an outsider something different.
test "only a director can tell what someone's email address is" with scenarios {
  set_time_limit(5m)
  two_worlds.run(play, worlds => {
    (director, (bo, bo_id)) = (signed_in("director"), invited("bo"))
    _ = worlds.secretly_either(
      owner: director,
      outsiders: [bo, anonymous()],
      () => director.post_call(Server.people.invite("Ann", "ann@example.com", :merchandiser)),
      () => director.post_call(Server.people.invite("Ann", "amy@example.com", :merchandiser)),
    )
    add_rows("bo", bo, bo_id, director)
    for outsider in [copy bo, anonymous()] { try_the_sample(outsider) }
  })
}

// Here Ann looks after a category and signs a cut, so she appears wherever a person can. The scene
// has her password, which outsiders would try too, so signing in is left to the test above.
test "someone's work in the plan doesn't give away their email address" with scenarios {
  set_time_limit(5m)
  two_worlds.run(
    play,
    worlds => {
      (director, (bo, _)) = (signed_in("director"), invited("bo"))
      login = worlds.secretly_either(
        owner: director,
        outsiders: [bo, anonymous()],
        () => admit_ann(director, "ann"),
        () => admit_ann(director, "amy"),
      )

      ann = as_user("ann").with_login(login)
      ann_id = director.send(Server.people.list()).first_where(it => it.name == "Ann")?.id
      add_rows("her", ann, ann_id else panic("Ann was invited"), ann)
      category_id = ann.send(Server.worksheet.mine()) else panic("Ann has a category")
      coat = copy ann.send(Server.worksheet.of_category(category_id)).lines[0]
      removing = Server.styles.remove(Seen.of(SavedStyle { id: coat.id, details: coat.details }))
      for outsider in [copy bo, anonymous()] {
        try_the_sample(outsider)
        _ = outsider.post_call(removing)
      }
    },
    except: ["POST /_calls/account/sign_in"],
  )
}

// Makes Ann a director, whose address begins with `mailbox`. Returns the reply to her signing in.
fn admit_ann(director: TestClient, mailbox: Str) -> Reply {
  since = checkpoint()
  director.send(Server.people.invite("Ann", "{mailbox}@example.com", :director))
  anonymous().send(Server.reset.set_password(mailed_code(mailbox, since), "a-password"))
  anonymous().post_call(Server.account.sign_in("{mailbox}@example.com", "a-password"))
}

test "nobody joins without an invitation" with scenarios {
  play(() => {
    code: Text? = each(none, some(""), some("123456"))
    expect anonymous()
        .send(Server.account.join("Eve", "eve@example.com", "a-password", code)) fails e
      and e.message == "You need an invitation to join."
    expect anonymous().send(Server.account.sign_in("eve@example.com", "a-password")) fails _
    expect signed_in("director").send(Server.people.list()).size == 1
  })
}

test "a visitor can't tell what's in the plan" with scenarios {
  set_time_limit(5m)
  two_worlds.run(play, worlds => {
    (director, (ann, ann_id)) = (signed_in("director"), invited("ann"))
    _ = worlds.secretly(owner: ann, outsiders: [anonymous()], () => {
      add_rows("ann", ann, ann_id, director)
      ann.post_call(Server.account.rename(Edit.of("ann", "Anna")))
    })

    try_the_sample(anonymous())
  })
}

fn try_the_sample(outsider: TestClient) {
  _ = outsider.post_call(Server.sample.load())
  _ = outsider.post_call(Server.sample.remove([]))
}

// This is called for each of two users, on one server. If the test can't make an export work, it
// prints a line to add here, and a release waits for that.
fn set_up_users(name: Str) -> Customer {
  ((user, user_id), director) = (invited(name), signed_in("director"))
  add_rows(name, user, user_id, director)
  signed_out = joined("old-{name}")
  expect signed_out.post("/_calls/sign_out", "").status() == 204
  (leaver, leaver_id) = invited("left-{name}", :director)
  Customer {
    people: [user],
    staff: [copy director],
    staff_only: [
      "/_calls/people/* /_calls/surplus/*",
      "/_calls/categories/* except /_calls/categories/list",
      "/_calls/cuts/* except /_calls/cuts/history /_calls/cuts/one",
      "/_calls/sample/* except /_calls/sample/is_loaded",
      "/_calls/fabrics/* except /_calls/fabrics/list",
    ],
    refused: [(signed_out, "/_calls/account/my_name /_calls/fabrics/list")],
    leavers: [(leaver, director.new_call(Server.people.set_disabled(leaver_id, true)))],
  }
}

// Gives a merchandiser a category, in which they add two styles and edit one. The other is cut.
// Their fabric is then short, and the director approves what it lacks.
fn add_rows(name: Str, user: TestClient, user_id: Str, director: TestClient) {
  _ = add_category(director, "{name} hats")
  category_id = add_category(director, "{name} coats", Text(user_id))
  fabric = FabricDetails { name: "{name} tweed", mill: "{name} mill", minimum: 10, price: 5 }
  fabric_id = director.send(Server.fabrics.add(fabric))
  coat = StyleDetails { name: "{name} coat", fabric_id, meters_each: 2, price: 300, quantity: 20 }
  coat_id = user.send(Server.styles.add(category_id, coat))
  belt = StyleDetails { ..coat, name: "{name} belt", partner_id: coat_id }
  belt_id = user.send(Server.styles.add(category_id, belt))
  _ = user.send(Server.styles.update(coat_id, Edit.of(coat, StyleDetails { ..coat, price: 320 })))
  _ = user.send(Server.styles.set_quantity(coat_id, Edit.of(20, 30)))
  chain = director.send(Server.what_if.preview([belt_id])).chain
  _ = director.send(Server.cuts.make(Seen.of(chain), "{name} note"))
  _ = user.send(Server.styles.set_quantity(coat_id, Edit.of(30, 4)))
  _ = director.send(Server.surplus.approve(fabric_id, Seen.of(Lot { length: 2, price: 5 })))
}
