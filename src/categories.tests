import test_tabs { css }
import server/scenarios { TestClient }
import ./account
import ./main { play }
import ./people
import ./testing/accounts { id_of, invited, signed_in }
import ./testing/showroom { add_category }

test "nobody is given two categories, and a stranger isn't given any" with scenarios {
  play(() => {
    (director, (_, ann_id)) = (signed_in("director"), invited("ann"))
    _ = add_category(director, "Coats", ann_id)
    expect add_category(director, "Skirts", ann_id) fails e
      and e.message == "ann already looks after Coats."
    expect add_category(director, "Skirts", "nobody") fails e
      and e.message == "That person no longer has an account."
    expect add_category(director, "coats") fails e
      and e.message == "There's already a category with that name."
  })
}

test "a merchandiser can't take a category for themselves" with scenarios {
  play(() => {
    (director, (ann, ann_id)) = (signed_in("director"), invited("ann"))
    id = add_category(director, "Coats")
    was = CategoryDetails { name: "Coats" }
    taking = Edit.of(was, CategoryDetails { ..was, merchandiser_id: ann_id })
    expect ann.send(Server.categories.update(id, taking)) fails e and e.kind is :forbidden
    expect add_category(ann, "Skirts", ann_id) fails e and e.kind is :forbidden
  })
}

test "withdrawing an invitation frees the invitee's category" with scenarios {
  play(() => {
    director = signed_in("director")
    director.send(Server.people.invite("Ann", "ann@example.com", :merchandiser))
    _ = add_category(director, "Coats", id_of(director, "ann"))
    director.send(Server.people.withdraw(id_of(director, "ann")))
    expect director.send(Server.categories.list())[0].details.merchandiser_id is none
  })
}

test "a director adds a category, hands it to someone, and removes it" with scenarios, test_tabs {
  play(() => {
    (tab, _) = (signed_in("director").open_tab("/team"), invited("ann"))
    tab.click("Add a category")
    tab.type("Name", "Coats")
    tab.click("Add")
    expect tab.texts(css(".categories li > div")) == ["Coats Nobody looks after this yet"]

    tab.click("Edit Coats")
    tab.type("Looked after by", "ann@example.com (ann)")
    tab.click("Save")
    expect tab.texts(css(".categories li > div")) == ["Coats ann"]

    tab.click("Remove Coats")
    tab.click("Remove")
    expect tab.count(css(".categories li")) == 0
  })
}

test "the director can tell two people of the same name apart when handing out a category"
    with scenarios, test_tabs {
  play(() => {
    director = signed_in("director")
    for mailbox in ["conti", "ferri"] {
      director.send(Server.people.invite("Giulia", "{mailbox}@example.com", :merchandiser))
    }

    tab = director.open_tab("/team")
    tab.click("Add a category")
    options = tab.texts(css("dialog option"))
    expect options.size == 4 and Set.of(options).size == 4
  })
}

// People choose their own names, and a long option is cut short, so the address has to come first.
test "whatever people call themselves, a category goes to the address that the director chose"
    with scenarios, test_tabs {
  play(() => {
    (director, _, (bo, _)) = (signed_in("director"), invited("ann"), invited("bo"))
    disguise: Text = each("ann", "ann\u{200b}", "Director", "ann@example.com (ann)")
    _ = bo.send(Server.account.rename(Edit.of("bo", disguise)))

    (tab, chosen) = (director.open_tab("/team"), each("ann", "bo"))
    tab.click("Add a category")
    tab.type("Name", "Coats")
    options = tab.texts(css("dialog option")).filter(it => it.starts_with("{chosen}@example.com"))
    expect options.size == 1
    tab.type("Looked after by", options[0])
    tab.click("Add")
    expect director.send(Server.categories.list())[0].details.merchandiser_id
      == id_of(director, chosen)
  })
}
