// What becomes of a director's invitations when they're disabled or demoted.
import tasks
import test_tabs { css }
import server/scenarios { TestClient, anonymous, checkpoint, kill, start }
import ./main { play }
import ./people
import ./reset
import ./roles { Role }
import ./worksheet
import ./testing/accounts { id_of, invited, mailed_code, signed_in }
import ./testing/showroom { add_category }

// Returns the code in the invitation's link.
fn invite(sender: TestClient, name: Str, role: Role) -> Text {
  since = checkpoint()
  sender.send(Server.people.invite(name, "{name}@example.com", role))
  mailed_code(name, since)
}

fn joins_by(code: Str) -> Bool {
  anonymous().send(Server.reset.set_password(code, "a-password")) catch error {
    expect error.code == "bad-link"
    return false
  }

  true
}

type Removal = disabled | demoted

fn set_removed(by: TestClient, id: Str, removal: Removal, is_removed: Bool) {
  match removal {
    :disabled => by.send(Server.people.set_disabled(id, is_removed))
    :demoted =>
      by.send(Server.people.set_role(id, if is_removed { :merchandiser } else { :director }))
  }
}

fn team(director: TestClient) -> List<Text> {
  director.send(Server.people.list()).map(person => person.name).sorted()
}

test "a director's open invitations go when she's disabled or demoted, and don't come back"
    with scenarios, test_tabs {
  play(() => {
    (first, (dina, dina_id)) = (signed_in("director"), invited("dina", :director))
    open_codes = [invite(dina, "twin", :director), invite(dina, "mia", :merchandiser)]
    expect joins_by(invite(dina, "third", :director))
    fourth = invite(first, "fourth", :merchandiser)
    kill()
    start([])

    (office, removal) = (first.open_tab("/team"), each(Removal.all))
    office.click(
      if removal is :disabled {
        "Disable dina@example.com"
      } else {
        "Make dina@example.com merchandiser"
      }
    )
    if each(false, true) { set_removed(first, dina_id, removal, false) }
    for code in open_codes { expect not joins_by(code) }
    expect office.texts(css(".team li small", showing: "@")).sorted()
      == ["dina", "director", "fourth", "third"].map(name => "{name}@example.com")

    expect team(signed_in("third")) == ["Director", "dina", "fourth", "third"]
    expect joins_by(fourth)
    for name in ["twin", "mia"] { expect joins_by(invite(first, name, :merchandiser)) }
  })
}

test "an invitee goes even if they were disabled, and their category is free again" with scenarios {
  play(() => {
    (first, (dina, dina_id)) = (signed_in("director"), invited("dina", :director))
    code = invite(dina, "mia", :merchandiser)
    category_id = add_category(first, "Knits", id_of(first, "mia"))
    first.send(Server.people.set_disabled(id_of(first, "mia"), each(false, true)))
    set_removed(first, dina_id, :disabled, true)
    expect not joins_by(code) and team(first) == ["Director", "dina"]
    expect first.send(Server.worksheet.of_category(category_id)).merchandiser is none
  })
}

test "an invitation that races its sender's removal is refused or withdrawn" with scenarios {
  play(() => {
    (first, (dina, dina_id)) = (signed_in("director"), invited("dina", :director))
    removal = each(Removal.all)
    simulate(only: [], () => {
      _ = tasks.map_index(2, i => if i == 0 {
        expect dina.post_call(Server.people.invite("twin", "twin@example.com", :director)).status()
          < 500
      } else {
        set_removed(first, dina_id, removal, true)
      })

      expect team(first) == ["Director", "dina"]
    })
  })
}

test "someone who accepts while their sender is removed either joins or is gone" with scenarios {
  play(() => {
    (first, (dina, dina_id)) = (signed_in("director"), invited("dina", :director))
    (code, removal) = (invite(dina, "twin", :director), each(Removal.all))
    simulate(only: [], () => {
      has_joined = tasks.map_index(2, i => {
        if i == 1 { set_removed(first, dina_id, removal, true) }
        i == 0 and joins_by(code)
      })[0]

      expect team(first).has("twin") == has_joined
    })
  })
}

// ## Any order of inviting, joining, removing and restoring

type Sender = dina | eve
type Guest = gil | hal

type Step =
  | invite(Sender, Guest, Role)
  | remove(Sender, Removal)
  | restore(Sender)
  | join(Guest)
  | promote(Guest)
  | restart

data Link { sender: Sender, code: Text }

test "a link works just if it's the newest, and its sender has been a director ever since" (
  first_links: [(Sender, Guest, Role); 2],
  steps: [Step; 8],
) with scenarios {
  set_time_limit(2m)
  play(() => {
    first = signed_in("director")
    ids = Sender.all.map(sender => invited(sender.name, :director).1)
    var open = Map<Guest, Link>(), joined = Set<Guest>(), removed = Set<Sender>()
    var dead_codes = List<Text>()
    for step in first_links.map(((by, to, role)) => Step.invite(by, to, role)) + steps {
      match step {
        :invite(sender, guest, role) if not removed.has(sender) and not joined.has(guest) => {
          if open.get(guest) is some(link) { dead_codes.push(link.code) }
          open[guest] = Link { sender, code: invite(signed_in(sender.name), guest.name, role) }
        }
        :remove(sender, removal) => {
          set_removed(first, ids[Int(sender)], removal, true)
          removed.add(sender)
          dead_codes.extend(open.values().filter(it => it.sender == sender).map(it => it.code))
          open.retain((_, link) => link.sender != sender)
        }
        :restore(sender) => {
          for removal in Removal.all { set_removed(first, ids[Int(sender)], removal, false) }
          _ = removed.swap_remove(sender)
        }
        :join(guest) => if open.swap_remove(guest) is some(link) {
          expect joins_by(link.code)
          joined.add(guest)
        }
        :promote(guest) if open.has(guest) =>
          first.send(Server.people.set_role(id_of(first, guest.name), :director))
        :restart => {
          kill()
          start([])
        }
        else => {}
      }

      guests = Guest.all.filter(it => open.has(it) or joined.has(it)).map(it => Text(it.name))
      expect team(first) == ["Director", "dina", "eve"] + guests
    }

    for code in dead_codes { expect not joins_by(code) }
    for _, link in open { expect joins_by(link.code) }
  })
}
