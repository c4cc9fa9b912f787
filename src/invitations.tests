// What becomes of a director's invitations when they're disabled or demoted.
import test_tabs { css }
import server/scenarios { TestClient, anonymous, checkpoint, kill, start }
import ./account { mailed_code, signed_in }
import ./main { play }
import ./people { invited }
import ./reset
import ./roles { Role }

// Returns the code in the invitation's link.
fn invite(sender: TestClient, name: Str, role: Role) -> Text {
  since = checkpoint()
  sender.send(Server.people.invite(name, "{name}@example.com", role))
  mailed_code(name, since)
}

fn joins_by(code: Str) -> Bool {
  anonymous().send(Server.reset.set_password(code, "a-password")) catch error {
    expect error.code == "bad-link"
    return false
  }

  true
}

type Removal = disabled | demoted

fn set_removed(by: TestClient, id: Str, removal: Removal, is_removed: Bool) {
  match removal {
    :disabled => by.send(Server.people.set_disabled(id, is_removed))
    :demoted =>
      by.send(Server.people.set_role(id, if is_removed { :merchandiser } else { :director }))
  }
}

fn team(director: TestClient) -> List<Text> {
  director.send(Server.people.list()).map(person => person.name).sorted()
}

test "a director's open invitations go when she's disabled or demoted, and don't come back"
    with scenarios, test_tabs {
  play(() => {
    (first, (dina, dina_id)) = (signed_in("director"), invited("dina", :director))
    open_codes = [invite(dina, "twin", :director), invite(dina, "mia", :merchandiser)]
    expect joins_by(invite(dina, "third", :director))
    fourth = invite(first, "fourth", :merchandiser)
    kill()
    start([])

    (office, removal) = (first.open_tab("/team"), each(Removal.all))
    office.click(
      if removal is :disabled {
        "Disable dina@example.com"
      } else {
        "Make dina@example.com merchandiser"
      }
    )
    if each(false, true) { set_removed(first, dina_id, removal, false) }
    for code in open_codes { expect not joins_by(code) }
    expect office.texts(css(".team li small", showing: "@")).sorted()
      == ["dina", "director", "fourth", "third"].map(name => "{name}@example.com")

    expect team(signed_in("third")) == ["Director", "dina", "fourth", "third"]
    expect joins_by(fourth)
    for name in ["twin", "mia"] { expect joins_by(invite(first, name, :merchandiser)) }
  })
}
