import test_tabs { css }
import server/scenarios
import ./account { joined, signed_in }
import ./main { play }

const tweed = FabricDetails { name: "Tweed", mill: "Biella", minimum: 500 }

test "a director adds a fabric, and a merchandiser can only see it" with scenarios, test_tabs {
  play(() => {
    ann = joined("ann")
    expect ann.send(Server.fabrics.add(tweed)) fails e and e.kind is :forbidden
    _ = signed_in("director").send(Server.fabrics.add(tweed))
    expect ann.open_tab("/fabrics").texts(css("main li")) == ["Tweed: at least 500 m"]
  })
}

test "two fabrics can't have the same name" with scenarios {
  play(() => {
    director = signed_in("director")
    _ = director.send(Server.fabrics.add(tweed))
    expect director.send(Server.fabrics.add(FabricDetails { ..tweed, name: " TWEED" })) fails e
      and e.message == "There's already a fabric with that name."
  })
}
