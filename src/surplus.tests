import tasks
import server/scenarios { kill, start }
import ./main { play }
import ./people { invited }
import ./showroom { Showroom, open_priced_showroom }

// Tweed is 50 m short, which puts all but the trousers at risk.
fn short_of_tweed() -> Showroom {
  room = open_priced_showroom()
  room.set_quantity(room.ann, "Skirt", 150, 100)
  room
}

const five_styles = "Jacket, Skirt, Blouse, Dress, Vest"

test "approvals add up and last, and withdrawing one drops nothing" with scenarios {
  play(() => {
    room = short_of_tweed()
    first = room.approve("Tweed", 50, 40)
    room.set_quantity(room.ann, "Skirt", 100, 90)
    expect room.styles_that_are(:at_risk) == five_styles
    _ = room.approve("Tweed", 15, 40)
    kill()
    start([])
    expect room.styles_that_are(:at_risk) == ""

    withdrawing = Server.surplus.withdraw(room.id("Tweed"), first)
    room.director.send(withdrawing)
    expect room.styles_that_are(:at_risk) == five_styles and room.styles_that_are(:dropped) == ""
    expect room.director.send(withdrawing) fails e
      and e.message == "That approval has already been withdrawn."
  })
}

test "only what a short fabric lacks is approved, at its price" with scenarios {
  play(() => {
    var room = short_of_tweed()
    for lot in [
      Lot { length: 49.99, price: 40 },
      Lot { length: 50.01, price: 40 },
      Lot { length: 50, price: 39 },
    ] {
      expect room.approve("Tweed", lot.length, lot.price) fails e
        and e.message.contains("have changed")
    }

    expect room.approve("Silk", 1, 32.5) fails e and e.message.ends_with("Silk isn't short.")
    room.set_quantity(room.ann, "Trousers", 200, 101)
    expect room.approve("Flannel", 73.75, 1) fails e
      and e.message.ends_with("Flannel has no price.")
    room.add_fabric("Linen", 100)
    room.set_price("Linen", 10)
    expect room.approve("Linen", 100, 10) fails e and e.message.contains("no style in the plan")
  })
}

test "a merchandiser can't approve or withdraw" with scenarios {
  play(() => {
    room = short_of_tweed()
    approving = Server.surplus.approve(room.id("Tweed"), Seen.of(Lot { length: 50, price: 40 }))
    expect room.ann.send(approving) fails e and e.kind is :forbidden
    withdrawing = Server.surplus.withdraw(room.id("Tweed"), room.director.send(approving))
    expect room.ann.send(withdrawing) fails e and e.kind is :forbidden
  })
}

test "of two directors who approve the same meters at once, only one does" with scenarios {
  play(() => {
    room = short_of_tweed()
    directors = [copy room.director, invited("dina", :director).0]
    approving = Server.surplus.approve(room.id("Tweed"), Seen.of(Lot { length: 50, price: 40 }))
    simulate(only: [], () => {
      replies = tasks.map_index(2, i => directors[i].post_call(approving))
      expect replies.count(reply => reply.status() == 200) == 1
    })
  })
}
