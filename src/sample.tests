import server/scenarios
import ./account { joined, signed_in }
import ./categories
import ./fabrics
import ./main { play }
import ./showroom { open_showroom }

test "only a director loads the sample, or removes it" with scenarios {
  play(() => {
    (director, ann) = (signed_in("director"), joined("ann"))
    expect ann.send(Server.sample.load()) fails e and e.kind is :forbidden
    director.send(Server.sample.load())
    expect ann.send(Server.fabrics.list()).size == 9
      and ann.send(Server.categories.list()).size == 6

    expect ann.send(Server.sample.remove()) fails e and e.kind is :forbidden
    director.send(Server.sample.remove())
    expect ann.send(Server.fabrics.list()).is_empty() and not ann.send(Server.sample.is_loaded())
    director.send(Server.sample.load())
  })
}

test "a real collection is neither mixed with the sample nor removed in its place" with scenarios {
  play(() => {
    room = open_showroom()
    expect room.director.send(Server.sample.load()) fails e and e.message.contains("empty plan")
    expect room.director.send(Server.sample.remove()) fails e
      and e.message.contains("isn't the sample")
    expect room.preview("Jacket").losses().size == 5
  })
}
