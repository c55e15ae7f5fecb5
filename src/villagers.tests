import server/scenarios { anonymous }
import ./account { joined, signed_in }
import ./main { play }

test "a new server's register is empty, and only an officer can read it" with scenarios {
  play(() => {
    expect signed_in("admin").send(Server.villagers.list()).is_empty()
    expect joined("ann").send(Server.villagers.list()) fails e and e.kind is :forbidden
    expect anonymous().send(Server.villagers.list()) fails e and e.kind is :signed_out
  })
}
