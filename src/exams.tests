import test_tabs
import server/scenarios { anonymous }
import ./account { joined, signed_in }
import ./main { play }

with scenarios

test "only examiners see the list of exams" with test_tabs {
  play(() => {
    expect signed_in("admin").open_tab("/").is_visible("No exams yet")
    expect joined("ann").send(Server.exams.list()) fails e and e.kind is :forbidden
    expect anonymous().send(Server.exams.list()) fails e and e.kind is :signed_out
  })
}
