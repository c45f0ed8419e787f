import test_tabs
import server/scenarios { anonymous }
import ./people { invited }
import ./account { signed_in }
import ./main { play }
import ./workplace { choose_zone }

test "a new board is empty, and a visitor can't see it" with scenarios, test_tabs {
  play(() => {
    choose_zone(signed_in("admin"), "UTC")
    expect invited("ann").0.open_tab("/").is_visible("No shifts need cover.")
    expect anonymous().send(Server.board.upcoming()) fails e and e.kind is :signed_out
  })
}
