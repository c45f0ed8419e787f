import test_tabs
import test_tabs { css }
import server/scenarios { anonymous, wait }
import ./main { play }
import ./scenes/steps { approve_now, choose_zone, offer_hours, post_shift }
import ./scenes/team { with_team }
import ./scenes/till { ready_till }
import ./scenes/users { invited, signed_in }

test "a new board is empty, and a visitor can't see it" with scenarios, test_tabs {
  play(() => {
    choose_zone(signed_in("admin"), "UTC")
    expect invited("ann").0
      .open_tab("/")
      .is_visible("The board is clear. If you can't make a shift, post it here.")
    expect anonymous().send(Server.board.upcoming()) fails e and e.kind is :signed_out
  })
}

test "the board lists shifts by day and by stage, until they end" with scenarios, test_tabs {
  with_team(team => {
    _ = post_shift(team.cy, "Bakery", 30, 34)
    offer_hours(team.bo, post_shift(team.ann, "Stock", 28, 33), 28, 30)
    bar = post_shift(team.mia, "Bar", 22, 26)
    offer_hours(team.cy, bar, 22, 26)
    approve_now(team.mia, bar)
    _ = ready_till(team)

    tab = team.cy.open_tab("/")
    expect tab.texts(css("[role=tab]")) == ["All 4", "Open 2", "Ready 1", "Covered 1"]
    expect tab.texts(css(".agenda :is(h2, h3)"))
      == ["Tuesday Mar 2", "Till", "Bar", "Wednesday Mar 3", "Stock", "Bakery"]
    expect tab.texts(css(".shift .badge"))
      == ["Ready to approve", "Covered", "3h to cover", "4h to cover"]
    expect tab.texts(css(".mine"))
      == ["You'd work 2:00 PM – 5:00 PM, once it's approved.", "You're on for 10:00 PM – 2:00 AM."]
    expect tab.is_visible("4:00 AM – 9:00 AM · Ann's shift")
    expect tab.is_visible("6:00 AM – 10:00 AM · Your shift")

    tab.click("Open 2")
    expect tab.texts(css("h3")) == ["Stock", "Bakery"]
    tab.click("Ready 1")
    expect tab.texts(css("h3")) == ["Till"]
    tab.close()

    wait(40h)
    expect team.cy.open_tab("/").texts(css("h3")) == ["Bar", "Stock", "Bakery"]
  })
}

test "My hours adds up the legs that someone would work, and not all they offered"
    with scenarios, test_tabs {
  with_team(team => {
    expect team.cy.open_tab("/mine").texts(css("dd")) == ["0h", "0h", "0h"]

    approve_now(team.mia, ready_till(team))
    stock = post_shift(team.ann, "Stock", 28, 34)
    offer_hours(team.bo, stock, 28, 31)
    offer_hours(team.cy, stock, 29, 33)
    bar = post_shift(team.cy, "Bar", 40, 44)
    offer_hours(team.bo, bar, 40, 44)
    approve_now(team.mia, bar)
    _ = (post_shift(team.cy, "Bakery", 50, 57), post_shift(team.bo, "Van", 50, 57))

    tab = team.cy.open_tab("/mine")
    expect tab.texts(css("dd")) == ["3h", "2h", "7h"]
    expect tab.texts(css(".helping h3")) == ["Till", "Stock"]
    expect tab.texts(css(".posted h3")) == ["Bar", "Bakery"]
  })
}

test "My hours counts a minute once, though two shifts have it" with scenarios, test_tabs {
  with_team(team => {
    _ = post_shift(team.ann, "Till", 9, 17)
    wait(25h)
    _ = post_shift(team.ann, "Till", 12, 17)
    offer_hours(team.ann, post_shift(team.bo, "Bar", 30, 34), 30, 34)
    offer_hours(team.ann, post_shift(team.cy, "Van", 31, 35), 31, 35)
    expect team.ann.open_tab("/mine").texts(css("dd")) == ["0h", "5h", "8h"]
  })
}
