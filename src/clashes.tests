import test_tabs { css }
import server/scenarios { TestClient, becomes_true, wait }
import ./scenes/steps { approve_now, post_shift, reopen_now, stage_now, take_off }
import ./scenes/team { cover_all, with_team }
import ./scenes/till { ready_till }

with scenarios, test_tabs

fn warnings_at(viewer: TestClient, address: Str) -> List<Text> {
  tab = viewer.open_tab(address)
  warnings = tab.texts(css(".clash"))
  tab.close()  // An open tab makes a long wait slow.
  warnings
}

test "a shift that's reopened over its owner's cover warns on both, until it's covered again" {
  with_team(team => {
    till = cover_all(team, team.ann, team.cy, "Till", 9, 17)
    bar = cover_all(team, team.bo, team.ann, "Bar", 12, 20)
    board = team.cy.open_tab("/")
    expect board.count(css(".clash")) == 0

    reopen_now(team.mia, till)
    warning = "Ann is due in two places 12:00 PM – 5:00 PM."
    expect stage_now(team.bo, bar) is :covered
    expect becomes_true(5s, () => board.texts(css(".clash")) == [warning, warning])
    for id in [till, bar] { expect warnings_at(team.ann, "/shifts/{id}") == [warning] }

    approve_now(team.mia, till)
    expect becomes_true(5s, () => board.count(css(".clash")) == 0)
  })
}

test "a shift that's posted over its owner's cover warns on both, until it's taken off" {
  with_team(team => {
    _ = cover_all(team, team.bo, team.ann, "Bar", 12, 20)
    _ = post_shift(team.ann, "Till", 9, 12)
    expect warnings_at(team.mia, "/").is_empty()

    late = post_shift(team.ann, "Till", 19, 23)
    warning = "Ann is due in two places 7:00 PM – 8:00 PM."
    expect warnings_at(team.mia, "/") == [warning, warning]

    take_off(team.ann, late)
    expect warnings_at(team.mia, "/").is_empty()
    expect warnings_at(team.mia, "/shifts/{late}").is_empty()
  })
}

test "a warning has all of a person's shared hours, and each stretch goes once it has ended" {
  with_team(team => {
    _ = cover_all(team, team.bo, team.ann, "Bar", 8, 11)
    _ = cover_all(team, team.cy, team.ann, "Van", 14, 16)
    till = "/shifts/{post_shift(team.ann, "Till", 9, 17)}"
    both = "Ann is due in two places 9:00 AM – 11:00 AM and 2:00 PM – 4:00 PM."
    expect warnings_at(team.mia, till) == [both]
    wait(25h)
    expect warnings_at(team.mia, till) == [both]
    wait(1h)
    expect warnings_at(team.mia, till) == ["Ann is due in two places 2:00 PM – 4:00 PM."]
    wait(5h)
    expect warnings_at(team.mia, "/").is_empty()
  })
}

test "a covered shift warns of each helper, for just their own leg, and names no hour twice" {
  with_team(team => {
    till = ready_till(team)
    approve_now(team.mia, till)
    _ = (post_shift(team.bo, "Bar", 8, 16), post_shift(team.cy, "Van", 12, 15))
    wait(25h)

    // Bo's first post started without cover, so he can post some of it again.
    _ = post_shift(team.bo, "Bar", 12, 16)
    expect warnings_at(team.ann, "/shifts/{till}") == [
      "Bo is due in two places 9:00 AM – 2:00 PM.",
      "Cy is due in two places 2:00 PM – 3:00 PM.",
    ]
  })
}
