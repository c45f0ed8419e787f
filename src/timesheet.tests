import test_tabs { css }
import server/scenarios
import ./scenes/steps { approve_now, choose_zone, offer_hours, post_shift }
import ./scenes/team { with_team }
import ./scenes/till { ready_till }
import ./scenes/users { invited }

with scenarios, test_tabs

test "a manager's timesheet has everyone's approved legs, and a worker's has their own" {
  with_team(team => {
    approve_now(team.mia, ready_till(team))
    offer_hours(team.cy, post_shift(team.ann, "Bar", 30, 34), 30, 34)

    tab = team.mia.open_tab("/timesheet")
    expect tab.is_visible("Approved cover in March 2027") and tab.is_visible("Total 8h")
    tab.type("Search", "Bo")
    expect tab.is_visible("Total 5h")
    expect team.cy.open_tab("/timesheet").texts(css("tbody tr > *"))
      == ["Cy", "Tuesday, Mar 2 · 2:00 PM – 5:00 PM", "Till", "Ann", "3h"]
  })
}

test "a leg counts in the month that it starts in, on the workplace's clock" {
  with_team(team => {
    choose_zone(team.mia, "Asia/Tokyo")

    // April begins 30 days after the team's Tuesday, and nine hours sooner in Tokyo than in UTC.
    (on_the_clock, in_utc) = (30 * 24, 30 * 24 - 9)
    id = post_shift(team.ann, "Night desk", on_the_clock - 2, on_the_clock + 6)
    offer_hours(team.bo, id, in_utc - 2, in_utc + 1)
    offer_hours(team.cy, id, in_utc, in_utc + 6)
    approve_now(team.mia, id)

    tab = team.mia.open_tab("/timesheet")
    expect tab.is_visible("Total 3h")
    tab.click("Later")
    expect tab.is_visible("Total 5h")
    tab.click("Later")
    expect tab.is_visible("There's no approved cover in this month.")
  })
}

test "the month's last evening counts, though it's the next month in UTC" {
  with_team(team => {
    choose_zone(team.mia, "Pacific/Honolulu")
    (on_the_clock, in_utc) = (30 * 24, 30 * 24 + 10)
    id = post_shift(team.ann, "Night desk", on_the_clock - 1, on_the_clock + 6)
    offer_hours(team.bo, id, in_utc - 1, in_utc + 6)
    approve_now(team.mia, id)

    // It's still February there.
    tab = team.bo.open_tab("/timesheet")
    tab.click("Later")
    expect tab.is_visible("Approved cover in March 2027") and tab.is_visible("Total 7h")
  })
}

test "two people with the same name are paid for their own hours" {
  with_team(team => {
    id = post_shift(team.ann, "Till", 9, 17)
    offer_hours(team.bo, id, 9, 14)
    offer_hours(invited("bo-jones", shown_as: "Bo").0, id, 14, 17)
    approve_now(team.mia, id)

    tab = team.mia.open_tab("/timesheet")
    expect tab.texts(css("tbody tr > :first-child")) == ["Bo", "Bo #2"]
    tab.click("People")
    expect tab.has_text(css("tr", showing: "bo-jones@example.com"), "Bo #2")
  })
}

test "two people who work at the same time both count in the total" {
  with_team(team => {
    for (owner, helper) in [(team.ann, team.bo), (team.mia, team.cy)] {
      id = post_shift(owner, "Till", 9, 17)
      offer_hours(helper, id, 9, 17)
      approve_now(team.mia, id)
    }

    expect team.mia.open_tab("/timesheet").is_visible("Total 16h")
  })
}
