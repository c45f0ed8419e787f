// These read back what a shift's screen draws.
import test_tabs { BrowserTab, css }
import server/scenarios { becomes_true, wait }
import ./scenes/steps {
  approve_now, choose_zone, cut_now, fill_in, hour, move_now, offer_hours, post_shift,
  reopen_leg_now, reopen_now, split_now, stage_now,
}
import ./scenes/team { with_team }
import ./scenes/till { ready_till }
import ./scenes/users { invited }

with scenarios, test_tabs

// Whether the bar that has this label is drawn at this place, in percent of the shift.
fn has_bar(tab: BrowserTab, track: Str, label: Str, left: Int, width: Int) -> Bool {
  tab.attribute(css("{track} [aria-label='{label}']"), "style") == "left: {left}%; width: {width}%;"
}

test "the timeline draws each offer, leg, gap and other duty where it belongs" {
  with_team(team => {
    id = post_shift(team.ann, "Till", 8, 18)
    offer_hours(team.cy, id, 11, 17)
    offer_hours(team.bo, id, 9, 13)
    _ = post_shift(team.cy, "Bar", 15, 20)
    tab = team.bo.open_tab("/shifts/{id}")

    expect tab.texts(css(".timeline .name")) == ["Relay", "You", "Cy"]
    expect tab.texts(css(".strip .bar")) == ["You", "Cy", "Gap", "Gap"]
    expect has_bar(tab, ".strip", "Gap 8:00 AM – 9:00 AM", 0, 10)
    expect has_bar(tab, ".strip", "Bo works 9:00 AM – 1:00 PM", 10, 40)
    expect has_bar(tab, ".strip", "Cy works 1:00 PM – 3:00 PM", 50, 20)
    expect has_bar(tab, ".strip", "Gap 3:00 PM – 6:00 PM", 70, 30)

    expect tab.count(css(".lane .bar")) == 5
    expect has_bar(tab, ".lane", "Cy offers 11:00 AM – 5:00 PM", 30, 60)
    expect has_bar(tab, ".lane", "Cy works 1:00 PM – 3:00 PM", 50, 20)
    expect has_bar(tab, ".lane", "Cy is busy 3:00 PM – 6:00 PM", 70, 30)
    expect tab.texts(css(".axis span")) == ["8:00 AM", "10:00 AM", "12:00 PM", "2:00 PM", "4:00 PM"]

    expect tab.is_visible("4h to cover") and tab.is_visible("4h of 10h still to cover.")
    expect tab.texts(css(".relay li strong")) == ["Nobody yet", "You", "Cy", "Nobody yet"]
    expect tab.texts(css(".relay .length")) == ["1h", "4h", "2h", "3h"]
  })
}

test "the owner's screen follows the shift from no offers to approval" {
  with_team(team => {
    id = post_shift(team.ann, "Till", 9, 17)
    tab = team.ann.open_tab("/shifts/{id}")
    expect has_bar(tab, ".strip", "Gap 9:00 AM – 5:00 PM", 0, 100)

    offer_hours(team.bo, id, 9, 14)
    offer_hours(team.cy, id, 12, 17)
    expect becomes_true(5s, () => tab.is_visible("1 handover, the fewest that the offers allowed."))
    expect tab.texts(css(".relay .hours")) == ["9:00 AM – 2:00 PM", "2:00 PM – 5:00 PM"]
    expect tab.is_visible("This shift stays with you until a manager approves a relay.")

    approve_now(team.mia, id)
    expect becomes_true(5s, () => tab.is_visible("Mia approved this cover for you."))
    expect tab.count(css(".bar.busy")) == 0
  })
}

test "a shift that started without an approval shows no relay" {
  with_team(team => {
    id = ready_till(team)
    wait(25h)
    tab = team.bo.open_tab("/shifts/{id}")
    expect tab.is_visible("No relay was approved in time, so this shift stayed with Ann.")
    expect tab.count(css(".bar.leg")) == 0 and not tab.is_visible("Proposed relay")
  })
}

test "the day and the hour marks are the workplace's, even half an hour off UTC's" {
  with_team(team => {
    choose_zone(team.mia, "Asia/Kolkata")
    tab = team.bo.open_tab("/shifts/{post_shift(team.ann, "Bakery", 3, 6)}")
    expect tab.is_visible("Tuesday, Mar 2 · 3:00 AM – 6:00 AM")
    expect tab.texts(css(".axis span")) == ["3:00 AM", "4:00 AM", "5:00 AM"]
  })
}

test "no two times that a helper can choose look alike, however the clocks change" {
  with_team(team => {
    (zone, day) = each(
      ("America/New_York", "2027-03-13"),
      ("America/New_York", "2027-11-06"),
      ("America/Santiago", "2027-04-03"),     // at midnight
      ("Australia/Lord_Howe", "2027-04-03"),  // by half an hour
    )

    choose_zone(team.mia, zone)
    owner = team.ann.open_tab("/post")
    fill_in(owner, day, "20:00", "06:00")
    owner.click("Post shift")
    choices = team.bo.open_tab(owner.address()).texts(css("label:first-child option"))
    expect choices.size > 36 and Set.of(choices).size == choices.size
  })
}

// The tooltips that appear while someone goes through the screen with Tab.
fn tips_by_keyboard(tab: BrowserTab) -> Set<Text> {
  var tips = Set<Text>()
  for _ in 0..30 {
    tab.press("tab")
    wait(1s)
    for tip in tab.texts(css("[role=tooltip]")) { tips.add(tip) }
  }

  tips
}

test "a manager with only a keyboard can read a backup's hours" {
  with_team(team => {
    id = post_shift(team.ann, "Till", 9, 17)
    offer_hours(team.bo, id, 9, 17)
    offer_hours(team.cy, id, 11, 15)
    expect tips_by_keyboard(team.mia.open_tab("/shifts/{id}")).has("Cy offers 11:00 AM – 3:00 PM")
  })
}

test "the hours in every tooltip are in the relay's list too, or a keyboard can reach them" {
  with_team(team => {
    id = post_shift(team.ann, "Till", 8, 18)
    offer_hours(team.cy, id, 11, 17)
    offer_hours(team.bo, id, 9, 13)
    _ = post_shift(team.cy, "Bar", 15, 17)
    tab = each(team.ann, team.bo, team.mia).open_tab("/shifts/{id}")

    (listed, reached) = (tab.texts(css(".relay .hours")), tips_by_keyboard(tab))
    var hidden = "[data-tip]"
    for hours in listed { hidden += ":not([data-tip$=' {hours}'])" }
    for tip in reached { hidden += ":not([data-tip='{tip}'])" }
    expect tab.count(css("[data-tip]")) > 0 and tab.count(css(hidden)) == 0
  })
}

test "a coworker who is named You isn't taken for the reader" {
  with_team(team => {
    (you, id) = (invited("yu", shown_as: "You").0, post_shift(team.ann, "Till", 9, 17))
    offer_hours(you, id, 9, 17)
    approve_now(team.mia, id)
    for (reader, name) in [(team.bo, "You #1"), (team.mia, "You #1"), (you, "You")] {
      tab = reader.open_tab("/shifts/{id}")
      expect tab.texts(css("span.name, .strip .bar, .relay li strong")) == [name, name, name]
      expect reader.open_tab("/").texts(css(".strip .bar")) == [name]
    }
  })
}

test "an owner who is named you isn't taken for the reader" {
  with_team(team => {
    id = post_shift(invited("yu", shown_as: "you").0, "Till", 9, 17)
    expect team.bo.open_tab("/shifts/{id}")
      .is_visible("This shift stays with you #1 until a manager approves a relay.")
  })
}

table Afterward | summary: Str {
  nothing       | "2 handovers."
  move          | "2 handovers."
  cut           | "1 handover."
  reopen_leg    | "1 handover."
  reopen        | "2 handovers, the fewest that the offers allowed."
}

test "whatever becomes of a relay, only a proposal claims the fewest handovers" {
  with_team(team => {
    id = post_shift(team.ann, "Till", 9, each(17, 18))
    for (helper, from, until) in [(team.bo, 9, 14), (team.cy, 11, 16), (team.mia, 15, 17)] {
      offer_hours(helper, id, from, until)
    }

    if stage_now(team.ann, id) is :ready {
      approve_now(team.mia, id)
    } else {
      split_now(team.mia, id)
    }

    afterward = each(Afterward.all)
    match afterward {
      :nothing => {}
      :move => move_now(team.mia, id, hour(14), hour(12))
      :reopen_leg => _ = reopen_leg_now(team.mia, id, hour(16))
      :reopen => reopen_now(team.mia, id)
      :cut => {
        wait(25h)
        _ = cut_now(team.mia, id, hour(15))
      }
    }

    expect team.ann.open_tab("/shifts/{id}").texts(css(".relay hgroup p")) == [afterward.summary]
  })
}
