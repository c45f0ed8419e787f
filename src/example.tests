// Follows the example in README.md, so change the two together.
import test_tabs { BrowserTab, css, open_tab }
import server/scenarios { Checkpoint, checkpoint }
import ./main { play }
import ./scenes/inbox { mail_from }
import ./scenes/steps { fill_in }
import ./scenes/users { mailed_code, sign_in_by_form }

// Opens the link in someone's invitation, in the same browser as everyone else.
fn accept_invitation(tab: BrowserTab, name: Str, since: Checkpoint) {
  tab.visit("/reset#{mailed_code(name, since)}")
  tab.type("Password", "a-password")
  tab.click("Set password")
  tab.click("Sign in with it")
  sign_in_by_form(tab, name, "a-password")
}

fn offer_on_till(tab: BrowserTab, from: Str, until: Str) {
  tab.click("Till")
  tab.type("From", from)
  tab.type("Until", until)
  tab.click("Offer these hours")
}

test "a first shift is covered as README.md says" with scenarios, test_tabs {
  play(() => {
    (tab, since) = (open_tab("/"), checkpoint())
    sign_in_by_form(tab, "admin", "a-password")
    tab.click("Save time zone")
    tab.click("People")
    for name in ["Ann", "Bo", "Cy"] {
      tab.type("Their name", name)
      tab.type("Their email", "{name.lower_ascii()}@example.com")
      tab.click("Invite")
    }

    accept_invitation(tab, "ann", since)
    tab.click("Post a shift")
    fill_in(tab, "2027-03-02", "09:00", "17:00")
    tab.type("Job", "Till")
    tab.click("Post shift")
    expect tab.is_visible("8h to cover")

    accept_invitation(tab, "bo", since)
    offer_on_till(tab, "9:00 AM", "2:00 PM")
    expect tab.is_visible("3h to cover")

    accept_invitation(tab, "cy", since)
    offer_on_till(tab, "12:00 PM", "5:00 PM")
    expect tab.is_visible("Ready to approve")
    expect tab.is_visible("You'd work 2:00 PM – 5:00 PM, once it's approved.")

    tab.click("Account menu")
    tab.click("Sign out")
    sign_in_by_form(tab, "admin", "a-password")
    tab.click("Till")
    expect mail_from(() => tab.click("Approve relay"))[1..]
      == ["bo: You're working Tuesday 09:00–14:00.", "cy: You're working Tuesday 14:00–17:00."]
    expect tab.is_visible("Covered")

    tab.click("Timesheet")
    expect tab.texts(css("tbody tr > :is(:first-child, :last-child)")) == ["Bo", "5h", "Cy", "3h"]
  })
}
