// README.md's "Trying a round", step by step.
import test_tabs { BrowserTab, css, open_tab }
import server/scenarios
import ./account { join_by_form, sign_in_by_form }
import ./main { play }

fn choose_team(tab: BrowserTab, team: Str) {
  tab.type("Your team", team)
  tab.click("Save team")
}

fn sign_out(tab: BrowserTab, name: Str) {
  tab.click("Account menu for {name}")
  tab.click("Sign out")
}

test "a newcomer gets from signing in to a flagged pair" with scenarios, test_tabs {
  play(() => {
    tab = open_tab("/")
    sign_in_by_form(tab, "admin", "a-password")
    choose_team(tab, "Characters")

    tab.click("New round")
    tab.type("Title", "Village")
    for role in ["Healer", "Mage"] {
      tab.type("Roles to choose from", role)
      tab.press("enter")
    }

    expect tab.value("Mix-ups each way") == "3"
    tab.type("Mix-ups each way", "1")
    tab.click("Create round")

    for role in ["Healer", "Mage"] {
      tab.click("Pin a sketch")
      tab.type("Meant to suggest", role)
      tab.click("Pin it")
    }

    tab.click("Open guessing")
    tab.click("Open it")
    sign_out(tab, "Admin")

    join_by_form(tab, "Di")
    choose_team(tab, "Audio")
    tab.click("Village")
    tab.click("Number 1 is Mage")
    tab.click("Number 2 is Healer")
    expect tab.has_text(css(".progress"), "All 2 answers are in")
    sign_out(tab, "Di")

    sign_in_by_form(tab, "admin", "a-password")
    tab.click("Village")
    tab.click("Close and reveal")
    tab.click("Close it")
    expect tab.is_visible("Mistaken for each other")
    expect tab.texts(css(".pair h3, .pair p"))
      == ["No. 1, Healer", "Taken for Mage by 1 of 1", "No. 2, Mage", "Taken for Healer by 1 of 1"]
  })
}
