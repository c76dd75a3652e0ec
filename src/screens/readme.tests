// The example in README.md, step by step.
import test_tabs { BrowserTab, css, open_tab }
import server/scenarios { checkpoint }
import ../account { mailed_code, sign_in_by_form }
import ../main { play }
import ./reading { rows, trade_figures }

with scenarios, test_tabs

fn set_up(lead: BrowserTab) {
  lead.click("Add a kind of page")
  lead.type("Name", "Article")
  lead.type("Limit", "100")
  lead.click("Save")

  for step in ["Catalog", "Helpers", "Add a helper"] { lead.click(step) }
  lead.type("Name", "React")
  lead.type("Size", "40")
  lead.click("Save")

  lead.click("Scripts")
  for (name, size) in [("Comments", "25"), ("Poll", "10"), ("Map", "45")] {
    lead.click("Add a script")
    lead.type("Name", name)
    lead.type("Own size", size)
    if name != "Map" {
      lead.type("Helpers it needs", "React")
      lead.click(css("[role=option]"))
    }

    lead.click("Save")
  }
}

// Returns Bo's window, once Bo has signed in there.
fn invite_bo(lead: BrowserTab) -> BrowserTab {
  since = checkpoint()
  for step in ["People", "Invite someone"] { lead.click(step) }
  lead.type("Their name", "Bo")
  lead.type("Their email", "bo@example.com")
  lead.type("Their role", "Audience")
  lead.click("Invite")

  bo = open_tab("/reset#{mailed_code("bo", since)}", browser: "private")
  bo.type("Password", "bo's password")
  for step in ["Set password", "Sign in with it"] { bo.click(step) }
  sign_in_by_form(bo, "bo", "bo's password")
  bo
}

// Asks for a script on Article, and returns what the form said that it would cost there.
fn ask(tab: BrowserTab, script: Str) -> List<Text> {
  for step in ["Pages", "Request a script"] { tab.click(step) }
  tab.type("Script", script)
  tab.click(css("[role=option]"))
  cost = tab.texts(css(".cost"))
  tab.click("Article")
  tab.type("Why do you need it?", "For our readers.")
  tab.click("Send request")
  cost
}

fn approve(lead: BrowserTab, title: Str) {
  for step in ["Requests", title, "Approve"] { lead.click(step) }
}

test "the README's example runs as it's shown, from an empty server" {
  set_time_limit(2m)
  play(() => {
    lead = open_tab("/")
    sign_in_by_form(lead, "admin", "a-password")
    set_up(lead)
    bo = invite_bo(lead)

    expect ask(bo, "Comments") == ["Adds 65 kB Fits, 35 kB to spare"]
    approve(lead, "Comments on Article")
    expect lead.is_visible("Article now has 35 kB left")
    expect ask(bo, "Poll") == ["Adds 10 kB Fits, 25 kB to spare"]
    approve(lead, "Poll on Article")
    expect lead.is_visible("Article now has 25 kB left")

    expect ask(lead, "Map") == ["Adds 45 kB 20 kB over"] and lead.is_disabled("Approve")
    expect lead.is_visible("What would make room on Article")
    expect rows(lead, "Scripts on Article") == [
      "Comments Others still need React. | Audience | 25 kB | Fits, 5 kB to spare | Take off",
      "Poll Others still need React. | Audience | 10 kB | 10 kB over | Take off",
    ]
    for script in ["Comments", "Poll"] { lead.click("Select {script}") }
    expect lead.texts(css(".plan p")) == ["That would free 75 kB: Comments, Poll and React."]

    bo.click("Pages")
    expect bo.has_text(css(".could-make-room"), "It would fit if your team offered Comments.")
    bo.click(css(".could-make-room a"))
    bo.click("Offer Comments")
    expect trade_figures(bo) == "As a trade: Adds 20 kB Fits, 5 kB to spare"

    lead.reload()
    lead.click("Approve")
    expect lead.is_visible("Article now has 5 kB left")
    lead.click("Article")
    expect lead.texts(css(".stats dd"))[0] == "95 kB"
    expect lead.texts(css(".titled a")) == ["Poll", "Map"]
  })
}
