import test_tabs { BrowserTab, css }
import server/scenarios { becomes_true }
import ../../share/forms { HelperDetails }
import ../account { signed_in }
import ../helpers
import ../main { play }
import ../newsroom { crowded_article, newsroom }
import ./reading { bill, rows }

with scenarios, test_tabs

test "the catalog shows each file's size, what it needs and where it's loaded" {
  play(() => {
    desk = newsroom()
    _ = desk.place(desk.bo, "Video", "Article")
    _ = desk.place(desk.ada, "Ads", "Front page")
    tab = desk.cy.open_tab("/catalog")
    expect rows(tab, "Scripts") == [
      "Ads | 60 kB | 72.5 kB | Consent | Front page | Request",
      "Comments | 25 kB | 65 kB | React | — | Request",
      "Counter | 2.5 kB | 2.5 kB | — | — | Request",
      "Poll | 10 kB | 50 kB | React | — | Request",
      "Video | 50 kB | 102.5 kB | React, Consent | Article | Request",
    ]
    expect not tab.is_visible("Add a script") and not tab.is_visible("Edit Ads")

    tab.click("Helpers")
    expect rows(tab, "Helpers") == [
      "Consent | 12.5 kB | Ads, Video | Article, Front page",
      "React | 40 kB | Comments, Poll, Video | Article",
    ]
  })
}

test "an engineer adds a helper and a script that needs it, and deletes the script" {
  play(() => {
    tab = newsroom().eve.open_tab("/catalog?tab=helpers")
    tab.click("Add a helper")
    tab.type("Name", "D3")
    tab.type("Size", "0")
    tab.click("Save")
    expect tab.is_visible("Enter a size from 0.1 to 100,000 kB.")
    tab.type("Size", "88.4")
    tab.click("Save")

    tab.click("Scripts")
    tab.click("Add a script")
    tab.type("Name", "A map")
    tab.type("Own size", "7")
    tab.type("Helpers it needs", "d3")
    tab.click(css("[role=option]", text: "D3 (88.4 kB)"))
    tab.click("Save")
    expect rows(tab, "Scripts")[0] == "A map | 7 kB | 95.4 kB | D3 | — | Request"

    tab.click("Edit A map")
    tab.click("Delete A map")
    tab.click(css("dialog.confirm button", text: "Delete"))
    expect rows(tab, "Scripts").size == 5 and not tab.is_visible("Save")
  })
}

test "a helper that's deleted after it was picked stops the save, until its chip is taken off" {
  play(() => {
    (desk, _) = crowded_article()
    _ = desk.eve.send(Server.helpers.add(HelperDetails { name: "D3", size: 80.0 }))
    tab = desk.eve.open_tab("/catalog")
    tab.click("Edit Chart")
    tab.type("Helpers it needs", "d3")
    tab.click(css("[role=option]", text: "D3 (80 kB)"))

    lead = signed_in("admin").open_tab("/catalog?tab=helpers")
    lead.click("Edit D3")
    lead.click("Delete D3")
    lead.click(css("dialog.confirm button", text: "Delete"))
    expect becomes_true(15s, () => tab.has_text(css(".chip"), "A deleted helper"))
    tab.click("Save")
    expect tab.is_visible(
      "One of those helpers has just been deleted. Take it off, and save again."
    )

    tab.click(css(".chip-remove"))
    tab.click("Save")
    expect not tab.is_visible("Save") and desk.script("Chart").helper_ids == []
  })
}

const unpicked = "Pick a helper from the list, or clear this text."

test "a helper that's typed but not picked stops a new script, which stays as it was typed" {
  play(() => {
    (desk, _) = crowded_article()
    tab = desk.eve.open_tab("/catalog")
    tab.click("Add a script")
    tab.type("Name", "Quiz")
    tab.type("Own size", "70")
    tab.type("Helpers it needs", "React")
    tab.click("Save")
    expect desk.website().catalog.scripts.size == 8
    expect tab.texts(css(".picker .field-error")) == [unpicked]
    expect tab.value("Name") == "Quiz" and tab.value("Own size") == "70"
    expect tab.value("Helpers it needs") == "React"

    tab.press_in("Helpers it needs", "down")
    tab.click(css("[role=option]", text: "React (40 kB)"))
    expect not tab.is_visible(unpicked)
    tab.click("Save")
    tab.visit("/requests/{desk.ask(desk.cy, "Quiz", "Front page")}")
    expect bill(tab).has("Really adds | 110 kB") and tab.texts(css(".verdict")) == ["10 kB over"]
  })
}

test "text that's no helper stops an edit, by Enter or by Save, until it's cleared" {
  play(() => {
    desk = newsroom()
    tab = desk.eve.open_tab("/catalog")
    tab.click("Edit Counter")
    tab.type("Own size", "3")
    tab.type("Helpers it needs", "Vue")
    tab.press("enter")
    expect desk.script("Counter").size == 2.5 and tab.is_visible(unpicked)
    tab.click("Name")
    tab.click("Save")
    expect desk.script("Counter").size == 2.5 and tab.is_visible(unpicked)

    tab.type("Helpers it needs", "")
    tab.click("Save")
    expect desk.script("Counter").size == 3.0 and desk.script("Counter").helper_ids == []
  })
}

// What someone may do between typing in the helper field and saving.
type Detour = remove_chip | straight_on | escape | visit_name

fn chips(tab: BrowserTab) -> List<Text> { tab.texts(css(".chip")).map(it => Text(it.cut(' ').0)) }

test "whatever is typed for a helper becomes a chip or stops the save, and the chips are saved" {
  set_time_limit(120s)
  (opening, is_by_enter) = (each("Add a script", "Edit Poll"), each(false, true))
  play(() => {
    desk = newsroom()
    tab = desk.eve.open_tab("/catalog")
    tab.click(opening)
    tab.type("Name", "Quiz")
    tab.type("Own size", "70")
    for detour in Detour.all {
      for typed in ["Vue", "React", " con"] {
        tab.type("Helpers it needs", typed)
        match detour {
          :straight_on => {}
          :escape => if tab.is_visible(css("[role=option]")) { tab.press("escape") }
          :visit_name => tab.click("Name")
          :remove_chip => if chips(tab).size == 1 { tab.click(css(".chip-remove")) }
        }

        before = chips(tab)
        if is_by_enter {
          tab.press_in("Helpers it needs", "enter")
        } else {
          tab.press_in("Save", "enter")
        }

        expect not desk.website().catalog.scripts.any(it => it.name == "Quiz")
        if chips(tab).size == before.size {
          expect tab.value("Helpers it needs") == typed and tab.is_visible(unpicked)
        } else {
          expect chips(tab)[before.size].lower_ascii().starts_with(typed.trim().lower_ascii())
        }
      }
    }

    // Spaces alone are no helper.
    tab.type("Helpers it needs", " ")
    shown = chips(tab)
    tab.press_in("Name", "enter")
    expect desk.script("Quiz").helper_ids == shown.map(name => desk.helper(name).id)
  })
}
