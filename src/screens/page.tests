import calls { Edit }
import test_tabs { css }
import server/scenarios
import ../../share/forms { HelperDetails }
import ../../share/sizes { Kb }
import ../helpers
import ../main { play }
import ../newsroom { crowded_article, newsroom, withdrawal }
import ./reading { rows }

with scenarios, test_tabs

test "a page shows what each script would free, and each helper once" {
  play(() => {
    (desk, _) = crowded_article()
    tab = desk.bo.open_tab("/pages/{desk.page("Article").id}")
    expect tab.texts(css(".stats dd")) == ["147.5 kB", "150 kB", "2.5 kB", "40 kB"]
    expect rows(tab, "Scripts") == [
      "Ads Takes Consent with it. | Advertising | 60 kB | 72.5 kB",
      "Comments Others still need React. | Audience | 25 kB | 25 kB | Withdraw",
      "Poll Others still need React. | Editorial | 10 kB | 10 kB",
    ]
    expect rows(tab, "Helpers") == ["React | Comments, Poll | 40 kB", "Consent | Ads | 12.5 kB"]
    expect not tab.is_visible("Edit page or limit")
  })
}

test "an offered script counts in full, and links to each request that it's offered to" {
  play(() => {
    (desk, video) = crowded_article()
    map = desk.ask(desk.cy, "Map", "Article")
    for id in [video, map] { _ = desk.offer(desk.ada, "Ads", id) }
    _ = desk.offer(desk.bo, "Comments", map)
    tab = desk.cy.open_tab("/pages/{desk.page("Article").id}")
    expect tab.texts(css(".stats dd"))[0] == "147.5 kB"
    expect rows(tab, "Scripts") == [
      "Ads Takes Consent with it. Offered to Video, Map | Advertising | 60 kB | 72.5 kB",
      "Comments Others still need React. Offered to Map | Audience | 25 kB | 25 kB",
      "Poll Others still need React. | Editorial | 10 kB | 10 kB | Withdraw",
    ]
    tab.click(css(".offered a", text: "Video"))
    expect tab.texts(css(".thread .who")) == ["cy made this request", "ada offered Ads"]
  })
}

test "once a sponsor withdraws, the last script that needs the helper would free it" {
  play(() => {
    (desk, _) = crowded_article()
    tab = desk.bo.open_tab("/pages/{desk.page("Article").id}")
    tab.click("Withdraw Comments")
    expect tab.has_text(css("dialog"), "That frees 25 kB.")
    tab.click("Take it off")
    expect tab.is_visible("Comments is off Article.") and not tab.is_visible("Take it off")
    expect tab.texts(css(".stats dd")) == ["122.5 kB", "150 kB", "27.5 kB", "0 kB"]
    expect rows(tab, "Scripts")[1] == "Poll Takes React with it. | Editorial | 10 kB | 50 kB"
  })
}

test "an engineer takes off another team's script, with a reason, and lowers the limit" {
  play(() => {
    (desk, _) = crowded_article()
    tab = desk.eve.open_tab("/pages/{desk.page("Article").id}")
    tab.click("Take off Ads")
    tab.click("Take it off")
    expect desk.weight("Article") == 147.5
    tab.type("Reason, for Advertising", "It's serving malware.")
    tab.click("Take it off")

    tab.click("Edit page or limit")
    tab.type("Limit", "74")
    tab.click("Save")
    expect tab.is_visible("It already weighs 75 kB. Withdraw a script first.")
    tab.type("Limit", "80")
    tab.click("Save")
    expect tab.texts(css(".stats dd"))[..3] == ["75 kB", "80 kB", "5 kB"]
  })
}

test "an empty page says so, and an engineer can delete it" {
  play(() => {
    desk = newsroom()
    address = "/pages/{desk.page("Article").id}"
    tab = desk.eve.open_tab(address)
    expect tab.is_visible("This page loads no scripts yet.")
    tab.click("Edit page or limit")
    tab.click("Delete Article")
    tab.click(css("dialog.confirm button", text: "Delete"))
    expect tab.address() == "/" and tab.texts(css(".page-card h2")) == ["Front page"]
    expect desk.cy.open_tab(address).is_visible("That kind of page has been deleted.")
  })
}

test "a page lists its own waiting requests, and each change to its weight or its limit" {
  play(() => {
    desk = newsroom()
    (comments, _) =
      (desk.place(desk.bo, "Comments", "Article"), desk.place(desk.cy, "Poll", "Article"))
    desk.bo.send(withdrawal(comments, 25.0))
    for script in ["Poll", "Ads"] { _ = desk.eve.send(desk.resizing(script, 12.0)) }
    react = desk.helper("React")
    smaller = Edit.of(HelperDetails(react), HelperDetails { name: "Preact", size: 4.0 })
    _ = desk.eve.send(Server.helpers.update(react.id, smaller))
    for page in ["Article", "Front page"] {
      _ = desk.eve.send(desk.setting_limit(page, 90.0))
      _ = desk.ask(desk.ada, "Counter", page)
    }

    tab = desk.ada.open_tab("/pages/{desk.page("Article").id}")
    expect tab.texts(css(".queue a")) == ["Counter on Article"]
    expect tab.texts(css(".history p, .history .figures")) == [
      "eve changed the limit", "150 kB → 90 kB",
      "eve edited Preact", "52 kB → 16 kB",
      "eve edited Poll", "50 kB → 52 kB",
      "bo took off Comments", "75 kB → 50 kB",
      "eve approved Poll", "65 kB → 75 kB",
      "eve approved Comments", "0 kB → 65 kB",
    ]
  })
}

test "a long history goes on where its first part ends" {
  play(() => {
    desk = newsroom()
    for limit in 1..=13 {
      _ = desk.eve.send(desk.setting_limit("Article", Kb.units(limit * 10)))
    }

    tab = desk.ada.open_tab("/pages/{desk.page("Article").id}")
    expect tab.texts(css(".history .figures")).last() == "1 kB → 2 kB"
    tab.click("Older")
    expect tab.texts(css(".history .figures")) == ["150 kB → 1 kB"] and tab.is_visible("Newest")
  })
}
