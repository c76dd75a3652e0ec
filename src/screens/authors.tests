// Who really acted, as a page's history and a request's thread show it.
import calls { Edit }
import test_tabs { BrowserTab, css }
import server/scenarios { TestClient }
import ../account
import ../main { play }
import ../newsroom { full_article, withdrawal }
import ../people { invited }

with scenarios, test_tabs

fn pose_as_lead(person: TestClient) {
  _ = person.send(
    Server.account.rename(Edit.of(person.send(Server.account.me()).name, "Lead engineer"))
  )
}

// The small print that says whose each entry in this list is, without its time.
fn credits(tab: BrowserTab, list: Str) -> List<Text> {
  tab.texts(css("{list} li small:first-of-type")).map(it => it.replace(" · now", ""))
}

test "someone who takes the lead's name is still shown with their own team and address" {
  play(() => {
    ((desk, _), (al, al_id)) = (full_article(), invited("al", :advertising))
    (front, ads) =
      (desk.page("Front page").id, copy desk.page("Front page").placements[0].request_id)
    pose_as_lead(al)
    al.send(withdrawal(ads, 30.0))
    if each(false, true) {
      desk.eve.send(Server.people.set_role(al_id, :audience))
      desk.eve.send(Server.people.set_disabled(al_id, true))
    }

    (editor, engineer) = (desk.cy.open_tab("/pages/{front}"), desk.eve.open_tab("/pages/{front}"))
    expect editor.texts(css(".history p")) == ["Lead engineer took off Ads", "eve approved Ads"]
    expect credits(editor, ".history") == ["Advertising", "Engineering"]
    expect credits(engineer, ".history")
      == ["Advertising · al@example.com", "Engineering · eve@example.com"]

    for tab in [editor, engineer] { tab.visit("/requests/{ads}") }
    expect credits(editor, ".thread") == ["Advertising", "Engineering", "Advertising"]
    expect credits(engineer, ".thread") == [
      "Advertising · ada@example.com",
      "Engineering · eve@example.com",
      "Advertising · al@example.com",
    ]
    expect editor.received_text().contains("Lead engineer")
    expect not editor.received_text().contains("@example.com")
  })
}
