// Who really acted, as a page's history and a request's thread show it.
import calls { Edit }
import test_tabs { BrowserTab, css }
import server/scenarios { TestClient }
import ../../share/roles { Role }
import ../../share/sizes { Kb }
import ../account { signed_in }
import ../main { play }
import ../newsroom { approval, podcast_paper, withdrawal }
import ../people { invited }
import ../requests

with scenarios, test_tabs

fn pose_as_lead(person: TestClient) {
  _ = person.send(
    Server.account.rename(Edit.of(person.send(Server.account.me()).name, "Lead engineer"))
  )
}

// The small print that says whose each entry in this list is, without its time.
fn credits(tab: BrowserTab, list: Str) -> List<Text> {
  tab.texts(css("{list} li small:first-of-type")).map(it => it.replace(" · now", ""))
}

test "someone who takes the lead's name is still shown with their own team and address" {
  play(() => {
    ((desk, _), (al, al_id)) = (podcast_paper(), invited("al", :advertising))
    (front, ads) = (desk.page("Front page").id, desk.placement("Ads", "Front page"))
    pose_as_lead(al)
    al.send(withdrawal(ads, 30.0))
    if each(false, true) {
      desk.eve.send(Server.people.set_role(al_id, :audience))
      desk.eve.send(Server.people.set_disabled(al_id, true))
    }

    (editor, engineer) = (desk.cy.open_tab("/pages/{front}"), desk.eve.open_tab("/pages/{front}"))
    expect editor.texts(css(".history p")) == ["Lead engineer took off Ads", "eve approved Ads"]
    expect credits(editor, ".history") == ["Advertising", "Engineering"]
    expect credits(engineer, ".history")
      == ["Advertising · al@example.com", "Engineering · eve@example.com"]

    for tab in [editor, engineer] { tab.visit("/requests/{ads}") }
    expect credits(editor, ".thread") == ["Advertising", "Engineering", "Advertising"]
    expect credits(engineer, ".thread") == [
      "Advertising · ada@example.com",
      "Engineering · eve@example.com",
      "Advertising · al@example.com",
    ]
    expect editor.received_text().contains("Lead engineer")
    expect not editor.received_text().contains("@example.com")
  })
}

// Two people who both go by the lead's name take turns, each in any role on a team.
type Twin = al | amy
type Turn { twin: Twin, role: Role } where role is not :waiting
type Turns = List<Turn> where 1 <= it.size <= 2

test "each entry shows its author's team at the time, and their address only to engineers" (
  turns: Turns,
  are_disabled: Bool,
) {
  set_time_limit(2m)
  play(() => {
    ((desk, podcast), lead) = (podcast_paper(), signed_in("admin"))
    twins = Twin.all.map(it => invited(it.name))
    for (person, _) in twins { pose_as_lead(person) }

    // Each is a team and an account, oldest first.
    var thread: List<(Text, Text)> = [("Editorial", "cy")]
    var history: List<(Text, Text)> = [("Engineering", "eve")]
    for at, turn in turns {
      (person, id) = twins[Int(turn.twin)]
      lead.send(Server.people.set_role(id, turn.role))
      author: (Text, Text) = (turn.role.team?.label else panic("no team"), turn.twin.name)
      person.send(Server.requests.comment(podcast, "Trust me."))
      thread.push(author)
      counter = desk.ask(person, "Counter", "Front page")
      if turn.role.is_engineer() {
        person.send(approval(counter, 5.0))
        _ = person.send(desk.resizing("Ads", Kb.units(310 + at)))
        _ = person.send(desk.setting_limit("Front page", Kb.units(900 + at)))
        history.extend([author, author, author])
      } else {
        lead.send(approval(counter, 5.0))
        history.push(("Engineering", "admin"))
      }

      person.send(withdrawal(counter, 5.0))
      history.push(author)
    }

    for (_, id) in twins {
      lead.send(Server.people.set_role(id, :waiting))
      lead.send(Server.people.set_disabled(id, are_disabled))
    }

    for (reader, is_engineer) in [(desk.eve, true), (desk.ada, false), (desk.bo, false)] {
      tab = reader.open_tab("/pages/{desk.page("Front page").id}")
      expect credits(tab, ".history").reversed() == history.map(it => credit(it, is_engineer))
      tab.visit("/requests/{podcast}")
      expect credits(tab, ".thread") == thread.map(it => credit(it, is_engineer))
      expect tab.received_text().contains("@example.com") == is_engineer
    }
  })
}

fn credit(author: (Text, Text), has_address: Bool) -> Text {
  if has_address { "{author.0} · {author.1}@example.com" } else { copy author.0 }
}
