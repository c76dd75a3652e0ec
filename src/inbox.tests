import server/scenarios
import ./account { joined }
import ./main { play }
import ./newsroom { newsroom }

with scenarios

test "a search, filter or order that's far too long is refused, and a stranger's isn't even read" {
  numbers = List.filled_by(2_000, n => "{n}")
  query = each(
    Query { search: numbers.join(" ") },
    Query { filter: numbers.map(it => "team:{it}").join(",") },
    Query { sort: numbers.join(",") },
  )

  play(() => {
    expect newsroom().cy.send(Server.inbox.decided(query)) fails e and e.kind is :invalid
    expect joined("mal").send(Server.inbox.decided(query)) fails e and e.code == "no_team"
  })
}
