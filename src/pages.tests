import test_tabs { css }
import server/scenarios
import ./account { joined, signed_in }
import ./main { play }

test "everyone sees a page that's added, with its limit" with scenarios, test_tabs {
  play(() => {
    _ = signed_in("admin").send(Server.pages.add(PageDetails { name: "Article", limit: 120.5 }))
    expect joined("ann").open_tab("/").texts(css("li")) == ["Article: 120.5 kB"]
  })
}
