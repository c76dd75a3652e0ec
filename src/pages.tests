import test_tabs { css }
import server/scenarios
import ./account { signed_in }
import ./main { play }
import ./people { invited }

test "everyone sees a page that's added, with its limit" with scenarios, test_tabs {
  play(() => {
    _ = signed_in("admin").send(Server.pages.add(PageDetails { name: "Article", limit: 120.5 }))
    expect invited("ann").0.open_tab("/").texts(css("li")) == ["Article: 120.5 kB"]
  })
}
