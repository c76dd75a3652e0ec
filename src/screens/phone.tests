import test_tabs { css }
import server/scenarios
import ../../share/forms { ScriptDetails }
import ../main { play }
import ../newsroom { newsroom }
import ../scripts

with scenarios, test_tabs

const phone_width = 390

test "a bill's amounts stay on a phone's screen when a script is named by its address" {
  play(() => {
    desk = newsroom()
    name = "securepubads.example.net/tag/js/gpt_implementation_2027.js"
    _ = desk.eve.send(Server.scripts.add(ScriptDetails { name, size: 50.0 }))
    tab = desk.eve.open_tab("/requests/{desk.ask(desk.ada, name, "Article")}")
    tab.resize(phone_width, 800)
    total = tab.bounding_box(css(".bill .total dd"))
    expect total.x + total.width <= F64(phone_width)
  })
}
