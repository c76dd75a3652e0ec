// The first screen, which shows each kind of page.
import ../../share/sizes { kb }
import ../../src/pages
import ./layout { Layout }

view OverviewScreen() at "/" in Layout {
  live kinds = await Server.pages.list()

  <header>
    <h1>"Pages"</h1>
    <button on.click={Server.sign_out("/")}>"Sign out"</button>
  </header>
  <ul class="list">
    for page in @kinds { <li>"{page.name}: {kb(page.limit)}"</li> }
  </ul>
}
