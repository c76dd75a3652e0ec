// The first screen, which shows each kind of page.
import ../../share/sizes { kb }
import ../../src/pages
import ./layout { Shell }

view OverviewScreen() at "/" in Shell {
  live website = await Server.pages.website()

  <header>
    <h1>"Pages"</h1>
  </header>
  <ul class="list">
    for page in @website.pages { <li>"{page.name}: {kb(page.limit)}"</li> }
  </ul>
}
