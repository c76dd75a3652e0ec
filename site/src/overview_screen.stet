// The first screen, which shows how full each kind of page is.
import ../../share/catalog { Catalog }
import ../../share/page_kinds { PageKind }
import ../../share/sizes { kb }
import ../../src/account
import ../../src/inbox
import ../../src/pages
import ./layout { Shell }
import ./page_form { PageDialog }
import ./queue { DecidedList, Queue }
import ./room_notices { RoomNotices }
import ./weight_bar { Legend, WeightBar }

view OverviewScreen() at "/" in Shell {
  live website = await Server.pages.website()
  live waiting = await Server.inbox.waiting()
  live news = await Server.inbox.news()
  live me = await Server.account.me()
  var is_adding = false

  <header>
    <hgroup>
      <h1>"Pages"</h1>
      <p>"What each kind of page loads, and how much of its allowance is left."</p>
    </hgroup>
    if @me.role.is_engineer() {
      <button class.primary={@website.pages.is_empty()} on.click={@is_adding = true}>
        "Add a kind of page"
      </button>
    }
    if not @website.pages.is_empty() {
      <a class="button primary" href="/new-request">"Request a script"</a>
    }
  </header>
  if @website.pages.is_empty() {
    <GettingStarted is_engineer={@me.role.is_engineer()}/>
  } else {
    <div class="with-aside">
      <div class="stack">
        <RoomNotices website={@website} waiting={@waiting} my_team={@me.role.team}/>
        <Legend pages={@website.pages} catalog={@website.catalog}/>
        <ul class="page-cards">
          for page in @website.pages { <PageCard page={page} catalog={@website.catalog}/> }
        </ul>
      </div>
      <aside class="stack">
        if @me.role.is_engineer() {
          <h2>"Waiting for a decision"</h2>
          <Queue waiting={@waiting} empty="Nothing is waiting."/>
        } else {
          <h2>"Your team's requests"</h2>
          <Queue
            waiting={@waiting.filter(it => @me.role.team == it.request.team)}
            empty="None of them is waiting."
          />
        }
        if not @news.is_empty() {
          <h2>"Lately, for your team"</h2>
          <DecidedList decided={@news}/>
        }
        <a href="/requests">"All requests"</a>
      </aside>
    </div>
  }
  if @is_adding { <PageDialog page={none} on.close={@is_adding = false}/> }
}

view PageCard(page: PageKind, catalog: Catalog) {
  live room = page.room(catalog)
  live is_tight = @room * 10 <= page.limit

  <li class="card page-card">
    <h2><a href="/pages/{page.id}">{page.name}</a></h2>
    if @room < 0.0 {
      <p class="room danger"><b>{kb(-@room)}</b> " over"</p>
    } else {
      <p class="room" class.warning={@is_tight}><b>{kb(@room)}</b> " left"</p>
    }
    <WeightBar page={page} catalog={catalog}/>
    <small>"{page.placements.size.with_noun("script", "scripts")}"</small>
    <small>"{kb(page.weight(catalog))} of {kb(page.limit)}"</small>
  </li>
}

view GettingStarted(is_engineer: Bool) {
  if is_engineer {
    <div class="card stack getting-started">
      <h2>"Set up the desk"</h2>
      <ol>
        <li>
          "Put your name on "
          <a href="/account">"your account"</a>
          ", since it's shown with what you approve."
        </li>
        <li>"Add each kind of page, such as the front page or an article, with its limit."</li>
        <li>
          "List the helpers and scripts that they can load, in the "
          <a href="/catalog">"catalog"</a> "."
        </li>
        <li>
          "Invite " <a href="/people">"people"</a> " from Advertising, Audience and Editorial."
        </li>
        <li>
          "Have each team request the scripts that it has on the website today, and approve them."
        </li>
      </ol>
    </div>
  } else {
    <p class="empty">"The engineers haven't set up any pages yet."</p>
  }
}
