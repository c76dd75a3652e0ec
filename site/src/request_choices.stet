// What has been chosen on the request form, and so what it will send.
import ../../share/page_kinds { PageKind }
import ../../share/shown_requests { WaitingRequest }
import ../../share/website { Website }
import ../../src/requests { Replacement }

// A script, the pages that are ticked for it, and what's offered in return on each.
pub data Choices { script_id: Text, page_ids: List<Text>, replacing: List<Replacement> }

// `script_id` is "" while a script's name is being typed. The form starts with `first_page_id`
// ticked.
pub helper request_choices(
  website: Website,
  waiting: List<WaitingRequest>,
  script_id: Text,
  first_page_id: Text,
) {
  var entered = Choices { script_id, page_ids: [first_page_id], replacing: [] }
  live standing = @entered.that_stand(website, waiting, script_id)

  // What has been dropped is gone for good, so a page doesn't tick itself once it's free again.
  task forget {
    restart on @standing

    @entered = @standing
  }

  // The form draws this and sends it, so the two can't differ. An offer waits out of sight while
  // its page is unticked.
  pub live to_send = Choices {
    script_id,
    page_ids: website.pages.map(it => it.id).filter(id => @standing.page_ids.has(id)),
    replacing: @standing.replacing.filter(it => @standing.page_ids.has(it.page_id)),
  }

  pub fn set_ticked(page_id: Text, is_ticked: Bool) {
    @entered.page_ids.retain(id => id != page_id)
    if is_ticked { @entered.page_ids.push(page_id) }
  }

  pub fn offer(page_id: Text, offered_id: Text) {
    @entered.replacing.push(Replacement { page_id, script_id: offered_id })
  }

  pub fn take_back(page_id: Text, offered_id: Text) {
    @entered.replacing.retain(it => it != Replacement { page_id, script_id: offered_id })
  }
}

// Drops the ticks of pages that can't take this script, and any offers that were made for another.
// An offer stays if its own script leaves the page, so that the request isn't quietly sent without
// it.
fn Choices.that_stand(
  self,
  website: Website,
  waiting: [WaitingRequest],
  script_id: Text,
) -> Choices {
  // Typing over a script's name isn't yet choosing another.
  if website.catalog.script(script_id) is none { return self }

  Choices {
    script_id,
    page_ids: @page_ids.filter(
      id => website.page(id) is some(page) and obstacle(page, script_id, waiting) is none
    ),
    replacing: if script_id == @script_id { @replacing } else { [] },
  }
}

// The ids of the scripts that are offered on this page, oldest first.
pub fn Choices.offered_on(self, page_id: Str) -> List<Text> {
  @replacing.filter(it => it.page_id == page_id).map(it => it.script_id)
}

// Returns why this script can't be requested for this page, if it can't.
pub fn obstacle(page: PageKind, script_id: Str, waiting: [WaitingRequest]) -> Text? {
  if page.placement(script_id) is some(it) { return "Already here, for {it.sponsor.label}" }
  other = try waiting.first_where(
    it => it.request.page_id == page.id and it.request.script_id == script_id
  )
  "{other.request.team.label} has already asked"
}
