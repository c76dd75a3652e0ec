// Putting a script on a page, and in the same step taking off scripts that were offered for it.
import ./catalog { Catalog }
import ./page_kinds { Offer, PageKind }
import ./sizes { Kb, kb }
import ./teams { Team }

// What a request would come to, if the scripts with these ids came off as its own went on. A plain
// approval is a trade that takes nothing off. `net` is negative if the page would get lighter, and
// `room_after` if it would be over its limit.
pub data Trade { taken_off: List<Text>, net: Kb, room_after: Kb }

pub fn Trade.new(page: PageKind, catalog: Catalog, script_id: Text, taken_off: [Text]) -> Trade {
  spec loaded = loaded_after(page, script_id, taken_off)
  claim result.net == catalog.exact_weight(loaded) - catalog.exact_weight(page.loaded())
  claim result.room_after == Kb(page.limit) - catalog.exact_weight(loaded)

  weight = weight_after(page, catalog, script_id, taken_off)
  Trade { taken_off, net: weight - page.weight(catalog), room_after: Kb(page.limit) - weight }
}

pub fn Trade.fits(self) -> Bool { @room_after >= 0.0 }

// Which of its request's offers it uses.
pub fn Trade.offers_used(self, offers: [Offer]) -> List<Offer> {
  leaving = Set.of(@taken_off)
  offers.filter(offer => leaving.has(offer.script_id))
}

pub fn scripts_of(offers: [Offer]) -> List<Text> {
  claim every id: Text {
    result.has(id) == any offer in offers { offer.script_id == id }
  }

  offers.map(offer => offer.script_id)
}

// The offers that an engineer's choice uses. Those of the `team` that asked are always among them.
pub fn chosen(offers: [Offer], team: Team, ids: [Text]) -> List<Offer> {
  offers.filter(offer => offer.team == team or ids.has(offer.id))
}

pub fn loaded_after(page: PageKind, script_id: Text, taken_off: [Text]) -> List<Text> {
  claim every id: Text {
    result.has(id) == (id == script_id or (page.loaded().has(id) and not taken_off.has(id)))
  }

  page.loaded().filter(id => not taken_off.has(id)) + [script_id]
}

// The page is weighed afresh, so a helper that the new script needs is never counted as freed.
pub fn weight_after(page: PageKind, catalog: Catalog, script_id: Text, taken_off: [Text]) -> Kb {
  catalog.weight(loaded_after(page, script_id, taken_off))
}

// Whether leaving just this offer's script on, beside those that are `loaded`, would put the page
// over.
fn is_needed(page: PageKind, catalog: Catalog, loaded: [Text], offer: Offer) -> Bool {
  claim result == (catalog.exact_weight(loaded + [offer.script_id]) > page.limit)

  catalog.weight(loaded + [offer.script_id]) > page.limit
}

// The newest of other teams' offers that the trade could do without. `team` is the one that asked.
pub fn unneeded(
  page: PageKind,
  catalog: Catalog,
  script_id: Text,
  team: Team,
  used: [Offer],
) -> Offer? {
  spec after = loaded_after(page, script_id, scripts_of(used))
  claim (result is none) == every offer in used {
    offer.team == team or catalog.exact_weight(after + [offer.script_id]) > page.limit
  }

  loaded = loaded_after(page, script_id, scripts_of(used))
  used.last_where(it => it.team != team and not is_needed(page, catalog, loaded, it))
}

// What the desk suggests, of the scripts that are `offered`, which are oldest first. If all
// together aren't enough, each is needed, so it keeps them all. With `withdrawn`, it's what would
// come of withdrawing those first, after which the request may no longer need every offer.
pub fn propose(
  page: PageKind,
  catalog: Catalog,
  script_id: Text,
  team: Team,
  offered: [Text],
  withdrawn: [Text] = [],
) -> Trade {
  files = catalog.narrowed_to(page.loaded() + [script_id])
  lightest = files.files(loaded_after(page, script_id, offered + withdrawn))
  own = Set.of(page.placements.filter(it => it.sponsor == team).map(it => it.script_id))

  // A screen asks for a proposal in each row, so this doesn't weigh the page again for each offer.
  var weight = lightest.total(), helper_ids = Set.of(lightest.helpers.map(it => it.id))
  var used = List<Text>()
  for id in reverse offered {
    if withdrawn.has(id) { continue }
    script = files.script(id) else panic("an offered script is on its page")
    more = files.helpers.filter(it => script.helper_ids.has(it.id) and not helper_ids.has(it.id))
    if_left_on = weight + Kb(script.size) + more.sum(it => Kb(it.size))
    if own.has(id) or if_left_on > page.limit {
      used.push(id)
    } else {
      weight = if_left_on
      for it in more { helper_ids.add(it.id) }
    }
  }

  Trade(page, files, script_id, used.reversed() + withdrawn)
}

pub fn net_in_words(net: Kb) -> Text {
  if net < 0.0 { "Frees {kb(-net)}" } else { "Adds {kb(net)}" }
}

expect net_in_words(-10.0) == "Frees 10 kB" and net_in_words(0.0) == "Adds 0 kB"
