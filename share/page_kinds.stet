// A kind of page, such as the front page or an article, and the scripts that are on it.
import json { Json }
import ./catalog { Catalog, Files }
import ./sizes { Kb, Limit }
import ./teams { Team }
import ./words { Description, Name }

// A script that's on a page, with the team that asked for it and their request.
pub data Placement { key script_id: Text, sponsor: Team, request_id: Text }

// A sponsor's word that its script may come off the page, if that waiting request's goes on.
pub data Offer { key id: Text, script_id: Text, team: Team, request_id: Text }

pub data PageKind {
  key id: Text,
  name: Name,
  description: Description = "",
  limit: Limit,
  placements: List<Placement> = [],
  offers: List<Offer> = [],  // Those that still stand, oldest first.
}

// Everyone on a team may see all of this, so it's sent to the page as it's saved.
pub PageKind is Json

// The ids of its scripts.
pub fn PageKind.loaded(self) -> List<Text> {
  claim every id: Text {
    result.has(id) == any placement in @placements { placement.script_id == id }
  }

  @placements.map(placement => placement.script_id)
}

pub fn PageKind.placement(self, script_id: Str) -> Placement? {
  @placements.first_where(placement => placement.script_id == script_id)
}

pub fn PageKind.offers_to(self, request_id: Str) -> List<Offer> {
  @offers.filter(offer => offer.request_id == request_id)
}

// The page as it is once that request has stopped waiting.
pub fn PageKind.without_offers_to(self, request_id: Str) -> PageKind {
  PageKind { ..self, offers: @offers.filter(offer => offer.request_id != request_id) }
}

pub fn PageKind.weight(self, catalog: Catalog) -> Kb { catalog.weight(@loaded()) }

pub fn PageKind.room(self, catalog: Catalog) -> Kb { Kb(@limit) - @weight(catalog) }

pub fn PageKind.fits(self, catalog: Catalog) -> Bool {
  // The rules and the mutations both call this, so only this claim would notice a mistake in it.
  claim result == (catalog.exact_weight(@loaded()) <= @limit)

  @weight(catalog) <= @limit
}

// How far it's over its limit, or 0 if it fits.
pub fn PageKind.excess(self, catalog: Catalog) -> Kb {
  claim result == max(catalog.exact_weight(@loaded()) - Kb(@limit), Kb.units(0))

  max(-@room(catalog), Kb.units(0))
}

// The page as it would be if these scripts were withdrawn, which ends any offers of them.
pub fn PageKind.without(self, script_ids: [Text]) -> PageKind {
  claim result.limit == @limit
  claim if @placements.all_distinct(it => it.script_id) {
    result.placements.all_distinct(it => it.script_id)
  }

  claim if @offers.all_distinct(it => (it.request_id, it.script_id)) {
    result.offers.all_distinct(it => (it.request_id, it.script_id))
  }

  claim every id: Text {
    result.loaded().has(id) == (@loaded().has(id) and not script_ids.has(id))
  }

  PageKind {
    ..self,
    placements: @placements.filter(it => not script_ids.has(it.script_id)),
    offers: @offers.filter(it => not script_ids.has(it.script_id)),
  }
}

// What the page would stop loading if these scripts were withdrawn together. That can be more than
// the sum of what each frees alone, since they may be the last to need a helper.
pub fn PageKind.freed_by(self, catalog: Catalog, script_ids: [Text]) -> Files {
  claim catalog.exact_weight(@without(script_ids).loaded())
    == catalog.exact_weight(@loaded()) - result.exact_total()

  // A helper is freed exactly when the page loads it, and no remaining script needs it.
  claim every helper in catalog.helpers {
    result.helpers.has(helper)
      == (catalog.is_wanted(@loaded(), helper)
        and not catalog.is_wanted(@without(script_ids).loaded(), helper))
  }

  catalog.difference(@without(script_ids).loaded(), @loaded())
}

// What a script would cost on one page. `room_after` is negative if it doesn't fit.
pub data Quote { added: Files, room_after: Kb }

pub fn Quote.fits(self) -> Bool { @room_after >= 0.0 }

pub fn PageKind.quote(self, catalog: Catalog, script_id: Text) -> Quote {
  spec weight_after = catalog.exact_weight(@loaded() + [script_id])
  claim catalog.exact_weight(@loaded()) + result.added.exact_total() == weight_after
  claim result.room_after == Kb(@limit) - weight_after
  claim result.fits() == (weight_after <= @limit)

  // Nobody is charged for a helper that the page loads already.
  claim every helper in catalog.helpers {
    if catalog.is_wanted(@loaded(), helper) { not result.added.helpers.has(helper) }
  }

  // What's listed as added is this script, and the helpers that the page would only then need.
  claim every script in catalog.scripts {
    result.added.scripts.has(script) == (script.id == script_id and not @loaded().has(script_id))
  }

  claim every helper in catalog.helpers {
    result.added.helpers.has(helper)
      == (catalog.is_wanted([script_id], helper) and not catalog.is_wanted(@loaded(), helper))
  }

  with_script = @loaded() + [script_id]
  Quote {
    added: catalog.difference(@loaded(), with_script),
    room_after: Kb(@limit) - catalog.weight(with_script),
  }
}
