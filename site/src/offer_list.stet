// A request's offers, and the trade that would come of using some of them.
import ../../share/catalog { Catalog, Script }
import ../../share/page_kinds { Offer, PageKind }
import ../../share/teams { Team }
import ../../share/trades { Trade, net_in_words }
import ./quote { Verdict }
import ./weight_bar { TeamTag, TradeBar }

// `team` is the one that asked. `on.choose` is given the ids of the offers to use.
pub view OfferList(
  offers: List<Offer>,
  used: List<Offer>,
  catalog: Catalog,
  team: Team,
  may_choose: Bool,
  on.choose: List<Text>,
) {
  <ul class="offers">
    for offer in offers {
      name = catalog.script(offer.script_id)?.name else panic("an offered script is on its page")
      is_used = used.has(offer)
      <li class="row">
        if may_choose {
          <label>
            <input
              type="checkbox"
              aria-label="Use the offer of {name}"
              checked={is_used}
              disabled={offer.team == team}
              on.change={
                others = used.map(it => it.id).filter(id => id != offer.id)
                on.choose(if checked { others + [offer.id] } else { others })
              }
            />
            <b>{name}</b>
          </label>
        } else {
          <b>{name}</b>
        }
        <TeamTag team={offer.team}/>
        <span class="end muted">
          if offer.team == team {
            "Comes off, as a replacement"
          } else if is_used {
            "Comes off"
          } else {
            "Stays on"
          }
        </span>
      </li>
    }
  </ul>
}

pub view TradeFigures(page: PageKind, catalog: Catalog, script: Script, trade: Trade) {
  <div class="row trade" role="status">
    <p>
      if trade.taken_off.is_empty() { "With nothing taken off: " } else { "As a trade: " }
      <b>{net_in_words(trade.net)}</b>
    </p>
    <span class="end"><Verdict room_after={trade.room_after}/></span>
  </div>
  <TradeBar page={page} catalog={catalog} script={script} trade={trade}/>
}
