import ./catalog { Helper, Script }
import ./page_kinds { Placement }
import ./sizes { FileSize, Limit }

const paper = Catalog {
  scripts: [
    Script { id: "ads", name: "Ads", size: 60.0, helper_ids: ["consent"] },
    Script { id: "comments", name: "Comments", size: 25.0, helper_ids: ["react"] },
    Script { id: "poll", name: "Poll", size: 10.0, helper_ids: ["react"] },
    Script { id: "video", name: "Video", size: 50.0, helper_ids: ["react", "consent"] },
    Script { id: "map", name: "Map", size: 20.0 },
    Script { id: "chart", name: "Chart", size: 30.0 },
  ],
  helpers: [
    Helper { id: "react", name: "React", size: 40.0 },
    Helper { id: "consent", name: "Consent", size: 12.5 },
  ],
}

const ads = Offer { id: "1", script_id: "ads", team: :advertising, request_id: "" }
const comments = Offer { id: "2", script_id: "comments", team: :audience, request_id: "" }
const poll = Offer { id: "3", script_id: "poll", team: :editorial, request_id: "" }

fn page_with(scripts: [Offer], limit: Limit) -> PageKind {
  placements =
    scripts.map(it => Placement { script_id: it.script_id, sponsor: it.team, request_id: it.id })
  PageKind { id: "page", name: "Page", limit, placements }
}

// What's proposed for Editorial's request, on a page that weighs 147.5 kB.
fn proposed(script_id: Text, offers: [Offer], limit: Limit = 150.0) -> Trade {
  propose(page_with([ads, comments, poll], limit), paper, script_id, :editorial, scripts_of(offers))
}

test "a helper is freed with its last script, unless the new one needs it" {
  expect proposed("video", [ads]) == Trade { taken_off: ["ads"], net: -10.0, room_after: 12.5 }
  expect proposed("chart", [poll, comments])
    == Trade { taken_off: ["poll", "comments"], net: -45.0, room_after: 47.5 }
}

test "of two offers that are each enough, the older is used" {
  expect proposed("map", [comments, ads]).taken_off == ["comments"]
  expect proposed("map", [ads, comments]).taken_off == ["ads"]
}

test "the team's own offer is used though it isn't needed, and another's isn't" {
  expect proposed("video", [poll, comments, ads]).taken_off == ["poll", "ads"]
  expect proposed("map", [ads, poll], limit: 300.0).taken_off == ["poll"]
}

test "an offer isn't needed if the page would be exactly full without it" {
  expect proposed("map", [ads], limit: 167.5) == Trade { taken_off: [], net: 20.0, room_after: 0.0 }
  expect proposed("map", [ads], limit: 167.4).taken_off == ["ads"]
}

test "offers that aren't enough are all shown, with the shortfall" {
  expect proposed("video", [poll, comments])
    == Trade { taken_off: ["poll", "comments"], net: 15.0, room_after: -12.5 }
}

// ## On generated pages
// There are so few sizes and helpers that ties and shared helpers are common.

table Bulk | size: FileSize {
  small    | 10.0
  medium   | 20.0
  large    | 50.0
}

table Library | size: FileSize {
  react       | 40.0
  consent     | 10.0
}

data Drawn { bulk: Bulk, needs: List<Library>, team: Team, is_offered: Bool }

fn downloaded(scripts: [Drawn]) -> Kb {
  scripts.sum(it => Kb(it.bulk.size))
    + Library.all.filter(library => scripts.any(it => it.needs.has(library))).sum(it => Kb(it.size))
}

test "a proposal can be approved whenever any choice can" (
  wanted: Drawn,
  placed: List<Drawn>,
  tens: u8,
) {
  all = placed + [wanted]
  catalog = Catalog {
    scripts: List.filled_by(all.size, i => Script {
      id: "{i}",
      name: "S",
      size: all[i].bulk.size,
      helper_ids: all[i].needs.map(it => Text(it.name)),
    }),
    helpers: Library.all.map(it => Helper { id: it.name, name: "H", size: it.size }),
  }

  scripts = List.filled_by(placed.size, i => Offer {
    id: "{i}",
    script_id: "{i}",
    team: placed[i].team,
    request_id: "",
  })

  limit = Limit.of(max(downloaded(all) - Kb.units(Int(tens) % 16 * 100), Kb.units(0))) else return
  (page, new_id) = (page_with(scripts, limit), "{placed.size}")
  positions = List.filled_by(placed.size, i => i)
  offers = positions.filter(i => placed[i].is_offered).map(i => scripts[i])
  trade = propose(page, catalog, new_id, wanted.team, scripts_of(offers))
  used = trade.offers_used(offers)
  staying = positions.filter(i => not used.has(scripts[i])).map(i => placed[i]) + [wanted]

  expect trade.net == downloaded(staying) - downloaded(placed)
  expect trade.room_after == Kb(limit) - downloaded(staying)
  expect trade.fits() == (downloaded(placed.filter(it => not it.is_offered) + [wanted]) <= limit)
  expect if not trade.fits() { used == offers }
  expect trade.taken_off == scripts_of(used)

  // Going from the newest, another team's script stays on if it fits beside those that stay so far.
  var kept = placed.filter(it => not it.is_offered) + [wanted]
  for i, it in reverse placed {
    if not it.is_offered or it.team == wanted.team { continue }
    stays = downloaded(kept + [it]) <= limit
    expect used.has(scripts[i]) != stays
    if stays { kept.push(it) }
  }

  expect unneeded(page, catalog, new_id, wanted.team, used) is none
  for i, it in placed {
    is_used = used.has(scripts[i])
    if it.team == wanted.team {
      expect is_used == it.is_offered
    } else if is_used {
      expect it.is_offered and downloaded(staying + [it]) > limit
    }
  }
}
