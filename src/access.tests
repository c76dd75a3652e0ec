import server/access_test { Customer }
import server/scenarios { anonymous }
import server/two_worlds
import ./account { joined, signed_in }
import ./main { play }
import ./people { invited }

// This finds each export by itself, and fails if it lets in someone whom the set-up says to refuse.
// Everyone works on one newspaper, so there are no customers to keep apart.
test "each route refuses those who may not use it" with scenarios {
  set_time_limit(5m)
  access_test.run(play, set_up_users, [:shared("/*")])
}

// This plays a scene twice, changing only a secret, and fails if any route then sends an outsider
// something different.
test "only engineers can tell what a member's email address is" with scenarios {
  set_time_limit(5m)
  two_worlds.run(play, worlds => {
    (lead, (bo, _)) = (signed_in("admin"), invited("bo"))
    _ = worlds.secretly_either(
      owner: lead,
      outsiders: [bo, anonymous()],
      () => lead.post_call(Server.people.invite("Ann", "ann@example.com", :audience)),
      () => lead.post_call(Server.people.invite("Ann", "amy@example.com", :audience)),
    )
  })
}

// These list what may be used after `except`, so that a route that's added later is refused too.
const needs_a_team =
  "/_calls/* except /_calls/account/* /_calls/reset/* /_calls/session /_calls/sign_out"

const needs_an_engineer = "{needs_a_team} /_calls/pages/website /_calls/pages/one /_calls/history/* /_calls/inbox/* /_calls/requests/* /_calls/decisions/withdraw"

// This is called for each of two users, on one server.
fn set_up_users(name: Str) -> Customer {
  (lead, (desk, _)) = (signed_in("admin"), invited(name))
  (newcomer, signed_out) = (joined("new-{name}"), invited("old-{name}").0)
  expect signed_out.post("/_calls/sign_out", "").status() == 204
  (leaver, leaver_id) = invited("left-{name}", :engineer)
  lead.send(Server.people.set_disabled(leaver_id, true))
  Customer {
    people: [copy desk],
    staff: [lead],
    staff_only: ["/_calls/people/*"],
    refused: [
      (desk, needs_an_engineer),
      (newcomer, needs_a_team),
      (signed_out, needs_a_team),
      (leaver, needs_a_team),
    ],
  }
}
