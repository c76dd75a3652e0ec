// An invitation carries a role, so it's one of the two ways to become an engineer.
import calls { ExportCall }
import test_tabs
import server/scenarios { TestClient, anonymous, checkpoint, wait }
import ../share/roles { Role }
import ./account { joined, mailed_code, signed_in }
import ./main { play }
import ./people { id_of, invited }
import ./races { race }
import ./reset

with scenarios

// Returns the code in the link that Ann is mailed.
fn invite_ann(staff: TestClient, role: Role) -> Text {
  since = checkpoint()
  staff.send(Server.people.invite("Ann", "ann@example.com", role))
  mailed_code("ann", since)
}

fn accepting(code: Str) -> ExportCall<()> { Server.reset.set_password(code, "a-password") }

fn role_of(person: TestClient) -> Role { person.send(Server.account.me()).role }

test "canceling an invitation ends its link, and its role doesn't go with the address"
    with test_tabs {
  play(() => {
    lead = signed_in("admin")
    code = invite_ann(lead, :engineer)
    office = lead.open_tab("/people")
    office.click("Change ann@example.com")
    office.click("Cancel the invitation")
    expect lead.send(Server.people.list()).map(it => it.email) == ["admin@example.com"]
    expect anonymous().send(accepting(code)) fails _

    ann = joined("ann")
    expect role_of(ann) is :waiting
    expect anonymous().send(accepting(code)) fails _
  })
}

test "an invitation is only canceled by someone who could have sent it" {
  (role, invited_as) =
    (each(Role.editorial, Role.engineer), each(Role.audience, Role.engineer, Role.lead))
  play(() => {
    (lead, (bo, _)) = (signed_in("admin"), invited("bo", role))
    code = invite_ann(lead, invited_as)
    canceling = Server.people.withdraw(id_of(lead, "ann"))
    if role is :engineer and invited_as is :audience {
      bo.send(canceling)
      expect anonymous().send(accepting(code)) fails _
    } else {
      expect bo.send(canceling) fails e and e.kind is :forbidden
      anonymous().send(accepting(code))
      expect role_of(signed_in("ann")) == invited_as
    }
  })
}

test "a late cancellation doesn't remove someone who has accepted" {
  play(() => {
    (ann, id) = invited("ann", :engineer)
    expect signed_in("admin").send(Server.people.withdraw(id)) fails e and e.code == "in_use"
    expect ann.send(Server.account.me()) == account.Me { name: "ann", role: :engineer }
  })
}

test "a second invitation replaces the first one's link and role" {
  play(() => {
    lead = signed_in("admin")
    (first, second) = (invite_ann(lead, :lead), invite_ann(lead, :audience))
    expect anonymous().send(accepting(first)) fails _
    anonymous().send(accepting(second))
    expect role_of(signed_in("ann")) is :audience
  })
}

test "an engineer can't use an invitation to change an equal, or someone who has accepted" {
  play(() => {
    ((eve, _), (bo, _)) = (invited("eve", :engineer), invited("bo", :editorial))
    code = invite_ann(signed_in("admin"), :engineer)
    expect invite_ann(eve, :audience) fails e and e.kind is :forbidden
    expect eve.send(Server.people.invite("Bo", "bo@example.com", :audience)) fails e
      and e.code == "taken"
    anonymous().send(accepting(code))
    expect role_of(signed_in("ann")) is :engineer and role_of(bo) is :editorial
  })
}

test "an invitation's link doesn't let in someone who's disabled, or a week late" {
  is_late = each(false, true)
  play(() => {
    lead = signed_in("admin")
    code = invite_ann(lead, :engineer)
    if is_late {
      wait(169h)
    } else {
      lead.send(Server.people.set_disabled(id_of(lead, "ann"), true))
    }

    expect anonymous().send(accepting(code)) fails _
    expect anonymous().send(Server.account.sign_in("ann@example.com", "a-password")) fails _
  })
}

test "a lead who has been removed can't come back by an invitation that they sent" {
  is_disabled = each(false, true)
  play(() => {
    (lead, (bo, bo_id)) = (signed_in("admin"), invited("bo", :lead))
    code = invite_ann(bo, :lead)
    if is_disabled {
      lead.send(Server.people.set_disabled(bo_id, true))
    } else {
      lead.send(Server.people.set_role(bo_id, :editorial))
    }

    expect anonymous().send(accepting(code)) fails _
    expect not lead.send(Server.people.list()).any(it => it.is_invited)
    expect role_of(joined("ann")) is :waiting
  })
}

test "no invitation is left from a lead who is removed just as they send it" {
  is_disabled = each(false, true)
  play(() => {
    (lead, (bo, bo_id)) = (signed_in("admin"), invited("bo", :lead))
    inviting = Server.people.invite("Ann", "ann@example.com", :lead)
    removing = if is_disabled {
      Server.people.set_disabled(bo_id, true)
    } else {
      Server.people.set_role(bo_id, :engineer)
    }

    race(bo.new_call(inviting), lead.new_call(removing), _ => {
      expect not lead.send(Server.people.list()).any(it => it.is_invited)
    })
  })
}

test "an invitee who is disabled doesn't keep their sender from being removed" {
  play(() => {
    (lead, (bo, bo_id)) = (signed_in("admin"), invited("bo", :lead))
    _ = invite_ann(bo, :lead)
    for id in [id_of(lead, "ann"), bo_id] { lead.send(Server.people.set_disabled(id, true)) }
    expect not lead.send(Server.people.list()).any(it => it.is_invited)
  })
}

// ## Any order of invitations and removals

type Sender = bo | cy
type Guest = ann | dee

type Step =
  | invite(Sender, Guest, Role)
  | set_role(Sender, Role)
  | set_disabled(Sender, Bool)
  | accept(Guest)

type Steps = List<Step> where it.size <= 8

// `stands` says that nothing has been taken from its sender since they sent it.
data Link { sender: Sender, code: Text, stands: Bool = true }

fn forfeit(edit links: Map<Guest, Link>, sender: Sender) {
  for guest in links.keys() {
    if edit links.get(guest) is some(link) and link.sender == sender { link.stands = false }
  }
}

// Both senders start as leads who have invited someone, and every link is tried at the end.
fn play_steps(steps: [Step]) {
  opening: List<Step> = [:invite(:bo, :ann, :lead), :invite(:cy, :dee, :audience)]
  play(() => {
    lead = signed_in("admin")
    var senders = Map.of(Sender.all, it => (it, invited(it.name, :lead).0))
    var held = Map.of(Sender.all, it => (it, Role.lead))
    var links = Map<Guest, Link>(), arrived = Set<Guest>()
    for step in opening + steps + Guest.all.map(it => Step.accept(it)) {
      match step {
        :invite(sender, guest, role) => {
          since = checkpoint()
          inviting = Server.people.invite(guest.name, "{guest.name}@example.com", role)
          if senders[sender].post_call(inviting).status() == 200 {
            links[guest] = Link { sender, code: mailed_code(guest.name, since) }
          }
        }
        :set_role(sender, role) => {
          lead.send(Server.people.set_role(id_of(lead, sender.name), role))
          if role.rank < held[sender].rank { forfeit(edit links, sender) }
          held[sender] = role
        }
        :set_disabled(sender, is_disabled) => {
          lead.send(Server.people.set_disabled(id_of(lead, sender.name), is_disabled))
          if is_disabled {
            forfeit(edit links, sender)
          } else {
            senders[sender] = signed_in(sender.name)
          }
        }
        :accept(guest) => {
          link = links.swap_remove(guest) else continue
          expect (anonymous().post_call(accepting(link.code)).status() == 200) == link.stands
          if link.stands { arrived.add(guest) }
        }
      }
    }

    // Whoever has accepted stays, whatever became of the person who invited them.
    everyone = lead.send(Server.people.list())
    for guest in Guest.all {
      expect everyone.any(it => it.name == guest.name) == arrived.has(guest)
    }
  })
}

test "a link works until its latest sender is demoted or disabled, and no longer" (steps: Steps) {
  play_steps(steps)
}

test "a link ends with its own sender's standing, and not with anyone else's" {
  steps: List<Step> = each(
    [:set_role(:bo, :engineer)],
    [:set_role(:bo, :lead), :set_disabled(:bo, false)],
    [:set_disabled(:bo, true), :set_disabled(:bo, false)],
    [:invite(:cy, :ann, :lead), :set_disabled(:bo, true)],
    [:invite(:cy, :ann, :lead), :set_disabled(:cy, true)],
    [:accept(:ann), :set_disabled(:bo, true)],
    [:set_role(:bo, :engineer), :invite(:bo, :ann, :editorial), :set_role(:bo, :lead)],
  )

  play_steps(steps)
}
