import test_tabs { open_tab }
import server/scenarios { TestClient, anonymous, becomes_true, checkpoint, wait }
import ../share/roles { Role }
import ./account { join_by_form, joined, mailed_code, signed_in }
import ./main { play }
import ./people
import ./races { race }
import ./reset
import ./pages

// Returns someone whom the lead has invited, and their account's id.
pub fn invited(name: Str, role: Role = :editorial) -> (TestClient, Text) {
  (admin, since) = (signed_in("admin"), checkpoint())
  admin.send(Server.people.invite(name, "{name}@example.com", role))
  anonymous().send(Server.reset.set_password(mailed_code(name, since), "a-password"))
  (signed_in(name), id_of(admin, name))
}

pub fn id_of(staff: TestClient, name: Str) -> Text {
  everyone = staff.send(Server.people.list())
  copy (everyone.first_where(it => it.email == "{name}@example.com") else panic("not listed")).id
}

test "a lead invites an engineer, demotes them, and disables them" with scenarios, test_tabs {
  play(() => {
    (office, since) = (signed_in("admin").open_tab("/"), checkpoint())
    office.click("People")
    office.click("Invite someone")
    office.type("Their name", "ann")
    office.type("Their email", "ann@example.com")
    office.type("Their role", "Engineer")
    office.click("Invite")
    anonymous().send(Server.reset.set_password(mailed_code("ann", since), "a-password"))

    ann = signed_in("ann")
    expect ann.send(Server.people.list()).size == 2
    office.click("Change ann@example.com")
    office.click("Audience")
    expect ann.send(Server.people.list()) fails e and e.kind is :forbidden
    office.click("Change ann@example.com")
    office.click("Disable")
    expect ann.send(Server.people.list()) fails e and e.kind is :signed_out
  })
}

test "an engineer can't make another, or change their equals or a lead" with scenarios {
  play(() => {
    ((ann, _), _) = (invited("ann", :engineer), invited("bo", :engineer))
    inviting = Server.people.invite("cy", "cy@example.com", :engineer)
    expect ann.send(inviting) fails e and e.kind is :forbidden
    for person in ann.send(Server.people.list()) {
      expect ann.send(Server.people.set_disabled(person.id, true)) fails e and e.kind is :forbidden
    }
  })
}

test "a lead can disable another, even the first, but not themselves" with scenarios {
  play(() => {
    ((ann, ann_id), first) = (invited("ann", :lead), signed_in("admin"))
    ann.send(Server.people.set_disabled(id_of(ann, "admin"), true))
    expect first.send(Server.people.list()) fails e and e.kind is :signed_out
    expect ann.send(Server.people.set_disabled(ann_id, true)) fails e and e.kind is :forbidden
  })
}

test "someone who joins sees nothing until an engineer puts them on a team" with scenarios {
  play(() => {
    ((eve, _), ann) = (invited("eve", :engineer), joined("ann"))
    expect ann.send(Server.pages.website()) fails e and e.code == "no_team"

    ann_id = id_of(eve, "ann")
    expect ann.send(Server.people.set_role(ann_id, :audience)) fails e and e.kind is :forbidden
    expect eve.send(Server.people.set_role(ann_id, :engineer)) fails e
      and e.message == "Only a lead engineer can make someone an engineer."

    eve.send(Server.people.set_role(ann_id, :audience))
    expect ann.send(Server.pages.website()).pages.is_empty()
  })
}

test "a newcomer's page opens up once they're put on a team" with scenarios, test_tabs {
  play(() => {
    tab = open_tab("/")
    join_by_form(tab, "ann")
    expect tab.is_visible("You're nearly in")
    office = signed_in("admin").open_tab("/people")
    office.click("Change ann@example.com")
    office.click("Editorial")
    expect becomes_true(30s, () => tab.is_visible("The engineers haven't set up any pages yet."))
    expect not tab.is_visible("People")
  })
}

test "people are found by their role, in the words that the screen has for it"
    with scenarios, test_tabs {
  role = each(Role.all)
  play(() => {
    _ = invited("ann", role)
    office = signed_in("admin").open_tab("/people")
    office.type("Search", role.label)
    wait(1s)
    expect office.is_visible("ann@example.com")
    expect office.is_visible("admin@example.com") == role.is_engineer()
  })
}

// This is written from the table in NOTES.md, and not from the ranks.
table may_change(caller: Role, target: Role) -> Bool {
  :lead     | _                  => true
  :engineer | :engineer or :lead => false
  :engineer | _                  => true
  _         | _                  => false
}

fn listed(lead: TestClient, id: Str) -> Person {
  lead.send(Server.people.list()).first_where(it => it.id == id) else panic("not listed")
}

test "each role can give, take and disable just the roles that it should" with scenarios {
  role = each(Role.all)
  play(() => {
    (lead, (ann, ann_id), (_, bo_id)) = (signed_in("admin"), invited("ann", role), invited("bo"))
    for target in Role.all {
      for given in Role.all {
        lead.send(Server.people.set_role(bo_id, target))
        is_allowed = may_change(role, target) and may_change(role, given)
        status = ann.post_call(Server.people.set_role(bo_id, given)).status()
        expect status == if is_allowed { 200 } else { 403 }
        expect listed(lead, bo_id).role == if is_allowed { given } else { target }
      }

      lead.send(Server.people.set_role(bo_id, target))
      if role.is_engineer() {
        expect listed(ann, bo_id).may_change == may_change(role, target)
      }

      for is_disabled in [true, false] {
        _ = ann.post_call(Server.people.set_disabled(bo_id, is_disabled))
        expect (listed(lead, bo_id).is_disabled == is_disabled) == may_change(role, target)
        lead.send(Server.people.set_disabled(bo_id, is_disabled))
      }

      // Nobody changes their own role.
      if target != role {
        expect ann.send(Server.people.set_role(ann_id, target)) fails e and e.kind is :forbidden
      }

      status =
        ann.post_call(Server.people.invite("New", "{target.name}@example.com", target)).status()
      expect status == if may_change(role, target) { 200 } else { 403 }
    }
  })
}

test "of two leads who demote each other at once, one is left" with scenarios {
  play(() => {
    (first, (ann, ann_id)) = (signed_in("admin"), invited("ann", :lead))
    first_id = id_of(ann, "admin")
    demoting_ann = first.new_call(Server.people.set_role(ann_id, :editorial))
    demoting_first = ann.new_call(Server.people.set_role(first_id, :editorial))
    race(demoting_ann, demoting_first, _ => {
      expect [first, ann].count(it => it.send(Server.account.me()).role is :lead) == 1
    })
  })
}
