import test_tabs
import server/scenarios { anonymous, checkpoint, wait }
import ./drafts
import ./estimates
import ./helpers/accounts { id_of, invited, mailed_code, signed_in }
import ./helpers/staff_work { add_line }
import ./helpers/yards { busy_rising_yard }
import ./main { play }
import ./people
import ./reset
import ./roles { Role }

test "a director invites someone as staff, demotes them, and disables them"
    with scenarios, test_tabs {
  play(() => {
    (office, since) = (signed_in("director").open_tab("/people"), checkpoint())
    office.click("Invite someone")
    office.type("Their name", "ann")
    office.type("Their email", "ann@example.com")
    office.type("Their role", "staff")
    office.click("Invite")
    anonymous().send(Server.reset.set_password(mailed_code("ann", since), "a-password"))

    ann = signed_in("ann")
    expect ann.send(Server.people.list()).size == 2
    add_line(ann, "MER")
    wait(3s)
    office.click("Manage ann@example.com")
    office.click("Change role or line")
    office.type("Their role", "customer")
    office.click("Save")
    expect office.is_visible("Choose the shipping line that they work for.")
    office.type("Their shipping line", "MER")
    office.click("Save")
    expect ann.send(Server.account.me()).company == "Merlion Line"
    expect ann.send(Server.people.list()) fails e and e.kind is :forbidden
    office.click("Manage ann@example.com")
    office.click("Disable")
    expect ann.send(Server.people.list()) fails e and e.kind is :signed_out
  })
}

test "staff can't give a role, or change their equals or a director" with scenarios {
  play(() => {
    ((ann, _), _) = (invited("ann", :staff), invited("bo", :staff))
    add_line(ann, "MER")
    inviting = Server.people.invite("cy", "cy@example.com", :staff, none)
    expect ann.send(inviting) fails e and e.kind is :forbidden
    for person in ann.send(Server.people.list()) {
      demotion = Edit.of(person.standing, Standing { role: :customer, line: "MER" })
      expect ann.send(Server.people.set_standing(person.id, demotion)) fails e
        and e.kind is :forbidden
      expect ann.send(Server.people.set_disabled(person.id, true)) fails e and e.kind is :forbidden
    }
  })
}

test "a director can disable another, even the first, but not themselves" with scenarios {
  play(() => {
    ((ann, ann_id), first) = (invited("ann", :director), signed_in("director"))
    ann.send(Server.people.set_disabled(id_of(ann, "director"), true))
    expect first.send(Server.people.list()) fails e and e.kind is :signed_out
    expect ann.send(Server.people.set_disabled(ann_id, true)) fails e and e.kind is :forbidden
  })
}

test "staff can move a customer to another line, but can't promote them" with scenarios {
  play(() => {
    ((sam, _), (ann, ann_id)) = (invited("sam", :staff), invited("ann"))
    add_line(sam, "KES")
    at_merlion = Standing { role: :customer, line: "MER" }
    promotion = Edit.of(at_merlion, Standing { role: each(:staff, :director), line: none })
    expect sam.send(Server.people.set_standing(ann_id, promotion)) fails e
      and e.message == "Only a director can give out roles."
    move = Edit.of(at_merlion, Standing { role: :customer, line: "KES" })
    expect ann.send(Server.people.set_standing(ann_id, move)) fails e and e.kind is :forbidden
    _ = sam.send(Server.people.set_standing(ann_id, move))
    expect ann.send(Server.account.me()).company == "Kestrel"
  })
}

test "someone who is moved or demoted at once loses sight of what they could see" with scenarios {
  play(() => {
    (director, role) = (busy_rising_yard(), each(Role.customer, :staff))
    (ann, ann_id) = invited("ann", role)
    expect ann.send(Server.estimates.for_stay("MER-0001", none)) succeeds

    was = Standing { role, line: if role is :customer { "MER" } else { none } }
    move = Edit.of(was, Standing { role: :customer, line: "KES" })
    _ = director.send(Server.people.set_standing(ann_id, move))
    expect ann.send(Server.estimates.for_stay("KES-0001", none)) succeeds
    expect ann.send(Server.estimates.for_stay("MER-0001", none)) fails e and e.kind is :not_found
    expect ann.send(Server.drafts.list()) fails e and e.kind is :forbidden
  })
}

test "a customer can't be given the terminal, or a line that doesn't exist" with scenarios {
  play(() => {
    (director, (_, ann_id)) = (signed_in("director"), invited("ann"))
    line = Text(each(state.terminal, "XYZ"))
    move = Edit.of(Standing { role: :customer, line: "MER" }, Standing { role: :customer, line })
    refusal = "Choose the shipping line that they work for."
    expect director.send(Server.people.set_standing(ann_id, move)) fails e and e.message == refusal
    expect director.send(Server.people.invite("bo", "bo@example.com", :customer, line)) fails e
      and e.message == refusal
  })
}
