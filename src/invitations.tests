// An invitation ends when its sender is disabled or given a lower role. Raising an invitee's role
// counts as sending it.
import calls { Edit }
import tasks
import test_tabs { css }
import server/scenarios { TestClient, anonymous, checkpoint, kill, start }
import ./account
import ./helpers/accounts { invited, mailed_code, signed_in }
import ./helpers/staff_work { add_line }
import ./main { play }
import ./people { Standing }
import ./reset
import ./roles { Role }

fn inviting(name: Str, role: Role) -> calls.ExportCall<()> {
  Server.people.invite(name, "{name}@example.com", role, "MER")
}

// Returns the code in the link.
fn send_invitation(sender: TestClient, name: Str, role: Role) -> Text {
  since = checkpoint()
  sender.send(inviting(name, role))
  mailed_code(name, since)
}

// Returns whether the link worked.
fn accept(code: Str) -> Bool {
  reply = anonymous().post_call(Server.reset.set_password(code, "a-password"))
  expect reply.status() == 200 or reply.text_at("code") == "bad-link"
  reply.status() == 200
}

test "a director who is disabled or demoted can't come back by an invitation of theirs"
    with scenarios, test_tabs {
  play(() => {
    ((dee, _), (sam, _)) = (invited("dee", :director), invited("sam", :staff))
    add_line(sam, "MER")
    second_address = send_invitation(dee, "alias", :director)
    _ = send_invitation(dee, "ann", :customer)
    sent_again = send_invitation(sam, "ann", :customer)
    kill()
    start([])

    office = signed_in("director").open_tab("/people")
    office.click("Manage dee@example.com")
    is_disabled = each(true, false)
    if is_disabled {
      office.click("Disable")
      office.click("Manage dee@example.com")
      office.click("Enable")
    } else {
      office.click("Change role or line")
      office.type("Their role", "staff")
      office.click("Save")
    }

    expect not accept(second_address)
    expect office.texts(css("td small")).map(it => it.replace("@example.com", ""))
      == ["ann", "dee", "director", "sam"]
    expect accept(sent_again)
    expect signed_in("ann").send(Server.account.me()).company == "Merlion Line"
  })
}

test "an invitation becomes that of whoever raises its invitee's role" with scenarios {
  play(() => {
    ((dee, dee_id), (sam, sam_id)) = (invited("dee", :director), invited("sam", :staff))
    add_line(sam, "MER")
    add_line(sam, "KES")
    code = send_invitation(sam, "ann", :customer)

    // A move to another line isn't a raise.
    (is_raised, is_dee_disabled) = (each(true, false), each(true, false))
    standing = Standing { role: if is_raised { :director } else { :customer }, line: "KES" }
    ann = listing_of(dee, :ann)
    _ = dee.send(Server.people.set_standing(ann.id, Edit.of(ann.standing, standing)))

    disabled_id = if is_dee_disabled { dee_id } else { sam_id }
    signed_in("director").send(Server.people.set_disabled(disabled_id, true))
    expect accept(code) == (is_raised != is_dee_disabled)
  })
}

test "no invitation is left open by a director who is disabled as it's sent or accepted"
    with scenarios {
  play(() => {
    (director, (dee, dee_id)) = (signed_in("director"), invited("dee", :director))
    code = send_invitation(dee, "ann", :director)
    at_once = [
      dee.new_call(inviting("alias", :director)),
      anonymous().new_call(Server.reset.set_password(code, "a-password")),
      director.new_call(Server.people.set_disabled(dee_id, true)),
    ]
    replies = simulate(only: [], () => tasks.map_index(3, i => at_once[i].send()))

    everyone = director.send(Server.people.list())
    expect replies[2].status() == 200 and not everyone.any(it => it.is_invited)
    expect everyone.any(it => it.name == "ann") == (replies[1].status() == 200)
  })
}

// ## Drawn steps, beside a plain list of people

// The first two begin with accounts. The first director makes every change but the invitations.
type Name = dee | sam | ann | bo | cy
type Sender = Int where 0 <= it <= 5

type Step =
  | invite(sender: Sender, whom: Name, role: Role)
  | accept(Name)
  | set_role(Name, Role)
  | set_disabled(Name, Bool)

type Steps = List<Step> where 20 <= it.size <= 40

// `sender` is none once they've accepted.
data PlainPerson { name: Name, role: Role, is_disabled: Bool = false, sender: Text? = none }

// `codes` has each name's newest link, even if that has been withdrawn.
data PlainOffice { everyone: List<PlainPerson>, codes: Map<Text, Text> = Map() }

test "an invitation lasts just as long as its last sender's standing" (steps: Steps)
    with scenarios {
  set_time_limit(5m)
  play(() => {
    _ = invited("dee", :director)
    add_line(invited("sam", :staff).0, "MER")
    director = signed_in("director")
    var office = PlainOffice {
      everyone: [
        PlainPerson { name: :dee, role: :director },
        PlainPerson { name: :sam, role: :staff },
      ],
    }

    for step in steps + Name.all.map(name => Step.accept(name)) {
      office.take_step(director, step)
      office.expect_listed(director)
    }
  })
}

fn PlainOffice.take_step(edit self, director: TestClient, step: Step) {
  match step {
    :invite(sender, whom, role) => @invite(sender, whom, role)
    :accept(name) => {
      has_worked = accept(@codes.swap_remove(name.name) else return)
      expect has_worked == (@position_of(name) is not none)
      if @position_of(name) is some(at) { @everyone[at].sender = none }
    }
    :set_role(name, role) => {
      at = @position_of(name) else return
      person = listing_of(director, name)
      change = Edit.of(person.standing, Standing { role, line: "MER" })
      _ = director.send(Server.people.set_standing(person.id, change))
      if Int(role) > Int(@everyone[at].role) and @everyone[at].sender is not none {
        @everyone[at].sender = "director"
      }

      @everyone[at].role = role
      if Int(role) < Int(person.standing.role) { @everyone.retain(it => it.sender != name.name) }
    }
    :set_disabled(name, is_disabled) => {
      at = @position_of(name) else return
      director.send(Server.people.set_disabled(listing_of(director, name).id, is_disabled))
      @everyone[at].is_disabled = is_disabled
      if is_disabled {
        _ = @codes.swap_remove(name.name)  // Their own link ends too.
        @everyone.retain(it => it.sender != name.name)
      }
    }
  }
}

fn PlainOffice.invite(edit self, pick: Sender, whom: Name, wanted: Role) {
  able = @everyone.filter(it => it.role != :customer and it.sender is none and not it.is_disabled)
  chosen = copy able.get(pick % (able.size + 1))
  sender = Text(chosen.map(it => Text(it.name.name)) else "director")
  is_director = chosen?.role != Role.staff
  if @everyone.first_where(it => it.name == whom) is some(there)
      and (there.sender is none
        or there.is_disabled
        or not (is_director or there.role is :customer)) {
    expect signed_in(sender).send(inviting(whom.name, :customer)) fails _
    return
  }

  role = if is_director { wanted } else { :customer }
  @codes[whom.name] = send_invitation(signed_in(sender), whom.name, role)
  @everyone.retain(it => it.name != whom)
  @everyone.push(PlainPerson { name: whom, role, sender })
}

fn PlainOffice.expect_listed(self, director: TestClient) {
  listed = director.send(Server.people.list()).filter(it => it.name != "Director")
  expect listed.size == @everyone.size
  for plain in @everyone {
    person = listed.first_where(it => it.name == plain.name.name) else panic("not listed")
    expect person.standing.role == plain.role and person.is_disabled == plain.is_disabled
    expect person.is_invited == (plain.sender is not none)
  }
}

fn PlainOffice.position_of(self, name: Name) -> Int? { @everyone.find_where(it => it.name == name) }

fn listing_of(staff: TestClient, name: Name) -> people.Person {
  everyone = staff.send(Server.people.list())
  copy (everyone.first_where(it => it.name == name.name) else panic("not listed"))
}
