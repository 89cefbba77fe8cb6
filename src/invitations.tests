// An invitation ends when its sender is disabled or given a lower role.
import calls { Edit }
import test_tabs { css }
import server/scenarios { TestClient, anonymous, checkpoint, kill, start }
import ./account { mailed_code, signed_in }
import ./lines { add_line }
import ./main { play }
import ./people { Standing, invited }
import ./reset
import ./roles { Role }

fn inviting(name: Str, role: Role) -> calls.ExportCall<()> {
  Server.people.invite(name, "{name}@example.com", role, "MER")
}

// Returns the code in the link.
fn send_invitation(sender: TestClient, name: Str, role: Role) -> Text {
  since = checkpoint()
  sender.send(inviting(name, role))
  mailed_code(name, since)
}

// Returns whether the link worked.
fn accept(code: Str) -> Bool {
  reply = anonymous().post_call(Server.reset.set_password(code, "a-password"))
  expect reply.status() == 200 or reply.text_at("code") == "bad-link"
  reply.status() == 200
}

test "a director who is disabled or demoted can't come back by an invitation of theirs"
    with scenarios, test_tabs {
  play(() => {
    ((dee, _), (sam, _)) = (invited("dee", :director), invited("sam", :staff))
    add_line(sam, "MER")
    second_address = send_invitation(dee, "alias", :director)
    _ = send_invitation(dee, "ann", :customer)
    sent_again = send_invitation(sam, "ann", :customer)
    kill()
    start([])

    office = signed_in("director").open_tab("/people")
    office.click("Manage dee@example.com")
    is_disabled = each(true, false)
    if is_disabled {
      office.click("Disable")
      office.click("Manage dee@example.com")
      office.click("Enable")
    } else {
      office.click("Change role or line")
      office.type("Their role", "staff")
      office.click("Save")
    }

    expect not accept(second_address)
    expect office.texts(css("td small")).map(it => it.replace("@example.com", ""))
      == ["ann", "dee", "director", "sam"]
    expect accept(sent_again)
    expect signed_in("ann").send(Server.account.me()).company == "Merlion Line"
  })
}
