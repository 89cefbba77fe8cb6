// A scene starts on 1 March 2027, just after 17:00 in Singapore.
import calls { Edit }
import tasks
import test_tabs { css }
import server/scenarios { TestClient, kill, move_clock, power_loss, start, wait }
import ../share/helpers { edition, flat, on, opening_edition }
import ../share/money { Sgd }
import ./drafts
import ./estimates
import ./gate
import ./helpers/accounts { invited, signed_in }
import ./helpers/boxes { box_a }
import ./helpers/staff_work { add_line, draft_and_publish, publishing, record_stay }
import ./helpers/yards { busy_rising_yard, flat_yard_with_a, rising_book_only }
import ./main { play }
import ./stay { Details }

fn starting(date: Str) -> Edition { edition("Next", date, :switch, 3, 15) }

test "only the first edition can start before tomorrow" with scenarios {
  play(() => {
    director = rising_book_only()
    expect draft_and_publish(director, starting(each("2027-02-28", "2027-03-01"))) fails e
      and e.message.starts_with("It has to start tomorrow or later")
    draft_and_publish(director, starting("2027-03-02"))
  })
}

test "an edition starts after the one before it, and within a year" with scenarios {
  play(() => {
    director = rising_book_only()
    draft_and_publish(director, starting("2027-04-01"))
    expect draft_and_publish(director, starting(each("2027-03-20", "2027-04-01"))) fails e
      and e.message == "It has to start after 1 Apr 2027, when the newest edition does."
    expect draft_and_publish(director, starting("9999-12-31")) fails e
      and e.message == "It has to start within a year of today."
  })
}

test "a draft for tomorrow can't be published after midnight in Singapore" with scenarios {
  play(() => {
    director = rising_book_only()
    call = publishing(director, director.send(Server.drafts.add(starting("2027-03-02"))))
    wait(7h)
    expect director.send(call) fails e and e.message.starts_with("It has to start tomorrow")
  })
}

test "staff can write a draft, but can't publish or withdraw it" with scenarios {
  play(() => {
    (director, (sam, _), next) =
      (rising_book_only(), invited("sam", :staff), starting("2027-04-01"))
    call = publishing(sam, sam.send(Server.drafts.add(next)))
    expect sam.send(call) fails e and e.message == "Only a director can publish an edition."
    expect director.send(call) == 2
    expect sam.send(Server.editions.withdraw(Seen.of(next))) fails e
      and e.message == "Only a director can withdraw an edition."
  })
}

test "a draft that has been edited isn't published or deleted unread" with scenarios {
  play(() => {
    (director, next) = (rising_book_only(), starting("2027-04-01"))
    id = director.send(Server.drafts.add(next))
    call = publishing(director, id)
    _ = director.send(Server.drafts.change(id, Edit.of(next, starting("2027-03-10"))))
    expect director.send(call) fails e and e.code == "changed_elsewhere"
    expect director.send(Server.drafts.delete(id, Seen.of(next))) fails e
      and e.code == "changed_elsewhere"
  })
}

test "once there's a stay, an edition can be withdrawn until it starts" with scenarios {
  play(() => {
    (director, next) = (busy_rising_yard(), starting("2027-03-02"))
    draft_and_publish(director, next)
    id = director.send(Server.editions.withdraw(Seen.of(next)))
    expect director.send(Server.editions.book()).editions == [opening_edition()]
    expect director.send(Server.editions.withdraw(Seen.of(next))) fails e
      and e.message == "That's no longer the newest edition."

    _ = director.send(publishing(director, id))
    wait(7h)
    expect director.send(Server.editions.withdraw(Seen.of(next))) fails e
      and e.message.starts_with("That edition has started")
  })
}

test "of two directors who publish for the same day at once, one succeeds" with scenarios {
  play(() => {
    directors = [rising_book_only(), invited("dee", :director).0]
    both = directors.map(it => publishing(it, it.send(Server.drafts.add(starting("2027-04-01")))))
    simulate(only: [], () => {
      replies = tasks.map_index(2, i => directors[i].post_call(both[i]))
      expect replies.count(reply => reply.status() == 200) == 1
    })

    expect directors[0].send(Server.editions.book()).editions.size == 2
  })
}

// ## Before the first stay

test "a first edition that starts too late is replaced, until there's a stay"
    with scenarios, test_tabs {
  play(() => {
    director = signed_in("director")
    draft_and_publish(director, flat("2027-03-01", :keep, 10))
    tab = director.open_tab("/editions")
    tab.click("Withdraw")
    tab.click("Withdraw edition")
    tab.click("Edit")
    tab.type("Starting date", "2027-02-01")
    tab.click("Save draft")
    tab.click("Publish")
    tab.click("Publish edition")
    first = flat("2027-02-01", :keep, 10)
    expect tab.is_visible("Edition 1 is published.") and tab.is_visible("Withdraw")
    expect director.send(Server.editions.book()).editions == [first]

    add_line(director, "MER")
    reference = record_stay(director, "MER", box_a, :dry_20, "2027-02-20")
    withdrawing = Server.editions.withdraw(Seen.of(first))
    expect director.send(withdrawing) fails e and e.message.starts_with("That edition has started")
    details = Details { kind: :dry_20, arrived: on("2027-02-20") }
    director.send(Server.gate.void(reference, Seen.of(details), "A slip"))
    expect director.send(withdrawing) fails e and e.message.starts_with("That edition has started")
    wait(3s)
    expect not tab.is_visible("Withdraw")
  })
}

test "a first edition starts up to a year back" with scenarios {
  play(() => {
    director = signed_in("director")
    expect draft_and_publish(director, starting("2026-02-27")) fails e
      and e.message == "It has to start within a year of today."
    draft_and_publish(director, starting("2026-02-28"))
  })
}

// ## A clock that's set back

const clock_is_behind = "The server's clock is behind"

// From a scene's start, this is until 00:05 on 2 March.
const until_past_midnight = 7h + 5m

fn restart_with_clock_moved(by: Duration) {
  kill()
  move_clock(by)
  start([])
}

fn charged_so_far(client: TestClient) -> Sgd {
  client.send(Server.estimates.for_stay("MER-0001", none)).container.charged
}

test "an edition that has started isn't withdrawn once the clock is set back" with scenarios {
  play(() => {
    (_, _, next) = (flat_yard_with_a(), invited("ann"), flat("2027-03-02", :switch, 30))
    has_run_in_2037 = each(false, true)
    if has_run_in_2037 {
      restart_with_clock_moved(24h * 3653)
      wait(1m)
      restart_with_clock_moved(24h * -3653)
    }

    (director, ann) = (signed_in("director"), signed_in("ann"))
    draft_and_publish(director, next)
    wait(until_past_midnight)
    expect charged_so_far(ann) == 80
    restart_with_clock_moved(-10m)
    expect director.send(Server.editions.withdraw(Seen.of(next))) fails e
      and e.message.starts_with(clock_is_behind)
    expect charged_so_far(ann) == 50
    wait(10m)
    expect charged_so_far(ann) == 80
  })
}

test "no edition is published for a day that the clock has gone back from" with scenarios {
  play(() => {
    director = flat_yard_with_a()
    wait(until_past_midnight)
    restart_with_clock_moved(-10m)
    expect draft_and_publish(director, flat("2027-03-02", :switch, 30)) fails e
      and e.message.starts_with(clock_is_behind)
    draft_and_publish(director, flat("2027-03-03", :switch, 30))
  })
}

test "the date is on the disk within a minute of midnight, though nobody calls" with scenarios {
  play(() => {
    director = flat_yard_with_a()
    wait(7h - 2m)
    wait(2m + 30s)
    power_loss()
    move_clock(-10m)
    start([])
    expect draft_and_publish(director, flat("2027-03-02", :switch, 30)) fails e
      and e.message.starts_with(clock_is_behind)
  })
}

test "a first edition is published and withdrawn while the clock is behind" with scenarios {
  play(() => {
    wait(until_past_midnight)
    restart_with_clock_moved(-10m)
    expect rising_book_only().send(Server.editions.withdraw(Seen.of(opening_edition()))) succeeds
  })
}

test "a director is told that the clock is behind" with scenarios, test_tabs {
  play(() => {
    (director, next) = (flat_yard_with_a(), flat("2027-03-02", :switch, 30))
    id = director.send(Server.drafts.add(next))
    draft_and_publish(director, next)
    wait(until_past_midnight)
    restart_with_clock_moved(-10m)
    refusal = "{clock_is_behind}. It has already run on 2 Mar 2027"

    tab = director.open_tab("/editions?number=2")
    tab.click("Withdraw")
    tab.click("Withdraw edition")
    expect tab.has_text(css("body"), refusal)
    tab.visit("/drafts/{id}")
    expect tab.has_text(css(".alert.warning"), refusal) and not tab.is_visible("Publish")
  })
}
