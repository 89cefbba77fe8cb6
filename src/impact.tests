import server/scenarios { TestClient }
import ../share/price_book { Transition, edition, on }
import ./container_number { with_check_digit }
import ./containers { fill_the_yard }
import ./editions { publishing }
import ./gate { record_stay }
import ./main { play }
import ./estimates
import ./drafts

// This has two free days in place of three, and rates that are half as high again.
fn dearer(transition: Transition) -> Edition { edition("Dearer", "2027-03-02", transition, 2, 15) }

fn cost_to_march_8(staff: TestClient, reference: Str) -> Sgd {
  total(staff.send(Server.estimates.for_stay(reference, on("2027-03-08"))).days)
}

test "once it's published, each estimate changes by just what the preview said" with scenarios {
  play(() => {
    director = fill_the_yard()
    id = director.send(Server.drafts.add(dearer(each(:keep, :switch))))
    :ready(_, containers) = director.send(Server.impact.preview(id, 7)) else never
    foreseen = containers.map(it => cost_to_march_8(director, it.reference) + it.yard.change)
    _ = director.send(publishing(director, id))
    expect containers.size == 3
    expect containers.map(it => cost_to_march_8(director, it.reference)) == foreseen
  })
}

test "a draft isn't published if its effect has changed since the director saw it" with scenarios {
  play(() => {
    director = fill_the_yard()
    id = director.send(Server.drafts.add(dearer(:switch)))
    call = publishing(director, id)
    _ = record_stay(director, "KES", with_check_digit("KESU000001"), :dangerous, "2027-02-01")
    expect director.send(call) fails e
      and e.message.starts_with("The draft or its effect has changed")
    expect director.send(publishing(director, id)) == 2
  })
}
