// A container is never in the yard twice at once. The gate tests that to explain its refusal, and
// `State.invariants` tests it again in another way.
part of state

// Whether `proposed` may be saved under `reference`. This goes by all the rows, and not by the
// index that both tests use.
pub spec fn State.has_room_for(self, reference: Str, proposed: Stay) -> Bool {
  every key: Text {
    if key != reference and @stays.row(key) is some(row) {
      not is_there_twice(proposed, unsealed(row))
    }
  }
}

spec fn is_there_twice(one: Stay, other: Stay) -> Bool {
  one.number == other.number
    and not one.is_void
    and not other.is_void
    and are_at_once(one.details, other.details)
}

fn State.is_alone(self, reference: Str, changed: Stay) -> Bool {
  claim result == @has_room_for(reference, changed)

  if changed.is_void { return true }
  keys = @stays.all_with_key(it => it.number, changed.number).keys()
  prove every key: Text {
    keys.has(key)
      == (@stays.row(key) is some(row)
        and not unsealed(row).is_void
        and unsealed(row).number == changed.number)
  }

  keys.all(key => {
    other = @stays.get(key) else never
    key == reference or are_in_turn(changed.details, unsealed(other).details)
  })
}

// This mustn't use `Details.overlaps`, or a slip there would get past both tests.
fn are_in_turn(one: Details, other: Details) -> Bool {
  claim result != are_at_once(one, other)

  has_left_before(one, other) or has_left_before(other, one)
}

fn has_left_before(earlier: Details, later: Details) -> Bool {
  earlier.arrived < later.arrived and earlier.departed is some(left) and left <= later.arrived
}
