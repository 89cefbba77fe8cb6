// A container is never in the yard twice at once. The gate tests that to explain its refusal, and
// `State.invariants` tests it again in another way. Each is proved to agree with `has_room_for`.
part of state

// Whether `proposed` may be saved under `reference`. This goes by all the rows, and not by the
// index that both tests use.
pub spec fn State.has_room_for(self, reference: Str, proposed: Stay) -> Bool {
  every key: Text {
    if key != reference and @stays.row(key) is some(row) {
      not is_there_twice(proposed, unsealed(row))
    }
  }
}

// An invariant checks this of each stay that's saved.
pub spec fn State.has_stays_by_reference(self) -> Bool {
  every key: Text {
    if @stays.row(key) is some(row) { unsealed(row).reference == key }
  }
}

pub spec fn State.stay_at(self, key: Str) -> Stay? { copy unsealed(try @stays.row(key)) }

spec fn is_there_twice(one: Stay, other: Stay) -> Bool {
  one.number == other.number
    and not one.is_void
    and not other.is_void
    and are_at_once(one.details, other.details)
}

// A container's stays, without the void ones.
pub fn State.references_of(self, number: Str) -> List<Text> {
  claim every key: Text {
    result.has(key)
      == (@stay_at(key) is some(saved) and saved.number == number and not saved.is_void)
  }

  @stays.all_with_key(it => it.number, number).keys()
}

fn State.is_alone(self, reference: Str, changed: Stay) -> Bool {
  claim result == @has_room_for(reference, changed)

  changed.is_void or @references_of(changed.number).all(key => {
    other = @stays.get(key) else never
    key == reference or are_in_turn(changed.details, unsealed(other).details)
  })
}

// This mustn't use `Details.overlaps`, or a slip there would get past both tests.
fn are_in_turn(one: Details, other: Details) -> Bool {
  claim result != are_at_once(one, other)

  has_left_before(one, other) or has_left_before(other, one)
}

fn has_left_before(earlier: Details, later: Details) -> Bool {
  earlier.arrived < later.arrived and earlier.departed is some(left) and left <= later.arrived
}
