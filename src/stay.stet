// One container's time in the yard, as it's saved.
import time { Date }
import server/private_rows { Private }
import server/store
import ../share/price_book { DayCharge, PriceBook }
import ../share/tariff { Kind }
import ./container_number { ContainerNumber }
import ./state { Event }

// All that a stay's charges depend on, apart from the price book.
pub data Details { kind: Kind, arrived: Date, departed: Date? = none }
  where arrived <= (departed else arrived), "A container can't leave before it arrives."

// A void stay was recorded by mistake. It costs nothing, and only staff can see it.
pub data Stay {
  reference: Text,
  line: Text,
  number: ContainerNumber,
  details: Details,
  is_void: Bool = false,
  history: List<Event> = [],
}

// This stands for the departure of a container that's still in the yard.
pub const open_ended = Date { year: 9999, month: 12, day: 31 }

pub fn Details.end_date(self) -> Date { @departed else open_ended }

// The last day that has been charged for. It's never before the arrival, even if the clock is set
// back.
pub fn Details.last_day(self, today: Date) -> Date { @departed else max(today, @arrived) }

// Prices each day that the container is in the yard, up to and including `last`.
pub fn Stay.charges(self, book: PriceBook, last: Date) -> List<DayCharge> {
  spec days = time.days_between(@details.arrived, min(last, @details.departed else last)) + 1
  claim result.size == if @is_void { 0 } else { max(0, days) }
  claim every i, charge in result {
    time.days_between(@details.arrived, charge.date) == i
      and charge == book.charge_on(@details.kind, @details.arrived, charge.date)
  }

  if @is_void { return [] }
  book.charges(@details.kind, @details.arrived, min(last, @details.end_date()))
}

// A container may come back on the day that it left, but can't arrive twice in a day.
pub fn Details.overlaps(self, other: Details) -> Bool {
  claim result == are_at_once(self, other)

  @arrived == other.arrived or (other.outlasts(@arrived) and @outlasts(other.arrived))
}

fn Details.outlasts(self, date: Date) -> Bool { date < (@departed else return true) }

// Two stays are at once if they begin on the same day, or one outlasts the other's first day.
pub spec fn are_at_once(one: Details, other: Details) -> Bool {
  opaque

  one.arrived == other.arrived
    or one.spends_the_night(other.arrived)
    or other.spends_the_night(one.arrived)
}

// Whether the container is in the yard when `date` ends.
spec fn Details.spends_the_night(self, date: Date) -> Bool {
  @arrived <= date and if @departed is some(left) { date < left }
}

spec fn Details.pays_for(self, date: Date) -> Bool { @arrived <= date <= (@departed else date) }

// Two stays that the gate allows are only both charged for a day if one ends and the other begins.
pub proof fn only_a_day_of_return_is_charged_twice(one: Details, other: Details, date: Date) {
  require not one.overlaps(other)
  require one.pays_for(date) and other.pays_for(date)
  claim (one.departed == date and other.arrived == date)
    or (other.departed == date and one.arrived == date)
}

// `line` has every stay. A void one is in `voided`, by its line, and the rest are in the others.
pub data StayIndexes {
  line: store.Index<Text>,
  voided: store.Index<Text>,
  number: store.Index<Text>,
  line_and_end: store.Index<(Text, Date)>,
}

pub StayIndexes is store.Indexes<Text, Private<Stay>> {
  fn add_keys(edit self, _reference: Text, stored: Private<Stay>) {
    stay = stored.read_for_index(@number)
    @line.add(stored.owner)
    if stay.is_void { return @voided.add(stored.owner) }
    @number.add(stay.number)
    @line_and_end.add((stored.owner, stay.details.end_date()))
  }
}
