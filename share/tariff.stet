// A schedule of prices: for each kind of container, some free days and then rising daily rates.
import ./money { Sgd }

pub table Kind | label: Str {
  dry_20       | "20 ft dry"
  dry_40       | "40 ft dry"
  reefer       | "Reefer"
  dangerous    | "Dangerous goods"
}

pub type Rate = Sgd where 0.01 <= it <= 100_000, "Enter a rate from 0.01 to 100,000."
pub type FreeDays = Int where 0 <= it <= 90, "Enter 0 to 90 days."
pub type StepDay = Int where 2 <= it <= 365, "Enter a day from 2 to 365."

// The day of arrival is day 1.
pub data Step { from_day: StepDay, rate: Rate }

// `first_rate` applies from the end of the free days until the first step.
pub data Tariff { free_days: FreeDays, first_rate: Rate, steps: List<Step> }
  where steps_rise(free_days, first_rate, steps),
    "Each rate has to start later and cost more than the one before."

fn steps_rise(free_days: FreeDays, first_rate: Rate, steps: [Step]) -> Bool {
  steps.all(step => step.from_day > free_days + 1 and step.rate > first_rate)
    and every later in 0..steps.size {
      every earlier in 0..later {
        steps[earlier].from_day < steps[later].from_day and steps[earlier].rate < steps[later].rate
      }
    }
}

// The rate for a day of a stay that isn't free. A stay's free days may come from another tariff, so
// this doesn't look at its own.
pub fn Tariff.rate_on(self, day: Int) -> Rate {
  claim if @steps.all(step => day < step.from_day) { result == @first_rate }
  claim every i, step in @steps {
    if step.from_day <= day and (i + 1 == @steps.size or day < @steps[i + 1].from_day) {
      result == step.rate
    }
  }

  reached = @steps.find_last_where(step => step.from_day <= day) else return @first_rate
  @steps[reached].rate
}

// The first day, from `from` on, for which the two have different rates.
pub fn Tariff.first_difference(self, other: Tariff, from: Int) -> Int? {
  claim if result is some(day) { from <= day and @rate_on(day) != other.rate_on(day) }
  claim every day: Int {
    if from <= day and @rate_on(day) != other.rate_on(day) {
      result is some(first) and first <= day
    }
  }

  if @rate_on(from) != other.rate_on(from) { return from }

  // Every step changes the rate, so the two part at the first step that they don't share.
  var mine = @steps.partition_point(step => step.from_day <= from)
  var theirs = other.steps.partition_point(step => step.from_day <= from)
  spec var reached: Int = from
  while @steps.get(mine) is some(step) and other.steps.get(theirs) is some(other_step) {
    invariant 0 <= mine <= @steps.size and 0 <= theirs <= other.steps.size and from <= reached
    invariant every i, it in @steps { (i < mine) == (it.from_day <= reached) }
    invariant every i, it in other.steps { (i < theirs) == (it.from_day <= reached) }
    invariant every day in from..=reached { @rate_on(day) == other.rate_on(day) }

    if step != other_step { return min(step.from_day, other_step.from_day) }
    mine += 1
    theirs += 1
    spec reached = step.from_day
  }

  if mine < @steps.size { return @steps[mine].from_day }
  if theirs < other.steps.size { return other.steps[theirs].from_day }
  none
}

// What a container that arrives under this tariff, and keeps it, pays for one day.
pub fn Tariff.price_on(self, day: Int) -> Sgd {
  if day <= @free_days { 0 } else { @rate_on(day) }
}

pub fn Tariff.price_of_stay(self, days: Int) -> Sgd {
  var sum: Sgd = 0
  for day in 1..=days { sum += @price_on(day) }
  sum
}

pub proof fn rates_never_fall(tariff: Tariff, day: Int, later_day: Int) {
  require day <= later_day
  claim tariff.rate_on(day) <= tariff.rate_on(later_day)
}

pub data Schedule { dry_20: Tariff, dry_40: Tariff, reefer: Tariff, dangerous: Tariff }

pub fn Schedule.tariff(self, kind: Kind) -> read Tariff {
  match kind {
    :dry_20 => @dry_20
    :dry_40 => @dry_40
    :reefer => @reefer
    :dangerous => @dangerous
  }
}

// The guarantees use `tariff` just as the prices do, so they'd miss two kinds that were swapped.
pub proof fn each_kind_has_its_own_tariff(schedule: Schedule) {
  claim schedule == Schedule {
    dry_20: schedule.tariff(:dry_20),
    dry_40: schedule.tariff(:dry_40),
    reefer: schedule.tariff(:reefer),
    dangerous: schedule.tariff(:dangerous),
  }
}
