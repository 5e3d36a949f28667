// When a voyage would land, if it kept up a pace that it has really made.
import ./amounts { Amount }
import ./calendar { Day }
import ./survey { Survey }

// The recent pace covers this many times the voyage's rhythm.
const recent_rhythms = 4

pub data Pace { title: Text, distance: Amount, days: Int } where days >= 1

pub type Landfall = on(Day) | past_the_calendar | no_headway

// Says that the voyage really made the pace that its title names.
pub spec fn Pace.was_made_by(self, voyage: Survey) -> Bool {
  (entries, last) = (voyage.entries, voyage.span.last)
  all_days = last - voyage.span.first + 1
  if @title == "the whole voyage" {
    @days == all_days and @distance == entries.sum(entry => entry.amount)
  } else if @title == "the last {4 * voyage.rhythm} weeks" {
    @days == 28 * voyage.rhythm
      and all_days > @days
      and @distance
        == entries.sum(entry => if entry.day() > last - @days { entry.amount } else { 0 })
  } else {
    @title == "with no more storms"
      and @days == all_days
      and @distance == entries.sum(entry => entry.gain())
  }
}

// Idle days count, up to the voyage's last.
pub fn paces(voyage: Survey) -> List<Pace> {
  claim 1 <= result.size <= 3
  claim every pace in result { pace.was_made_by(voyage) }

  days = voyage.span.days()
  var found: List<Pace> = [Pace { title: "the whole voyage", distance: voyage.total, days }]
  recent_weeks = recent_rhythms * voyage.rhythm
  recent_days = 7 * recent_weeks
  if days > recent_days {
    distance = voyage.total - voyage.total_before(voyage.span.last - recent_days + 1)
    found.push(Pace { title: "the last {recent_weeks} weeks", distance, days: recent_days })
  }

  if not voyage.storms.is_empty() {
    found.push(Pace { title: "with no more storms", distance: voyage.gained(), days })
  }

  found
}

pub fn Pace.landfall(self, from: Day, remaining: Amount) -> Landfall {
  require remaining > 0
  claim (result is :no_headway) == (@distance <= 0)

  // By that day the pace has covered what remains, and the day before it hadn't.
  claim if result is :on(day) {
    (day - from) * @distance.units >= remaining.units * @days
      and (day - from - 1) * @distance.units < remaining.units * @days
  }

  // A date is only withheld if the pace falls short on the last day of 9999.
  claim if result is :past_the_calendar {
    (2_932_896 - from) * @distance.units < remaining.units * @days
  }

  // Nobody is told that they've already landed.
  claim if result is :on(day) { day > from }

  if @distance <= 0 { return :no_headway }
  days = remaining.units.mul_div(@days, @distance.units, :ceiling) else return :past_the_calendar
  day = from.checked_add(days) else return :past_the_calendar
  :on(Day.of(day) else return :past_the_calendar)
}

// Returns the distance that's made in a week, to two places unless it's small.
pub fn Pace.weekly(self) -> Amount {
  // Whoever keeps up this much a week has come as far as the pace has, by any day.
  claim result.units * @days >= 7 * @distance.units

  // It flatters them by less than a hundredth.
  claim (result.units - 10) * @days < 7 * @distance.units

  distance = @distance.mul_div(7, @days, :ceiling) else panic("seven times any sum fits")
  rounded = distance.round(2, :ceiling) else panic("seven times any sum fits")
  if distance.abs() < 1 { distance } else { rounded }
}

expect Pace { title: "", distance: 10, days: 7 }.landfall(100, 20) == :on(114)
expect Pace { title: "", distance: 10, days: 7 }.landfall(100, 20.001) == :on(115)
expect Pace { title: "", distance: 0.001, days: 28 }.landfall(0, amounts.most) == :past_the_calendar
expect Pace { title: "", distance: 10, days: 3 }.weekly() == 23.34
