// Your cat's demands at the door, and what the timetable can make of them.
import ./cast { Cat, Garden, Outing, your_cat }
import ./clock { Hour, hour_of, hour_text }
import ./diary { Demand }
import ./round
import ./timetable { Timetable }

// Every demand has a reason, but the player is told it only once the timetable bears it out.
pub type Insight = mystery | guess | certain

// On how many days the timetable has seen what lies behind a demand.
fn evidence(demand: Demand, timetable: Timetable) -> Size {
  match demand {
    :set_out(outing, start) | :come_home(outing, start) => {
      haunt = your_cat.haunt(outing)
      timetable.days_wanted(your_cat, haunt, start, hours: round.outing_hours)
    }
    :take_refuge(scare) | :try_again(scare) =>
      timetable.days_seen(scare.rival, scare.garden, hour_of(scare.rival_at))
  }
}

pub fn insight(demand: Demand, timetable: Timetable) -> Insight {
  match evidence(demand, timetable) {
    0 => :mystery
    1 => :guess
    else => :certain
  }
}

pub fn explain(demand: Demand, timetable: Timetable) -> Text {
  match insight(demand, timetable) {
    :mystery => "Who knows why?"
    :guess => guess(demand)
    :certain => reason(demand)
  }
}

fn guess(demand: Demand) -> Text {
  match demand {
    :set_out(outing, _) | :come_home(outing, _) =>
      "Something to do with the {your_cat.haunt(outing).title}?"
    :take_refuge(scare) | :try_again(scare) => "Something to do with {scare.rival.title}?"
  }
}

fn reason(demand: Demand) -> Text {
  match demand {
    :set_out(outing, _) => "It's her turn at the {your_cat.haunt(outing).title}."
    :come_home(outing, _) => "Her turn at the {your_cat.haunt(outing).title} is over."
    :take_refuge(scare) => {
      verb = match scare.contact {
        :scent => "smelled"
        :meeting => "met"
      }

      hour = hour_text(hour_of(scare.rival_at))
      "She {verb} {scare.rival.title}, who uses the {scare.garden.title} at {hour}."
    }
    :try_again(scare) => "She hopes that {scare.rival.title} has left the {scare.garden.title}."
  }
}
