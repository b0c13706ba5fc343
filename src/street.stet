// The street, a minute at a time.
import arrays
import ./cast { Cat, Garden, Meal, Outing }
import ./clock { Hour, Minute, hour_of, minutes_per_hour }
import ./diary { Entry, Event }
import ./house { House }
import ./mind { Mind }
import ./round { Round }

// How long a cat takes to cross a garden, and how long it sits at a flap before it uses it.
const minutes_per_garden = 5
const minutes_at_flap = 3

// A cat only ever goes into its own house.
pub type Place = indoors | garden(Garden)

// What a cat is in the middle of.
pub data Activity {
  busy_until: Minute = 0,
  is_at_flap: Bool = false,  // It's waiting to go in or out.
}

// Each array has an item for each cat, or for each cat's house.
pub type Street {
  pub readonly now: Minute = 0,
  pub readonly houses: [House; 6],
  pub readonly places: [Place; 6] = [:indoors; 6],
  pub readonly activities: [Activity; 6] = [Activity {}; 6],
  pub readonly diary: List<Entry> = [],
  minds: [Mind; 6],
}
  claim every method { passes_no_locked_flap(old self, self) }

// Any cat that has gone in or out did so at an hour when its flap was unlocked.
spec fn passes_no_locked_flap(before: Street, after: Street) -> Bool {
  every cat: Cat {
    if (before.place(cat) is :indoors) != (after.place(cat) is :indoors) {
      not before.is_locked(cat, hour_of(after.now))
    }
  }
}

pub fn Street.new() -> Street {
  Street {
    houses: arrays.map(Cat.all, cat => House.new(cat)),
    minds: arrays.map(Cat.all, cat => Mind.new(cat)),
  }
}

pub fn Street.place(self, cat: Cat) -> Place { @places[Int(cat)] }

pub fn Street.round(self, cat: Cat) -> Round { @minds[Int(cat)].round }

pub fn Street.is_locked(self, cat: Cat, hour: Hour) -> Bool { @houses[Int(cat)].locked_hours[hour] }

pub fn Street.toggle_flap(edit self, cat: Cat, hour: Hour) { @houses[Int(cat)].toggle_flap(hour) }

// Returns false if the household won't serve that meal at that hour.
pub fn Street.move_meal(edit self, cat: Cat, meal: Meal, hour: Hour) -> Bool {
  @houses[Int(cat)].move_meal(meal, hour)
}

// Lets one minute pass.
pub fn Street.tick(edit self) {
  @now += 1
  if clock.minute_of_day(@now) == 0 {
    for cat in Cat.all { @start_day(cat) }
  }

  for cat in Cat.all { @walk(cat) }
  for cat in Cat.all { @feed(cat) }
}

fn Street.write(edit self, event: Event) { @diary.push(Entry { at: @now, event }) }

fn Street.start_day(edit self, cat: Cat) {
  @houses[Int(cat)].start_day()
  for shift in @minds[Int(cat)].sleep_on_it() { @write(:shifted(cat, shift)) }
}

// Food stays in the bowl until it's eaten, the next meal is served or the day ends.
fn Street.feed(edit self, cat: Cat) {
  for meal in Meal.all {
    if @houses[Int(cat)].serve(meal, hour_of(@now)) is some(uneaten) {
      @write(:went_hungry(cat, uneaten.meal))
    }
  }

  if @place(cat) is :indoors {
    if @houses[Int(cat)].empty_bowl() is some(serving) { @minds[Int(cat)].notice(:meal(serving)) }
  } else if clock.minute_of_day(@now) == clock.minutes_per_day - 1 {
    if @houses[Int(cat)].empty_bowl() is some(uneaten) { @write(:went_hungry(cat, uneaten.meal)) }
  }
}

// The outing that the cat's round has for this hour.
fn Street.outing(self, cat: Cat) -> Outing? { @round(cat).outing_at(hour_of(@now)) }

// The garden that the cat wants to be in, or none if it wants to be indoors.
fn Street.goal(self, cat: Cat) -> Garden? {
  outing = try @outing(cat)
  haunt = cat.haunt(outing)
  journey = (cat.home.distance_to(haunt) + 1) * minutes_per_garden + minutes_at_flap
  sets_out = @round(cat).start(outing) * minutes_per_hour + cat.dawdle
  turns_back = @round(cat).end(outing) * minutes_per_hour - journey

  // It doesn't leave the house if it would have to turn back before it got there.
  last_chance = if @place(cat) is :indoors { turns_back - journey } else { turns_back }
  if sets_out <= clock.minute_of_day(@now) < last_chance { haunt } else { none }
}

// Where a cat goes next on the way to its goal, if no flap stops it.
fn next_place(from: Place, home: Garden, goal: Garden?) -> Place {
  match from {
    :indoors => if goal is none { :indoors } else { :garden(home) }
    :garden(here) if here == home and goal is none => :indoors
    :garden(here) => :garden(here.toward(goal else home))
  }
}

// This is the only function that moves a cat.
fn Street.walk(edit self, cat: Cat) {
  from = @place(cat)
  to = next_place(from, cat.home, @goal(cat))
  is_locked = @is_locked(cat, hour_of(@now))
  edit activity = @activities[Int(cat)]
  if @now < activity.busy_until { return }

  uses_flap = (from is :indoors) != (to is :indoors)
  if uses_flap and not activity.is_at_flap {
    activity.is_at_flap = true
    activity.busy_until = @now + minutes_at_flap
    return
  }

  if uses_flap and is_locked { return }
  activity.is_at_flap = false
  if to != from { activity.busy_until = @now + minutes_per_garden }
  @places[Int(cat)] = to
}
