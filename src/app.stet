// The state of the interface, and what the player can do to it.
import ./answers
import ./cast { Cat, Meal, your_cat }
import ./change { Change, is_under_a_cat, settings, undone }
import ./clock { Hour }
import ./peace { Tally }
import ./street { Street }
import ./timetable { Timetable }

// `minutes` is how many pass on each beat of the screen's timer.
pub table Speed | minutes: Size | arrows: Str {
  amble         | 1             | ">"
  trot          | 3             | ">>"
  dash          | 12            | ">>>"
}

pub type Page = help | street | rounds | demands | diary

pub type App {
  pub readonly street: Street,
  pub readonly timetable: Timetable = Timetable.new(),
  pub readonly tallies: List<Tally> = [],  // One for each finished day.
  pub readonly page: Page = :help,
  pub readonly speed: Speed = :amble,
  pub readonly is_paused: Bool = false,
  // The cursor is on this cat's house and garden, at this hour.
  pub readonly cat: Cat = your_cat,
  pub readonly hour: Hour = 0,
  // The answer to the latest key, which is shown in place of what the cursor is on.
  pub readonly answer: Text? = none,
  changes: List<Change> = [],  // Those that haven't been undone, oldest first.
}
  claim @timetable.now == @street.now
  claim change.lead_back_to_start(settings(@street), @changes)
  claim every method except [undo] {
    change.keeps_any_change(settings(old @street), old @changes, settings(@street), @changes)
  }

pub fn App.new() -> App { App { street: Street.new() } }

fn App.pass_minute(edit self) {
  // learning.stet has this claim, beside the rule.
  claim street.learned_meals_stay_so(old @street, @street)

  @street.tick()
  @timetable.observe(@street)
  if clock.minute_of_day(@street.now) == 0 { @finish_day() }
}

fn App.finish_day(edit self) {
  was_at_peace = peace.outlook(@tallies) == :peace
  day = clock.day_of(@street.now) - 1
  @tallies.push(peace.tally(@street.diary, day))
  if peace.outlook(@tallies) == :peace and not was_at_peace {
    (@page, @is_paused) = (:street, true)
    @answer = answers.peace(days: day)
  }
}

// Time stands still while the player reads the help.
pub fn App.is_running(self) -> Bool { not @is_paused and @page != :help }

pub fn App.beat(edit self) {
  for _ in 0..@speed.minutes { @pass_minute() }
}

// Asking for the page that's already showing goes back to the street.
pub fn App.turn_to(edit self, page: Page) {
  claim identical(self, App { ..old self, page: @page })

  @page = if page == @page { :street } else { page }
}

pub fn App.toggle_pause(edit self) { (@is_paused, @answer) = (not @is_paused, none) }

pub fn App.change_speed(edit self, by: Int) {
  if Speed.all.get(Int(@speed) + by) is some(speed) { @speed = speed }
}

pub fn App.skip_to_tomorrow(edit self) {
  @answer = none
  for _ in clock.minute_of_day(@street.now)..clock.minutes_per_day { @pass_minute() }
}

// The cursor goes round at the edges.
pub fn App.move_cursor(edit self, houses: Int, hours: Int) {
  @answer = none
  @cat = Cat.all[(Int(@cat) + houses).floor_mod(Cat.all.size)]
  @hour = (@hour + hours).floor_mod(clock.hours_per_day)
}

pub fn App.toggle_flap(edit self) {
  @street.toggle_flap(@cat, @hour)
  @changes.push(:flap(@cat, @hour))
  @answer = answers.flap(@street, @cat, @hour)
}

// Breakfast and supper have no hour in common, so the cursor's hour says which is meant.
pub fn App.move_meal(edit self) {
  for meal in Meal.all {
    invariant identical(self, old self)

    from = @street.mealtime(@cat, meal)
    if @street.move_meal(@cat, meal, @hour) {
      if from != @hour { @changes.push(:meal(@cat, meal, from)) }
      @answer = answers.mealtime(@street, @cat, meal)
      return
    }
  }

  @answer = answers.mealtime_refused()
}

pub fn App.toggle_walkway(edit self) {
  garden = @cat.home
  @street.toggle_walkway(garden) catch problem {
    @answer = answers.walkway_refused(problem, garden)
    return
  }

  @changes.push(:walkway(@cat))
  @answer = answers.walkway(@street, garden)
}

// Unlocks your own flap for this hour, wherever the cursor is.
pub fn App.open_for_your_cat(edit self) {
  (@cat, @hour) = (your_cat, clock.hour_of(@street.now))
  if @street.is_locked(@cat, @hour) {
    @toggle_flap()
  } else {
    @answer = answers.already_open(@hour)
  }
}

// Takes back the latest change, and puts the cursor on it.
pub fn App.undo(edit self) {
  spec was = settings(old @street)
  claim if (old @changes).last() is some(it) and not is_under_a_cat(old @street, it) {
    old @changes == @changes + [it] and settings(@street) == undone(was, it)
  } else {
    @changes == old @changes and settings(@street) == was
  }

  claim if @changes.is_empty() { change.are_as_begun(settings(@street)) }

  // Time doesn't go back, and no cat is moved or made to forget.
  claim @street.now == old @street.now and @street.diary == old @street.diary
  claim identical(@timetable, old @timetable) and @street.places == old @street.places
  claim every cat: Cat { @street.round(cat) == (old @street).round(cat) }

  latest = @changes.last() else {
    @answer = answers.nothing_to_undo
    return
  }

  (@cat, @hour) = (latest.cat(), latest.hour() else @hour)

  // If a cat is on the walkway, the change is kept for the next try.
  latest.take_back(edit @street) catch problem {
    @answer = answers.walkway_refused(problem, @cat.home)
    return
  }

  _ = @changes.pop()
  @answer = answers.undone(@street, latest)
}
