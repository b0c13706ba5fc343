// Plays at random while an onlooker writes down where every cat is in every minute. The rules are
// then checked against those notes, and not against anything that the cats or the street worked
// out.
import random
import ./cast { Cat, Garden, Meal, Outing }
import ./clock { Hour }
import ./demand as demands
import ./diary { Demand, Entry, Event }
import ./mind { Contact, Serving }
import ./peace
import ./round { Round }
import ./street { Place, Street }
import ./timetable { Timetable }

type Minutes = Int where 0 <= it <= 600

type Move = flap(Cat, Hour) | meal(Cat, Meal, Hour) | walkway(Garden) | wait(Minutes)

// The onlooker's own account of a household's day.
data Kitchen {
  mealtimes: [Hour; 2],
  served: List<Serving> = [],
  bowl: Serving? = none,
  eaten: List<Serving> = [],
}

// Returns the meal that's thrown away in this minute, if any.
fn Kitchen.pass_minute(edit self, now: Int, is_cat_in: Bool) -> Meal? {
  hour = now / 60 % 24
  var wasted: Serving? = none
  for meal in Meal.all {
    if hour >= @mealtimes[Int(meal)] and not @served.any(it => it.meal == meal) {
      @served.push(Serving { meal, hour })
      wasted = replace(edit @bowl, Serving { meal, hour })
    }
  }

  if is_cat_in and @bowl.take() is some(serving) { @eaten.push(serving) }
  if now % 1440 == 1439 { wasted = @bowl.take() }
  wasted?.meal
}

// A time that the diary says a cat backed off, once the onlooker has found that to be possible.
data Fright { at: Int, contact: Contact, rival: Cat }

// `places` has an item for each minute since the start. `locked` is the onlooker's own copy of the
// flap hours.
type Onlooker {
  street: Street,
  timetable: Timetable,
  places: List<[Place; 6]>,
  locked: Set<(Cat, Int)>,
  kitchens: List<Kitchen>,
  wasted_meals: List<Entry> = [],
  frights: List<List<Fright>> = List.filled(6, []),
  minutes_at_haunt: [Int; 6] = [0; 6],
  missed_outings: List<Entry> = [],
  busy_until: [Int; 6] = [0; 6],
  waiting_since: [Int?; 6] = [none; 6],  // When each cat came to its flap to go in.
  long_waits: List<(Int, Cat)> = [],     // The minute in which each reached an hour.
  last_demand: (Int, Demand)? = none,
  last_turn: (Outing, Int)? = none,  // The last outing that Clem was due out on, and when it began.
}

fn Onlooker.new() -> Onlooker {
  var locked = Set<(Cat, Int)>()
  for cat in [Cat.clem, Cat.duchess] {
    for hour in [22, 23, 0, 1, 2, 3, 4, 5] { locked.add((cat, hour)) }
  }

  Onlooker {
    street: Street.new(),
    timetable: Timetable.new(),
    places: [[:indoors; 6]],
    locked,
    kitchens: Cat.all.map(cat => Kitchen { mealtimes: cast.usual_mealtimes(cat) }),
  }
}

fn Onlooker.play(edit self, move: Move) {
  rounds = Cat.all.map(cat => @street.round(cat))
  match move {
    :flap(cat, hour) => {
      @street.toggle_flap(cat, hour)
      if @locked.has((cat, hour)) {
        _ = @locked.swap_remove((cat, hour))
      } else {
        @locked.add((cat, hour))
      }
    }
    :meal(cat, meal, hour) => {
      is_allowed = if meal == :breakfast { 5 <= hour <= 10 } else { 15 <= hour <= 19 }
      expect @street.move_meal(cat, meal, hour) == is_allowed
      if is_allowed { @kitchens[Int(cat)].mealtimes[Int(meal)] = hour }
    }
    :walkway(garden) => @street.toggle_walkway(garden) catch _ {}  // A refusal is a move too.
    :wait(minutes) => {
      for _ in 0..minutes { @watch_minute() }
      return
    }
  }

  expect Cat.all.map(cat => @street.round(cat)) == rounds
}

fn Onlooker.watch_minute(edit self) {
  rounds = Cat.all.map(cat => @street.round(cat))
  written = @street.diary.size
  @street.tick()
  @timetable.observe(@street)
  now = @places.size
  @places.push(@street.places)
  expect @street.diary[written..].all(entry => entry.at == now)
  for cat in Cat.all { @watch_flap(cat, now) }
  news = @street.diary[written..].map(entry => entry.event)
  for event in news {
    if event is :asked(demand) { @check_demand(demand, now) } else { @check_fright(event, now) }
  }

  if (@place(:clem, now - 1) is :indoors) != (@place(:clem, now) is :indoors) {
    (asked_at, demand) = @last_demand.take() else panic("Clem used her flap without asking")
    expect now >= asked_at + 3 and demand.is_to_go_out() == (@place(:clem, now) is not :indoors)
  }

  for cat in Cat.all {
    if (@place(cat, now - 1) is :indoors) != (@place(cat, now) is :indoors) {
      expect not @locked.has((cat, now / 60 % 24))
      expect [@place(cat, now - 1), @place(cat, now)].has(:garden(cat.home))
    }

    if now % 1440 == 0 {
      @check_change(cat, rounds[Int(cat)], now, news)
    } else {
      expect @street.round(cat) == rounds[Int(cat)]
    }

    @check_company(cat, now)
    @watch_kitchen(cat, now)
    for outing in Outing.all { @watch_outing(cat, outing, now) }
  }

  if now % 1440 == 0 { @check_explanations() }
}

fn Onlooker.check_fright(edit self, event: Event, now: Int) {
  if event is :standoff(winner, loser, garden) {
    expect winner != loser and not @is_scared(winner, now) and not @is_scared(loser, now)
    expect @place(winner, now) == :garden(garden) and @place(loser, now) == :garden(garden)
    @frights[Int(loser)].push(Fright { at: now, contact: :meeting, rival: winner })
    for cat in [winner, loser] { @busy_until[Int(cat)] = now + 8 }
  }

  if event is :turned_back(cat, rival, garden) {
    expect cat != rival and not @is_scared(cat, now)
    expect Outing.all.any(outing => @is_due_out(cat, outing, now))  // It wasn't going home.
    expect @place(cat, now) == :garden(garden) and @place(cat, now - 1) != :garden(garden)
    expect @places.last_items(cat.caution).any(places => places[Int(rival)] == :garden(garden))
    @frights[Int(cat)].push(Fright { at: now, contact: :scent, rival })
  }
}

// The reason that a demand will be given is the real one.
fn Onlooker.check_demand(edit self, demand: Demand, now: Int) {
  @last_demand = (now, demand)
  last_fright = @frights[Int(Cat.clem)].last()
  round = @street.round(:clem)
  expect @is_scared(:clem, now) == (demand is :take_refuge(_))
  match demand {
    :set_out(outing, start) => {
      began = now - now % 1440 + start * 60
      expect start == round.start(outing) and began <= now < began + 120
      expect (last_fright?.at else -1) < began
    }
    :come_home(outing, start) => {
      (turn, began) = @last_turn else panic("she hasn't been out")
      expect outing == turn and start * 60 == began % 1440 and 90 <= now - began < 150
    }
    :take_refuge(scare) | :try_again(scare) => {
      expect last_fright == Fright { at: scare.at, contact: scare.contact, rival: scare.rival }
      expect now < scare.at + 120 and @place(scare.rival, scare.rival_at) == :garden(scare.garden)
    }
  }
}

fn Onlooker.is_scared(self, cat: Cat, now: Int) -> Bool {
  @frights[Int(cat)].last() is some(fright) and now < fright.at + 30
}

// No standoff is left out of the diary, so of two cats in one garden, one is running from
// something.
fn Onlooker.check_company(self, cat: Cat, now: Int) {
  here = @place(cat, now)
  if here is not :garden(_) or @is_scared(cat, now) { return }
  expect Cat.all.all(other => other == cat or @place(other, now) != here or @is_scared(other, now))
}

// It's past the cat's time to set out, and not yet its time to leave for home.
fn Onlooker.is_due_out(self, cat: Cat, outing: Outing, now: Int) -> Bool {
  minute = now % 1440 - @street.round(cat).start(outing) * 60
  way_home = 5 * (Int(cat.haunt(outing)) - Int(cat.home)).abs() + 8
  cat.dawdle <= minute < 120 - way_home
}

// Time at the haunt counts unless the cat is scared, isn't due out yet or should have left for
// home.
fn Onlooker.watch_outing(edit self, cat: Cat, outing: Outing, now: Int) {
  minute = now % 1440 - @street.round(cat).start(outing) * 60
  is_there = @place(cat, now) == :garden(cat.haunt(outing)) and not @is_scared(cat, now)
  if cat == :clem and minute == cat.dawdle { @last_turn = (outing, now - minute) }
  if is_there and @is_due_out(cat, outing, now) { @minutes_at_haunt[Int(cat)] += 1 }
  if minute == 119 and replace(edit @minutes_at_haunt[Int(cat)], 0) < 15 {
    @missed_outings.push(Entry { at: now, event: :missed_outing(cat, outing) })
  }
}

// A cat in its own garden goes to its flap as soon as it's free and has no reason to be out.
fn Onlooker.watch_flap(edit self, cat: Cat, now: Int) {
  (at, here) = (Int(cat), @place(cat, now))
  if here != @place(cat, now - 1) {
    (@waiting_since[at], @busy_until[at]) = (none, now + 5)
  } else if here == :garden(cat.home) and now >= @busy_until[at] {
    if Outing.all.any(outing => @is_due_out(cat, outing, now)) and not @is_scared(cat, now) {
      @waiting_since[at] = none
    } else if @waiting_since[at] is none {
      (@waiting_since[at], @busy_until[at]) = (now, now + 3)
    }
  }

  if @waiting_since[at] == now - 60 { @long_waits.push((now, cat)) }
}

fn Onlooker.watch_kitchen(edit self, cat: Cat, now: Int) {
  is_cat_in = @place(cat, now) is :indoors
  edit kitchen = @kitchens[Int(cat)]
  if now % 1440 == 0 {
    expect kitchen.served.map(it => it.meal) == [:breakfast, :supper]
    kitchen = Kitchen { mealtimes: kitchen.mealtimes }
  }

  if kitchen.pass_minute(now, is_cat_in) is some(meal) {
    @wasted_meals.push(Entry { at: now, event: :went_hungry(cat, meal) })
  }

  expect @street.houses[Int(cat)].bowl == kitchen.bowl
  expect kitchen.served.all(it => @street.serving_hour(cat, it.meal) == it.hour)
}

fn Onlooker.place(self, cat: Cat, minute: Int) -> Place { @places[minute][Int(cat)] }

// A round changes only in ways that the day just gone accounts for. The diary has one line for each
// change, which gives a real cause.
fn Onlooker.check_change(self, cat: Cat, before: Round, midnight: Int, news: [Event]) {
  after = @street.round(cat)
  for meal in Meal.all {
    eaten = @kitchens[Int(cat)].eaten.first_where(serving => serving.meal == meal)
    expect after.mealtime(meal) == (eaten?.hour else before.mealtime(meal))
  }

  var lines = Deque.of(
    news.filter(event => event is :shifted(who, _) and who == cat).map(event => event.words())
  )
  for outing in Outing.all {
    if outing.follows is some(meal) and after.mealtime(meal) != before.mealtime(meal) {
      hour = after.mealtime(meal)
      expect after.start(outing) == hour + 1
      expect lines.pop_front() == "{cat.title} now expects {meal.name} at {hour.zero_pad(2)}:00."
    } else if after.start(outing) != before.start(outing) {
      line = lines.pop_front() else panic("the diary leaves out a change")
      move = "{cat.title} moves the {outing.title} to {after.start(outing).zero_pad(2)}:00"
      began = midnight - 1440 + before.start(outing) * 60
      expect @frights[Int(cat)].any(fright => {
        cause = if fright.contact == :scent { "smelling" } else { "meeting" }
        began <= fright.at < began + 120 and line == "{move} after {cause} {fright.rival.title}."
      })
    }
  }

  expect lines.is_empty()
}

fn Onlooker.check_diary(self) {
  expect @street.diary.filter(entry => entry.event is :went_hungry(_, _)) == @wasted_meals
  expect @street.diary.filter(entry => entry.event is :missed_outing(_, _)) == @missed_outings
  lines = @street.diary.map(entry => "{entry.at} {entry.event.words()}")
  expect lines.filter(line => line.contains("shut out"))
    == @long_waits.map(((at, cat)) => "{at} {cat.title} has been shut out for an hour.")
}

// Each thing that went wrong for a cat is one trouble, on the day that it happened.
fn Onlooker.check_troubles(self) {
  defeats = @frights.flat_map(frights => frights.filter(it => it.contact == :meeting))
  minutes = defeats.map(it => it.at)
    + (@wasted_meals + @missed_outings).map(entry => Int(entry.at))
    + @long_waits.map(((at, _)) => at)
  for day in 0..@places.size / 1440 {
    expect peace.tally(@street.diary, day + 1).troubles() == minutes.count(at => at / 1440 == day)
  }
}

// Checks each of the last 24 hours, counting the one that's under way.
fn Onlooker.check_timetable(self) {
  last_hour = (@places.size - 1) / 60
  for hour in max(last_hour - 23, 0)..=last_hour {
    notes = @places[hour * 60..].first_items(60)
    for garden in Garden.all {
      slot = @timetable.latest(garden, hour % 24) else panic("a watched hour is missing")
      expect slot.minutes
        == Cat.all.map(cat => notes.count(places => places[Int(cat)] == :garden(garden)))
      expect slot.had_standoff == @street.diary.any(entry => {
        entry.at / 60 == hour and entry.event is :standoff(_, _, place) and place == garden
      })

      expect slot.was_missed_by == Cat.all.map(cat => @missed_outings.any(entry => {
        entry.at / 60 == hour
          and entry.event is :missed_outing(who, outing)
          and who == cat
          and cat.haunt(outing) == garden
      }))
    }
  }
}

// The last seven finished days. These count from 0.
fn Onlooker.week(self) -> List<Int> {
  today = (@places.size - 1) / 1440
  List.filled_by(min(today, 7), index => today - 1 - index)
}

// Checks what's counted from the last seven finished days, and the day before each hour's latest.
fn Onlooker.check_week(self) {
  last_hour = (@places.size - 1) / 60
  days = @week()
  expect @timetable.days_watched() == days.size
  for cat in Cat.all {
    for garden in Garden.all {
      for hour in 0..24 {
        seen = days.count(day => @saw(cat, garden, day * 24 + hour))
        expect @timetable.days_seen(cat, garden, hour) == seen

        day_before = last_hour - (last_hour - hour).floor_mod(24) - 24
        expect @timetable.latest(garden, hour, days_earlier: 1)?.has(cat)
          == if day_before >= 0 { @saw(cat, garden, day_before) } else { none }
      }
    }
  }
}

// `hour` counts from the start of the game.
fn Onlooker.saw(self, cat: Cat, garden: Garden, hour: Int) -> Bool {
  @places[hour * 60..].first_items(60).any(places => places[Int(cat)] == :garden(garden))
}

// None of yesterday's demands is a mystery, and each of the week's is explained just as far as the
// finished days bear it out.
fn Onlooker.check_explanations(self) {
  today = (@places.size - 1) / 1440
  for entry in @street.diary.filter(entry => entry.at / 1440 >= today - 7) {
    :asked(demand) = entry.event else continue
    words = demands.explain(demand, @timetable)
    if entry.at / 1440 == today - 1 { expect words != "Who knows why?" }

    days = @week().count(day => @bears_out(demand, day))
    expect (words == "Who knows why?") == (days == 0)
    expect words.starts_with("Something to do with") == (days == 1)
  }
}

fn Onlooker.bears_out(self, demand: Demand, day: Int) -> Bool {
  match demand {
    :set_out(outing, start) | :come_home(outing, start) => [start, start + 1].any(hour => {
      @saw(:clem, Cat.clem.haunt(outing), day * 24 + hour) or @missed_outings.has(Entry {
        at: day * 1440 + hour * 60 + 59,
        event: :missed_outing(:clem, outing),
      })
    })
    :take_refuge(scare) | :try_again(scare) =>
      @saw(scare.rival, scare.garden, day * 24 + scare.rival_at / 60 % 24)
  }
}

fn audit(moves: [Move]) {
  var onlooker = Onlooker.new()
  for move in moves { onlooker.play(move) }
  onlooker.check_timetable()

  // This gives the last moves a night to take effect.
  for _ in 0..3 { onlooker.play(:wait(500)) }
  onlooker.check_diary()
  onlooker.check_troubles()
  onlooker.check_timetable()
  onlooker.check_week()
  onlooker.check_explanations()
}

test "the rules hold whatever the player does" (moves: List<Move>) { audit(moves.first_items(40)) }

// There are about five turns to a day.
fn meddling(seed: u64, turns: Size) -> List<Move> {
  var rng = random.new(seed), moves = List<Move>()
  for _ in 0..turns {
    cat = Cat.all[rng.below(6)]
    meal = Meal.all[rng.below(2)]
    moves.push(:flap(cat, rng.below(24)))
    moves.push(:meal(cat, meal, meal.earliest + rng.below(5)))
    moves.push(:walkway(Garden.all[rng.below(6)]))
    moves.push(:wait(rng.below(600)))
  }

  moves
}

test "the rules hold through a month of meddling" { audit(meddling(each(1, 2, 3), turns: 150)) }

// Generated moves make short games. Run this with `--for` to search longer ones.
test "the rules hold through any ten days of meddling" (seed: u64) {
  audit(meddling(seed, turns: 50))
}

// Single hours seldom keep a cat waiting, so this locks and opens flaps for hours on end.
test "the rules hold while cats are shut in and out" (seed: u64) {
  var rng = random.new(seed), moves = List<Move>()
  for move in meddling(seed, turns: 25) {
    moves.push(move)
    if move is :flap(cat, first) {
      for hour in first + 1..first + rng.below(12) { moves.push(:flap(cat, hour % 24)) }
    }
  }

  audit(moves)
}
