// The street, a minute at a time.
import ./cast { Cat, Garden, Meal, Outing, your_cat }
import ./clock { Hour, Minute, hour_of, minutes_per_hour }
import ./diary { Demand, Entry, Event }
import ./house { House }
import ./mind { Encounter, Experience, Mind, Serving }
import ./round { Round }
import ./scent { Marks }

part learning, rules

// How long a cat takes to cross a garden, and how long it sits at a flap before it uses it.
const minutes_per_garden = 5
const minutes_at_flap = 3

// How long two cats glare at each other, and how long a cat that backs off stays scared.
const minutes_of_standoff = 8
const minutes_scared = 30

// An outing is missed unless the cat has this long in peace at its haunt.
const minutes_to_enjoy = 15

// A cat is shut out if it's still waiting to get in after this long.
const minutes_shut_out = 60

// There's only so much timber, but a walkway can be taken down and put up somewhere else.
pub const max_walkways = 2

// A cat only ever goes into its own house. One that's on a walkway is above a garden and not in it,
// so it meets nobody, and neither leaves nor reads marks.
pub type Place = indoors | garden(Garden) | walkway(Garden)

pub type WalkwayProblem = leads_nowhere | never_crossed | no_timber | cat_on_it

// What a cat is in the middle of.
pub data Activity {
  arrived_at: Minute = 0,
  busy_until: Minute = 0,
  bristling_until: Minute = 0,
  minutes_enjoyed: Size = 0,           // On this outing.
  last_outing: (Outing, Int)? = none,  // The last that it set out for, with its starting hour.
  last_scare: Encounter? = none,
  at_flap_since: Minute? = none,  // It's waiting to go in or out.
}

// Each array has an item for each cat, or for each cat's house.
pub type Street {
  pub readonly now: Minute = 0,
  pub readonly houses: [House; 6],
  pub readonly walkways: [Bool; 6] = [false; 6],
  pub readonly places: [Place; 6] = [:indoors; 6],
  pub readonly activities: [Activity; 6] = [Activity {}; 6],
  pub readonly marks: Marks = Marks.new(),
  pub readonly diary: List<Entry> = [],
  minds: [Mind; 6],
}
  claim @walkways.count(is_built => is_built) <= 2
  claim every garden: Garden {
    if @walkways[Int(garden)] { is_on_a_route(garden) }
  }
  claim every place in @places {
    if place is :walkway(garden) { @walkways[Int(garden)] }
  }
  claim every entry in @diary { entry.at <= @now }
  claim every method { passes_no_locked_flap(old self, self) }
  claim every method { cats_take_one_step(old self, self) }
  claim every method except [toggle_flap] { flaps_stay_as_set(old self, self) }
  claim every method except [move_meal] { meals_stay_as_set(old self, self) }
  claim every method { rounds_are_explained(old self, self) }
  claim every method except [write] { adds_only_true_entries(old self, self) }
  claim every method { remembers_only_what_happened(old self, self) }
  claim every method { scares_are_real(old self, self) }
  claim every method { marks_are_left_in_person(old self, self) }
  claim every method { cats_invent_no_past(old self, self) }
  claim every method { serves_each_meal_once(old self, self) }
  claim every method { no_food_vanishes(old self, self) }
  claim every method { waits_are_timed(old self, self) }

  // These four count time at a haunt, and each claims `outing_is_judged` instead.
  claim every method except [tick, react, take_turn, judge_outing] {
    credits_nobody(old self, self)
  }

pub fn Street.new() -> Street {
  claim has_served_nothing(result) and result.houses.all(house => house.bowl is none)
  claim result.now == 0 and result.diary.is_empty() and result.marks.left_at == [[none; 6]; 6]
  claim every cat: Cat {
    mind.is_blank(result.minds[Int(cat)], cat) and enjoyed(result, cat) == 0
  }

  var houses = [House.new(your_cat); 6], minds = [Mind.new(your_cat); 6]
  for at, cat in Cat.all { (houses[at], minds[at]) = (House.new(cat), Mind.new(cat)) }
  Street { houses, minds }
}

pub fn Street.place(self, cat: Cat) -> Place { @places[Int(cat)] }

pub fn Street.round(self, cat: Cat) -> Round { @minds[Int(cat)].round }

pub fn Street.is_locked(self, cat: Cat, hour: Hour) -> Bool { @houses[Int(cat)].locked_hours[hour] }

pub fn Street.toggle_flap(edit self, cat: Cat, hour: Hour) {
  claim every whose: Cat {
    every at: Hour {
      (is_flap_locked(self, whose, at) != is_flap_locked(old self, whose, at))
        == (whose == cat and at == hour)
    }
  }

  @houses[Int(cat)].toggle_flap(hour)
}

// The hour that's set for a meal, whatever the cat expects.
pub fn Street.mealtime(self, cat: Cat, meal: Meal) -> Hour { @houses[Int(cat)].mealtime(meal) }

// Returns false if the household won't serve that meal at that hour.
pub fn Street.move_meal(edit self, cat: Cat, meal: Meal, hour: Hour) -> Bool {
  claim result == if meal == :breakfast { 5 <= hour <= 10 } else { 15 <= hour <= 19 }
  claim every whose: Cat {
    every which: Meal {
      is_moved = result and whose == cat and which == meal
      due_at(self, whose, which) == if is_moved { hour } else { due_at(old self, whose, which) }
    }
  }

  @houses[Int(cat)].move_meal(meal, hour)
}

pub fn Street.has_walkway(self, garden: Garden) -> Bool { @walkways[Int(garden)] }

pub fn Street.spare_walkways(self) -> Int { max_walkways - @walkways.count(is_built => is_built) }

// Builds a walkway along the top of a garden's back fence, or takes down the one that's there.
pub fn Street.toggle_walkway(edit self, garden: Garden) {
  claim succeeds
    == (is_on_a_route(garden)
      and not (old @places).has(:walkway(garden))
      and ((old @walkways)[Int(garden)] or (old @walkways).count(is_built => is_built) < 2))
  claim every other: Garden {
    (@walkways[Int(other)] != (old @walkways)[Int(other)]) == (succeeds and other == garden)
  }

  if garden is :heap | :grass { fail WalkwayProblem.leads_nowhere }
  if not garden.is_crossed() { fail WalkwayProblem.never_crossed }
  if @places.has(:walkway(garden)) { fail WalkwayProblem.cat_on_it }
  if not @has_walkway(garden) and @spare_walkways() == 0 { fail WalkwayProblem.no_timber }
  @walkways[Int(garden)] = not @has_walkway(garden)
}

// Lets one minute pass.
pub fn Street.tick(edit self) {
  claim @now == old @now + 1
  claim every cat: Cat { outing_is_judged(old self, self, cat) }
  claim every cat: Cat { long_wait_is_reported(self, cat) }
  claim every cat: Cat { has_marked_its_place(self, cat) }
  claim if clock.minute_of_day(@now) == 0 { remembers_only_this_minute(old self, self) }
  claim if clock.minute_of_day(@now) == 0 { has_served_nothing(self) }
  claim every cat: Cat { has_served_what_is_due(self, cat) }

  @now += 1
  if clock.minute_of_day(@now) == 0 { @start_day() }
  @move_cats()
  @leave_marks()

  // Nothing is noticed until the cats react, so all of a new day's memories come from that.
  spec settled = self
  spec is_midnight = clock.minute_of_day(@now) == 0
  prove every cat: Cat { not is_midnight or @minds[Int(cat)].today.is_empty() }
  prove every cat: Cat { @houses[Int(cat)].bowl == (old @houses)[Int(cat)].bowl }
  @react()
  prove if is_midnight { has_served_nothing(self) }
  prove if is_midnight { remembers_only_this_minute(settled, self) }
}

fn Street.start_day(edit self) {
  proved require clock.minute_of_day(@now) == 0
  claim adds_only(old self, self, :midnight) and has_served_nothing(self)
  claim every cat: Cat { @minds[Int(cat)].today.is_empty() }

  for cat in Cat.all {
    invariant adds_only(old self, self, :midnight) and adds_only_true_entries(old self, self)

    @houses[Int(cat)].start_day()
    for shift in @minds[Int(cat)].sleep_on_it() { @write(:shifted(cat, shift)) }
  }
}

fn Street.move_cats(edit self) {
  claim adds_only(old self, self, :moving)
  claim every cat: Cat { last_scare(self, cat) == last_scare(old self, cat) }

  for at, cat in Cat.all {
    invariant adds_only(old self, self, :moving) and adds_only_true_entries(old self, self)
    invariant at > Int(your_cat) or @diary == old @diary
    invariant every waiting in at..6 { @places[waiting] == (old @places)[waiting] }
    invariant waits_are_timed(old self, self)
    invariant every waiting in at..6 {
      @activities[waiting].at_flap_since == (old @activities)[waiting].at_flap_since
    }

    @head_for_goal(cat)
  }
}

// Nobody moves here, so all of it is about where the cats are this minute.
fn Street.react(edit self) {
  claim is_reaction(old self, self)
  claim every cat: Cat { has_served_what_is_due(self, cat) }
  claim every cat: Cat { outing_is_judged(old self, self, cat) }
  claim every cat: Cat { long_wait_is_reported(self, cat) }

  @settle_standoffs()
  for at, cat in Cat.all {
    // The turns so far add up to one reaction, which keeps all of the street's rules.
    invariant is_reaction(old self, self)
    invariant every done in Cat.all[..at] { has_served_what_is_due(self, done) }
    invariant every done in Cat.all[..at] { outing_is_judged(old self, self, done) }
    invariant every done in Cat.all[..at] { long_wait_is_reported(self, done) }
    invariant every waiting in Cat.all[at..] {
      enjoyed(self, waiting) == enjoyed(old self, waiting)
    }

    spec earlier = self
    @take_turn(cat)
    proof reactions_add_up(old self, earlier, self)
  }
}

fn Street.settle_standoffs(edit self) {
  claim is_reaction(old self, self)

  for cat in Cat.all {
    for rival in Cat.all {
      spec earlier = self
      @confront(cat, rival)
      proof reactions_add_up(old self, earlier, self)
    }
  }
}

// What a cat does once the standoffs have been settled.
fn Street.take_turn(edit self, cat: Cat) {
  claim is_reaction(old self, self)
  claim has_served_what_is_due(self, cat)
  claim long_wait_is_reported(self, cat)
  claim outing_is_judged(old self, self, cat)
  claim every other: Cat {
    other == cat or enjoyed(self, other) == enjoyed(old self, other)
  }

  for rival in Cat.all {
    spec earlier = self
    @sniff(cat, rival)
    proof reactions_add_up(old self, earlier, self)
  }

  @feed(cat)
  @report_long_wait(cat)
  @judge_outing(cat)
}

// It's the caller that has to prove that the entry is true.
fn Street.write(edit self, event: Event) { @diary.push(Entry { at: @now, event }) }

// Food stays in the bowl until it's eaten, the next meal is served or the day ends.
fn Street.feed(edit self, cat: Cat) {
  claim is_reaction(old self, self)
  claim has_served_what_is_due(self, cat)

  for meal in Meal.all {
    if @houses[Int(cat)].serve(meal, hour_of(@now)) is some(uneaten) {
      @write(:went_hungry(cat, uneaten.meal))
    }
  }

  if @place(cat) is :indoors {
    if @houses[Int(cat)].empty_bowl() is some(serving) { @minds[Int(cat)].notice(:meal(serving)) }
  } else if clock.minute_of_day(@now) == clock.minutes_per_day - 1 {
    if @houses[Int(cat)].empty_bowl() is some(uneaten) { @write(:went_hungry(cat, uneaten.meal)) }
  }
}

// A cat that got in this very minute is no longer waiting.
fn Street.report_long_wait(edit self, cat: Cat) {
  claim is_reaction(old self, self)
  claim long_wait_is_reported(self, cat)

  since = @activities[Int(cat)].at_flap_since else return
  if @place(cat) is not :indoors and @now - since == minutes_shut_out { @write(:shut_out(cat)) }
}

// The outing that the cat's round has for this hour.
fn Street.outing(self, cat: Cat) -> Outing? { @round(cat).outing_at(hour_of(@now)) }

// The garden that the cat wants to be in, or none if it wants to be indoors.
fn Street.goal(self, cat: Cat) -> Garden? {
  if @is_scared(cat) { return none }
  outing = try @outing(cat)
  haunt = cat.haunt(outing)
  journey = (cat.home.distance_to(haunt) + 1) * minutes_per_garden + minutes_at_flap
  sets_out = @round(cat).start(outing) * minutes_per_hour + cat.dawdle
  leaves_for_home = @round(cat).end(outing) * minutes_per_hour - journey

  // It doesn't leave the house if it would have to leave for home before it got there.
  last_chance = if @place(cat) is :indoors { leaves_for_home - journey } else { leaves_for_home }
  if sets_out <= clock.minute_of_day(@now) < last_chance { haunt } else { none }
}

// Where a cat goes next on the way to its goal, if no flap stops it. It takes a walkway past any
// garden that it's only crossing.
fn Street.next_place(self, cat: Cat) -> Place {
  goal = @goal(cat)
  match @place(cat) {
    :indoors => if goal is none { :indoors } else { :garden(cat.home) }
    :garden(here) if here == cat.home and goal is none => :indoors
    :garden(here) | :walkway(here) => {
      target = goal else cat.home
      next = here.toward(target)
      if next != target and @has_walkway(next) { :walkway(next) } else { :garden(next) }
    }
  }
}

// A cat that's free goes on to its next place, unless it has to wait at its flap.
fn Street.head_for_goal(edit self, cat: Cat) {
  claim adds_only(old self, self, :moving)
  claim cat == your_cat or @diary == old @diary
  claim every other: Cat { other == cat or @place(other) == (old self).place(other) }
  claim every other: Cat {
    other == cat or at_flap_since(self, other) == at_flap_since(old self, other)
  }

  claim every whose: Cat { last_scare(self, whose) == last_scare(old self, whose) }

  @note_outing(cat)
  if @now < @activities[Int(cat)].busy_until { return }
  to = @next_place(cat)
  uses_flap = @is_through_flap(cat, to)
  if uses_flap and @activities[Int(cat)].at_flap_since is none {
    @come_to_flap(cat)
  } else if not (uses_flap and @is_locked(cat, hour_of(@now))) {
    @walk(cat, to)
  }
}

// Keeps the outing that the cat is due out on, which its later demands will be about.
fn Street.note_outing(edit self, cat: Cat) {
  if @goal(cat) is not none and @outing(cat) is some(outing) {
    @activities[Int(cat)].last_outing = (outing, @round(cat).start(outing))
  }
}

fn Street.is_through_flap(self, cat: Cat, to: Place) -> Bool {
  (@place(cat) is :indoors) != (to is :indoors)
}

// Begins a cat's wait at its flap. If it's your cat, that's a demand.
fn Street.come_to_flap(edit self, cat: Cat) {
  proved require @is_through_flap(cat, @next_place(cat)) and at_flap_since(self, cat) is none

  edit activity = @activities[Int(cat)]
  activity.at_flap_since = @now
  activity.busy_until = @now + minutes_at_flap
  if cat == your_cat { @write(:asked(@demand(cat))) }
}

// This is the only function that moves a cat. It ends any wait at the flap, even if the cat stays.
fn Street.walk(edit self, cat: Cat, to: Place) {
  proved require to == @next_place(cat)
  proved require not (@is_through_flap(cat, to) and @is_locked(cat, hour_of(@now)))

  edit activity = @activities[Int(cat)]
  activity.at_flap_since = none
  if to == @places[Int(cat)] { return }
  activity.arrived_at = @now
  activity.busy_until = @now + minutes_per_garden
  @places[Int(cat)] = to
}

// Why a cat has just come to its flap. The clock can't say which outing that's about, since a cat
// may still be on its way home when the next day's round begins.
fn Street.demand(self, cat: Cat) -> Demand {
  (outing, start) = @activities[Int(cat)].last_outing else panic("only an outing takes a cat out")
  scare = @activities[Int(cat)].last_scare
  if @place(cat) is :indoors {
    began = @now - clock.minute_of_day(@now) + start * minutes_per_hour
    if scare is some(it) and it.at >= began { :try_again(it) } else { :set_out(outing, start) }
  } else {
    if scare is some(it) and @is_scared(cat) { :take_refuge(it) } else { :come_home(outing, start) }
  }
}

// Counts a cat's time at its haunt, and in the outing's last minute says if it had too little.
fn Street.judge_outing(edit self, cat: Cat) {
  claim is_reaction(old self, self)
  claim outing_is_judged(old self, self, cat)
  claim every other: Cat {
    other == cat or enjoyed(self, other) == enjoyed(old self, other)
  }

  outing = @outing(cat) else return
  if @goal(cat) is some(haunt) and @place(cat) == :garden(haunt) {
    @activities[Int(cat)].minutes_enjoyed += 1
  }

  if clock.minute_of_day(@now) == @round(cat).end(outing) * minutes_per_hour - 1 {
    enjoyed = replace(edit @activities[Int(cat)].minutes_enjoyed, 0)
    if enjoyed < minutes_to_enjoy { @write(:missed_outing(cat, outing)) }
  }
}

// A scared cat runs for home, and stops for nobody.
pub fn Street.is_scared(self, cat: Cat) -> Bool {
  @activities[Int(cat)].last_scare is some(scare) and @now - scare.at < minutes_scared
}

fn Street.leave_marks(edit self) {
  claim every cat: Cat { has_marked_its_place(self, cat) }

  for cat in Cat.all {
    if @place(cat) is :garden(garden) { @marks.leave(garden, cat, @now) }
  }
}

// Has a standoff if these cats are in one garden, and it's `cat` that would win it.
fn Street.confront(edit self, cat: Cat, rival: Cat) {
  claim is_reaction(old self, self)

  :garden(garden) = @place(cat) else return
  if @place(rival) != :garden(garden) or not rival.gives_way_to(cat, garden) { return }
  if @is_scared(cat) or @is_scared(rival) { return }

  @write(:standoff(cat, rival, garden))
  @meet(cat, rival, garden, backed_off: false)
  @meet(rival, cat, garden, backed_off: true)
}

fn Street.meet(edit self, cat: Cat, rival: Cat, garden: Garden, backed_off: Bool) {
  proved require are_together(self, cat, rival, garden)
  proved require backed_off == cat.gives_way_to(rival, garden)
  proved require not (backed_off and @is_scared(cat))

  @encounter(cat, Encounter {
    contact: :meeting,
    at: @now,
    garden,
    rival,
    rival_at: @now,
    backed_off,
  })

  edit activity = @activities[Int(cat)]
  activity.bristling_until = @now + minutes_of_standoff
  activity.busy_until = activity.bristling_until
}

// A cat reads the marks in a garden as it arrives. None of them will stop it going home.
fn Street.sniff(edit self, cat: Cat, rival: Cat) {
  claim is_reaction(old self, self)

  if rival == cat or @activities[Int(cat)].arrived_at != @now { return }
  :garden(garden) = @place(cat) else return
  rival_at = @marks.read(garden, rival, @now) else return
  is_alarming = cat.gives_way_to(rival, garden) and @now - rival_at < cat.caution
  backed_off = is_alarming and @goal(cat) is not none
  if backed_off { @write(:turned_back(cat, rival, garden)) }
  @encounter(cat, Encounter { contact: :scent, at: @now, garden, rival, rival_at, backed_off })
}

fn Street.encounter(edit self, cat: Cat, encounter: Encounter) {
  proved require is_witness(self, cat, encounter)
  proved require not (encounter.backed_off and @is_scared(cat))

  @minds[Int(cat)].notice(:encounter(encounter))
  if encounter.backed_off { @activities[Int(cat)].last_scare = encounter }
}
