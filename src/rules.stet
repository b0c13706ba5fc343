// What the claims on a Street mean. Most of these compare the street before and after one of its
// methods. None of this is built into the game.
part of street

// ## Flaps, and waiting at them

spec fn is_flap_locked(street: Street, cat: Cat, hour: Hour) -> Bool {
  street.houses[Int(cat)].locked_hours[hour]
}

spec fn flaps_stay_as_set(before: Street, after: Street) -> Bool {
  every cat: Cat {
    after.houses[Int(cat)].locked_hours == before.houses[Int(cat)].locked_hours
  }
}

// Any cat that has gone in or out did so at an hour when its flap was unlocked.
spec fn passes_no_locked_flap(before: Street, after: Street) -> Bool {
  every cat: Cat {
    if (before.place(cat) is :indoors) != (after.place(cat) is :indoors) {
      not is_flap_locked(before, cat, hour_of(after.now))
    }
  }
}

spec fn at_flap_since(street: Street, cat: Cat) -> Minute? {
  street.activities[Int(cat)].at_flap_since
}

// A wait at a flap is timed from the minute that it begins, and is never begun again. One to get in
// ends only when the cat is in, or is due out on an outing.
spec fn waits_are_timed(before: Street, after: Street) -> Bool {
  every cat: Cat {
    match (at_flap_since(before, cat), at_flap_since(after, cat)) {
      (none, none) => true
      (none, some(since)) => since == after.now
        and (after.place(cat) is :indoors or after.place(cat) == :garden(cat.home))
      (some(was), some(since)) => since == was and after.place(cat) == before.place(cat)
      (some(_), none) => before.place(cat) != :garden(cat.home)
        or after.place(cat) is :indoors
        or is_due_out(after, cat)
    }
  }
}

// It's outside, and came to its flap just an hour ago.
spec fn has_waited_an_hour(street: Street, cat: Cat) -> Bool {
  street.place(cat) is not :indoors
    and at_flap_since(street, cat) is some(since)
    and street.now == since + 60
}

spec fn long_wait_is_reported(street: Street, cat: Cat) -> Bool {
  if has_waited_an_hour(street, cat) {
    street.diary.has(Entry { at: street.now, event: :shut_out(cat) })
  }
}

// ## Where cats go, and their outings

// A cat goes in and out only by its own garden, so the flap that it passes is its own. Outdoors it
// goes no further than next door.
spec fn cats_take_one_step(before: Street, after: Street) -> Bool {
  every cat: Cat {
    match (before.place(cat), after.place(cat)) {
      (:indoors, :indoors) => true
      (:indoors, outside) | (outside, :indoors) => outside == :garden(cat.home)
      (:garden(from) | :walkway(from), :garden(to) | :walkway(to)) => -1 <= Int(to) - Int(from) <= 1
    }
  }
}

// Some cat has its home on one side of the garden, and an outing on the other.
spec fn is_on_a_route(garden: Garden) -> Bool {
  any cat: Cat {
    any outing: Outing {
      (home, here, haunt) = (Int(cat.home), Int(garden), Int(cat.haunt(outing)))
      home < here < haunt or haunt < here < home
    }
  }
}

spec fn are_together(street: Street, one: Cat, other: Cat, garden: Garden) -> Bool {
  one != other and street.place(one) == :garden(garden) and street.place(other) == :garden(garden)
}

// One of the cat's outings is under way, and it isn't yet time to leave for home. That takes five
// minutes for each garden, counting both ends, and three at the flap.
spec fn is_due_out(street: Street, cat: Cat) -> Bool {
  any outing: Outing {
    minute = street.now % 1440 - street.round(cat).start(outing) * 60
    gardens = (Int(cat.haunt(outing)) - Int(cat.home)).abs() + 1
    cat.dawdle <= minute < 120 - (5 * gardens + 3)
  }
}

spec fn enjoyed(street: Street, cat: Cat) -> Size { street.activities[Int(cat)].minutes_enjoyed }

// A cat is credited with a minute only while it's at the haunt of the outing that's under
// way. If it has fewer than 15 when that outing ends, the diary says so.
spec fn outing_is_judged(before: Street, after: Street, cat: Cat) -> Bool {
  had = enjoyed(before, cat)
  has = enjoyed(after, cat)
  round = after.round(cat)
  outing = round.outing_at(hour_of(after.now)) else return has == had
  if after.now % 1440 == (round.start(outing) + 2) * 60 - 1 {
    has == 0
      and if had < 15 {
        after.diary.has(Entry { at: after.now, event: :missed_outing(cat, outing) })
      }
  } else {
    has == had or (has == had + 1 and after.place(cat) == :garden(cat.haunt(outing)))
  }
}

spec fn credits_nobody(before: Street, after: Street) -> Bool {
  every cat: Cat { enjoyed(after, cat) == enjoyed(before, cat) }
}

// ## Marks and scares

spec fn last_marked(street: Street, garden: Garden, cat: Cat) -> Minute? {
  street.marks.left_at[Int(garden)][Int(cat)]
}

// A mark changes only when its cat is in that garden, and then bears this minute.
spec fn marks_are_left_in_person(before: Street, after: Street) -> Bool {
  every garden: Garden {
    every cat: Cat {
      last_marked(after, garden, cat) == last_marked(before, garden, cat)
        or (last_marked(after, garden, cat) == after.now and after.place(cat) == :garden(garden))
    }
  }
}

spec fn has_marked_its_place(street: Street, cat: Cat) -> Bool {
  if street.place(cat) is :garden(garden) { last_marked(street, garden, cat) == street.now }
}

// The cat is in that garden, where there's a bolder cat's mark that's fresh enough to alarm it.
spec fn smells_danger(street: Street, cat: Cat, rival: Cat, garden: Garden) -> Bool {
  street.place(cat) == :garden(garden)
    and cat.gives_way_to(rival, garden)
    and last_marked(street, garden, rival) is some(left_at)
    and street.now - left_at < cat.caution
}

spec fn last_scare(street: Street, cat: Cat) -> Encounter? {
  street.activities[Int(cat)].last_scare
}

// Its latest scare is from this minute, so an older one can't be given as its reason.
spec fn was_just_scared(street: Street, cat: Cat) -> Bool {
  last_scare(street, cat) is some(scare) and scare.at == street.now
}

// A new scare happened in this minute, to a cat that wasn't still running home from the last one.
spec fn scares_are_real(before: Street, after: Street) -> Bool {
  every cat: Cat {
    scare = last_scare(after, cat)
    was_running = last_scare(before, cat) is some(last) and after.now < last.at + 30
    scare == last_scare(before, cat)
      or (scare is some(it) and it.backed_off and is_witness(after, cat, it) and not was_running)
  }
}

// ## Meals

spec fn is_served(street: Street, cat: Cat, meal: Meal) -> Bool {
  street.houses[Int(cat)].served_at[Int(meal)] is not none
}

// The hour at which the household means to serve a meal, whatever its cat expects.
spec fn due_at(street: Street, cat: Cat, meal: Meal) -> Hour {
  street.houses[Int(cat)].mealtimes[Int(meal)]
}

spec fn meals_stay_as_set(before: Street, after: Street) -> Bool {
  every cat: Cat {
    after.houses[Int(cat)].mealtimes == before.houses[Int(cat)].mealtimes
  }
}

spec fn is_due(street: Street, cat: Cat, meal: Meal) -> Bool {
  due_at(street, cat, meal) <= hour_of(street.now)
}

// The food was in the cat's bowl already, or it has just been served and bears this very hour.
spec fn is_on_offer(before: Street, after: Street, cat: Cat, serving: Serving) -> Bool {
  before.houses[Int(cat)].bowl == serving
    or (serving.hour == hour_of(after.now)
      and not is_served(before, cat, serving.meal)
      and is_served(after, cat, serving.meal))
}

// Food gets into a bowl only by being served. A meal is served only when it's due, and can't be
// served again until midnight.
spec fn serves_each_meal_once(before: Street, after: Street) -> Bool {
  every cat: Cat {
    (if after.houses[Int(cat)].bowl is some(serving) { is_on_offer(before, after, cat, serving) })
      and (every meal: Meal {
        match (is_served(before, cat, meal), is_served(after, cat, meal)) {
          (false, true) => is_due(after, cat, meal)
          (true, false) => clock.minute_of_day(after.now) == 0
          else => true
        }
      })
  }
}

// Food that's served, or was in the bowl, is there now, has been eaten, or is in the diary as
// missed.
spec fn no_food_vanishes(before: Street, after: Street) -> Bool {
  every cat: Cat {
    every serving: Serving {
      if is_on_offer(before, after, cat, serving) {
        after.houses[Int(cat)].bowl == serving
          or after.minds[Int(cat)].today.has(:meal(serving))
          or after.diary.has(Entry { at: after.now, event: :went_hungry(cat, serving.meal) })
      }
    }
  }
}

spec fn has_served_nothing(street: Street) -> Bool {
  every cat: Cat {
    every meal: Meal { not is_served(street, cat, meal) }
  }
}

spec fn has_served_what_is_due(street: Street, cat: Cat) -> Bool {
  every meal: Meal {
    if is_due(street, cat, meal) { is_served(street, cat, meal) }
  }
}

// ## What cats remember, and their rounds

// A round changes only at midnight, and only in ways that the cat's day accounts for.
spec fn rounds_are_explained(before: Street, after: Street) -> Bool {
  every cat: Cat {
    (after.round(cat) == before.round(cat) or clock.minute_of_day(after.now) == 0)
      and mind.is_explained(before.round(cat), after.round(cat), before.minds[Int(cat)].today)
  }
}

spec fn cats_invent_no_past(before: Street, after: Street) -> Bool {
  every cat: Cat {
    mind.invents_no_past(before.minds[Int(cat)], after.minds[Int(cat)])
  }
}

// Whether the cat is where it would have to be, this minute, to have this encounter. It backs off
// from a meeting only if it's the loser, and from a mark only if that's fresh and a bolder cat's,
// and it isn't time to go home.
spec fn is_witness(street: Street, cat: Cat, it: Encounter) -> Bool {
  it.at == street.now and match it.contact {
    :meeting => are_together(street, cat, it.rival, it.garden)
      and it.rival_at == street.now
      and it.backed_off == cat.gives_way_to(it.rival, it.garden)
    :scent => street.place(cat) == :garden(it.garden)
      and it.rival != cat
      and street.marks.read(it.garden, it.rival, street.now) == it.rival_at
      and if it.backed_off {
        cat.gives_way_to(it.rival, it.garden)
          and street.now - it.rival_at < cat.caution
          and is_due_out(street, cat)
      }
  }
}

spec fn is_lived(before: Street, after: Street, cat: Cat, experience: Experience) -> Bool {
  match experience {
    :meal(serving) => after.place(cat) is :indoors and is_on_offer(before, after, cat, serving)
    :encounter(it) => is_witness(after, cat, it)
  }
}

spec fn remembers_only_what_happened(before: Street, after: Street) -> Bool {
  every cat: Cat {
    every experience in after.minds[Int(cat)].today {
      before.minds[Int(cat)].today.has(experience) or is_lived(before, after, cat, experience)
    }
  }
}

spec fn remembers_only_this_minute(before: Street, after: Street) -> Bool {
  every cat: Cat {
    every experience in after.minds[Int(cat)].today { is_lived(before, after, cat, experience) }
  }
}

// ## The diary

// Your cat is at its flap, on the side that the demand says, and any scare is its latest one.
spec fn is_true_demand(before: Street, after: Street, demand: Demand) -> Bool {
  is_in = after.place(your_cat) is :indoors
  is_out = after.place(your_cat) == :garden(your_cat.home)
  match demand {
    :set_out(_, _) => is_in
    :come_home(_, _) => is_out
    :try_again(scare) => is_in and last_scare(before, your_cat) == scare
    :take_refuge(scare) => is_out and last_scare(before, your_cat) == scare
  }
}

// That a missed outing or meal really was missed is only tested, by the audit.
spec fn is_true(before: Street, after: Street, event: Event) -> Bool {
  match event {
    :standoff(winner, loser, garden) => are_together(after, winner, loser, garden)
      and loser.gives_way_to(winner, garden)
      and was_just_scared(after, loser)
    :turned_back(cat, rival, garden) => smells_danger(after, cat, rival, garden)
      and is_due_out(after, cat)
      and was_just_scared(after, cat)
    :shifted(cat, shift) =>
      mind.is_true_shift(shift, before.round(cat), after.round(cat), before.minds[Int(cat)].today)
    :shut_out(cat) => has_waited_an_hour(after, cat)
    :asked(demand) => is_true_demand(before, after, demand)
    :missed_outing(_, _) | :went_hungry(_, _) => true
  }
}

// The diary only grows, and each new entry is dated this minute and true.
spec fn adds_only_true_entries(before: Street, after: Street) -> Bool {
  before.diary.is_prefix_of(after.diary) and every at in before.diary.size..after.diary.size {
    after.diary[at].at == after.now and is_true(before, after, after.diary[at].event)
  }
}

// ## The phases of a minute

// The part of a minute in which an event is written.
type Phase = midnight | moving | reacting

spec fn phase_of(event: Event) -> Phase {
  match event {
    :shifted(_, _) => :midnight
    :asked(_) => :moving
    :standoff(_, _, _)
      | :turned_back(_, _, _)
      | :missed_outing(_, _)
      | :went_hungry(_, _)
      | :shut_out(_) => :reacting
  }
}

spec fn adds_only(before: Street, after: Street, phase: Phase) -> Bool {
  every at in before.diary.size..after.diary.size { phase_of(after.diary[at].event) == phase }
}

// What holds all through the part of a minute in which nobody moves.
spec fn is_reaction(before: Street, after: Street) -> Bool {
  after.now == before.now
    and after.places == before.places
    and after.marks == before.marks
    and (every cat: Cat {
      mind.has_only_noticed(before.minds[Int(cat)], after.minds[Int(cat)]) and every meal: Meal {
        if is_served(before, cat, meal) { is_served(after, cat, meal) }
      }
    })
    and (every cat: Cat { at_flap_since(after, cat) == at_flap_since(before, cat) })
    and flaps_stay_as_set(before, after)
    and meals_stay_as_set(before, after)
    and adds_only_true_entries(before, after)
    and adds_only(before, after, :reacting)
    and scares_are_real(before, after)
    and remembers_only_what_happened(before, after)
    and serves_each_meal_once(before, after)
    and no_food_vanishes(before, after)
}

proof fn reactions_add_up(first: Street, second: Street, third: Street) {
  require is_reaction(first, second), is_reaction(second, third)
  claim is_reaction(first, third)
}
