// When a meal is still to be learned, and the hour at which today's is served.
//
// At midnight a cat learns the hour at which the meal that it ate was served, whichever hour is set
// by then. `Mind.sleep_on_it` does that, and this file foresees it for the player. A *new hour* is
// any other than the one at which the cat expects the meal.
part of street

pub fn Street.is_to_learn(self, cat: Cat, meal: Meal) -> Bool {
  @is_new_hour(cat, meal, @mealtime(cat, meal)) or @may_teach_new_hour(cat, meal)
}

// A meal that isn't still to be learned stays so, and the cat keeps expecting it at that hour. This
// is the rule's main claim, and `App.pass_minute` makes it for every minute that passes.
pub spec fn learned_meals_stay_so(before: Street, after: Street) -> Bool {
  every cat: Cat {
    every meal: Meal {
      if not before.is_to_learn(cat, meal) {
        not after.is_to_learn(cat, meal)
          and after.round(cat).mealtime(meal) == before.round(cat).mealtime(meal)
      }
    }
  }
}

// Whether today's meal is at a new hour, and the cat has eaten it or still may.
pub fn Street.may_teach_new_hour(self, cat: Cat, meal: Meal) -> Bool {
  house = @houses[Int(cat)]
  is_coming = not house.is_served(meal) and @is_new_hour(cat, meal, @serving_hour(cat, meal))
  is_in_bowl = house.bowl is some(it) and it.meal == meal and @is_new_hour(cat, meal, it.hour)
  was_eaten = @minds[Int(cat)].eaten_at_new_hour(meal) is not none
  is_coming or is_in_bowl or was_eaten
}

fn Street.is_new_hour(self, cat: Cat, meal: Meal, hour: Hour) -> Bool {
  hour != @round(cat).mealtime(meal)
}

// The hour at which today's meal was served, or will be if it's left as it's set. One that's
// overdue comes in the next minute, which may be in the next hour.
pub fn Street.serving_hour(self, cat: Cat, meal: Meal) -> Hour {
  @houses[Int(cat)].served_at[Int(meal)] else max(@mealtime(cat, meal), hour_of(@now + 1))
}
