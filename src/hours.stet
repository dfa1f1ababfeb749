// The passing of hours, while the party works at an activity.
part of world

// Spends hours on an activity until it's done, or an encounter interrupts it.
pub fn World.work_at(edit self, activity: Activity, rules: Rules) {
  // The hours that passed and those that are left come to what the activity costs.
  claim if old @interrupted is some(task) and task.activity == activity {
    @due() - old @hour == task.hours_left and @course == old @course
  } else {
    (old self).costs(activity, @course, @due() - old @hour)
  }

  claim World.pass_hour.calls.size == @hour - old @hour
  claim before World.pass_hour(_, doing, _) { doing == activity }

  // Only a search that's carried to its end can make a secret known.
  claim (activity is :search and @interrupted is none) or identical(@places, old @places)

  // However they veer, they're only told of the direction that they meant to take.
  claim before World.observe(_, observation) {
    match observation {
      :moved(direction, _) | :blocked(direction, _) => activity == :march(direction)
      :guided(_) | :heard_of(_, _) | :noted(_) => false
      else => true
    }
  }

  // A course is set as a march begins, and only then.
  claim World.set_course.calls.size
    == once_if(activity is :march(_) and (old @interrupted)?.activity != activity)
  claim before World.set_course(_, direction, rules_used) {
    activity == :march(direction) and rules_used == rules and not World.pass_hour called
  }

  // A march that's making for a landmark goes straight.
  claim if rules is :current and activity is :march(direction) and World.set_course called {
    if (old self).is_making_for_landmark(direction) { @course is :straight }
  }

  // A straight march ends where it was meant to, even after an interruption.
  claim if activity is :march(direction) and @course is :straight and World.complete called {
    @has_gone_straight(old @at, direction)
  }

  // It's completed once, unless an encounter stops it short. No hour passes after an encounter.
  claim World.complete.calls.size == once_if(@hour > old @hour and @interrupted is none)
  claim before World.pass_hour(_, _, _) { not World.encounter called }
  claim if @interrupted is some(task) {
    task.activity == activity and task.hours_left > 0 and @at == old @at and World.encounter called
  }

  hours = match @interrupted.take() {
    some(task) if task.activity == activity => task.hours_left
    else => @begin(activity, rules)
  }

  for hours_left in reverse 0..hours {
    invariant World.complete.calls.size == once_if(hours > 0 and hours_left == 0)
    invariant World.complete called or @at == old @at
    invariant if activity is :march(direction) and @course is :straight and World.complete called {
      @has_gone_straight(old @at, direction)
    }

    was_met = @pass_hour(activity, is_last: hours_left == 0)
    if was_met and hours_left > 0 {
      @interrupted = Task { activity, hours_left }
      return @observe(:interrupted)
    }
  }
}

// Moves everything on by an hour. Returns whether a group came upon the party.
fn World.pass_hour(edit self, activity: Activity, is_last: Bool) -> Bool {
  claim @hour == old @hour + 1

  // They eat at dusk and at no other time. Nothing else changes their pack but the end of a forage.
  claim Pack.eat.calls.size == once_if(@hour % 24 == @campaign.tables.day.dusk)
  claim (is_last and activity is :forage)
    or if Pack.eat called { @pack.is_after_meal(old @pack) } else { @pack == old @pack }

  // A search is made once, as its last hour ends, and nothing else changes a place.
  claim World.search.calls.size == once_if(is_last and activity is :search)
  claim (is_last and activity is :search) or identical(@places, old @places)

  // They only move as a march ends, and then by one cell on their course, if it can be entered.
  claim if is_last and activity is :march(direction) {
    every cell: Hex {
      if (old @course).leads_to(old @at, direction.offset, cell) {
        @at == if @campaign.land.terrain_of(cell)?.hours is none { old @at } else { cell }
      }
    }
  } else {
    @at == old @at
  }

  // A group is met once if the party enters its cell, and once if it then enters the party's. So
  // one that only stays with the party isn't met again.
  claim @roamers.size == old @roamers.size
  claim every index, roamer in old @roamers {
    World.encounter(index: index).calls.size
      == once_if(@at != old @at and roamer.at == @at)
        + once_if(roamer.at != @at and @roamers[index].at == @at)
  }

  @hour += 1

  // The party moves before the groups do, so two that come head on can't pass each other.
  if is_last { @complete(activity) }
  if @hour >= @weather_ends { @turn_weather() }
  if calendar.hour_of_day(@hour) == @campaign.tables.day.dusk { @eat() }
  was_met = @move_groups()
  @look_around()
  was_met
}

// Returns how many hours the activity will take.
fn World.begin(edit self, activity: Activity, rules: Rules) -> Int {
  match activity {
    :march(direction) => {
      @set_course(direction, rules)
      @hours_to_march(direction)
    }
    :wait => 1
    :forage | :search => @campaign.tables.day.forage_hours
    :camp => {
      @observe(:camped)
      calendar.hours_until(@hour, @campaign.tables.day.dawn)
    }
  }
}

fn World.complete(edit self, activity: Activity) {
  match activity {
    :march(direction) => @arrive(direction)
    :wait => @observe(:waited)
    :forage => @gather()
    :search => @search()
    :camp => @straighten()
  }
}

fn World.gather(edit self) {
  before = @pack
  forage = @terrain().forage
  for (supply, dice) in forage { @pack.stocks[supply].amount += dice.roll(edit @rng) }
  @observe(:foraged(@pack.gains_since(before)))
}

fn World.eat(edit self) {
  before = @pack
  @pack.eat()
  if @pack != before or not @pack.shortages().is_empty() {
    @observe(:ate(@pack.gains_since(before), @pack.shortages()))
  }
}

fn World.turn_weather(edit self) {
  earlier = @weather_kind
  @weather_kind = @campaign.tables.weathers[earlier].roll_next(edit @rng)
  @weather_ends = @hour + @campaign.tables.weathers[@weather_kind].lasts.roll(edit @rng)
  if @weather_kind != earlier { @observe(:weather_turned(@weather().name)) }
}

// The hour at which the latest activity ended, or will end if it's taken up again.
spec fn World.due(self) -> Int { @hour + (@interrupted?.hours_left else 0) }

// The tables give this many hours for an activity that begins now, on this course if it's a march.
spec fn World.costs(self, activity: Activity, course: Veer, hours: Int) -> Bool {
  day = @campaign.tables.day
  match activity {
    :wait => hours == 1
    :forage | :search => hours == day.forage_hours
    :camp => 1 <= hours <= 24 and (@hour + hours - day.dawn) % 24 == 0
    :march(direction) => every cell: Hex {
      if course.leads_to(@at, direction.offset, cell) { @costs_to_enter(cell, hours) }
    }
  }
}

spec fn World.costs_to_enter(self, cell: Hex, hours: Int) -> Bool {
  walking = @campaign.land.terrain_of(cell)?.hours else return hours == 1
  hunger = @pack.stocks.sum(stock => if stock.is_short { stock.supply.slows } else { 0 })
  @campaign.tables.weathers.get(@weather_kind) is some(sky)
    and hours == walking + sky.slows + hunger
}
