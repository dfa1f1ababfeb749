// A march, from setting its course to arriving.
part of world

// How long it takes to find that there's no way on.
const hours_to_turn_back = 1

// A party that's already veering carries on, unless it's where nobody gets lost, as on a road.
// Any other rolls, unless it's making for a landmark.
fn World.set_course(edit self, direction: Direction, rules: Rules) {
  spec can_stray = old @veer is :straight and (old @campaign).land.terrain_of(old @at)?.lost != 0
  spec is_making_for = rules is :current and (old self).is_making_for_landmark(direction)

  // Of all the places, only a landmark that they can see has any say in whether there's a roll.
  claim Rng.between.calls.size == once_if(can_stray and not is_making_for)
  claim if is_making_for { @course is :straight and identical(@rng, old @rng) }

  // In place of the roll, she reads the name of the first such landmark.
  claim if is_making_for { @events.size == old @events.size + once_if(can_stray) }

  claim if is_making_for and can_stray {
    @events[old @events.size].what is :secret(:made_for(name))
      and @places.value.first_where(place => @sees_landmark_ahead(direction, place))?.sign.name
        == name
  }

  if @terrain().lost == 0 { @straighten() }
  @course = @veer
  if @terrain().lost == 0 or @veer is not :straight { return }

  if rules is :current
      and @lookout().landmark_in(@at.neighbor(direction), @places.value) is some(landmark) {
    return @keep_secret(:made_for(landmark.sign.name))
  }

  night = if @is_dark() { @campaign.tables.day.night_lost } else { 0 }
  chance = @terrain().lost + @weather().lost + night
  roll = @rng.between(1, 100)
  if roll <= chance {
    @course = if @rng.below(2) == 0 { :left } else { :right }
  }

  @keep_secret(:navigated(roll, chance, @course))
}

fn World.straighten(edit self) {
  if @veer is not :straight { @keep_secret(:straightened) }
  @veer = :straight
}

// The cell that a march on the present course really leads to.
fn World.destination(self, direction: Direction) -> Hex {
  @at.plus(@course.true_offset(direction.offset))
}

fn World.hours_to_march(self, direction: Direction) -> Int {
  hours = @campaign.land.hours_to_enter(@destination(direction)) else return hours_to_turn_back
  hours + @weather().slows + @pack.slows()
}

fn World.arrive(edit self, direction: Direction) {
  @veer = @course
  destination = @destination(direction)
  ground = @campaign.land.terrain_at(destination)?.ground else beyond_the_map
  if @campaign.land.hours_to_enter(destination) is none {
    return @observe(:blocked(direction, ground))
  }

  @at = destination
  @observe(:moved(direction, ground))
  @visit_places()
  @meet_groups_here()
}

fn World.visit_places(edit self) {
  for place in @places.value.filter(place => place.at == @at) {
    if place.visibility is not :secret {
      @observe(:reached(place.sign.name))
      @straighten()
    }

    if place.visibility is :secret or not place.note.is_empty() { @keep_secret(:entered(place)) }
  }
}

// A march that began now in this direction would be making for a landmark.
spec fn World.is_making_for_landmark(self, direction: Direction) -> Bool {
  @veer is :straight and any place in @places.value { @sees_landmark_ahead(direction, place) }
}

spec fn World.sees_landmark_ahead(self, direction: Direction, place: Place) -> Bool {
  place.visibility is :landmark
    and hex.leads_to(@at, direction.offset, place.at)
    and @can_see(place.at)
}

// The party is in the cell next to `from` in this direction, unless that can't be entered.
spec fn World.has_gone_straight(self, from: Hex, direction: Direction) -> Bool {
  every cell: Hex {
    if hex.leads_to(from, direction.offset, cell) {
      @at == if @campaign.land.terrain_of(cell)?.hours is none { from } else { cell }
    }
  }
}
