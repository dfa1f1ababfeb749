// Searching the party's cell for secret places.
part of world

// It rolls whether or not anything is hidden here. Otherwise the later rolls would tell the
// players.
fn World.search(edit self) {
  // It makes one roll of a d100, which she reads and which decides what's found.
  claim Rng.between.calls.size == 1
  claim before World.uncover(_, roll) { Rng.between(_, 1, 100) returned roll }
  claim before World.keep_secret(_, secret) {
    secret is :searched(roll) and Rng.between returned roll
  }

  // They stay where they are, with their supplies and their veer.
  claim identical(self, World { ..old self, places: @places, rng: @rng, events: @events })

  // They're only told what it found. If that's nothing, every place is as it was.
  claim @events.size == old @events.size + 2 and @events[old @events.size].what is :secret(_)
  claim @events[old @events.size + 1].what is :observed(:searched(names))
    and World.uncover returned names
    and (not names.is_empty() or @places.value == old @places.value)

  roll = @rng.between(1, 100)
  @keep_secret(:searched(roll))
  @observe(:searched(@uncover(roll)))
}

// Makes a site of each secret place here that the roll finds, and returns their names.
fn World.uncover(edit self, roll: Int) -> List<Text> {
  claim identical(self, World { ..old self, places: @places })
  claim @places.value.size == old @places.value.size
  claim every index, place in old @places.value {
    @places.value[index]
      == if is_found(place, @at, roll) { Place { ..place, visibility: :site } } else { place }
  }

  claim result
    == (old @places.value).filter(place => is_found(place, @at, roll)).map(place => place.sign.name)
  claim every name in result { @is_at(name) }

  var names = List<Text>()
  for index in 0..@places.value.size {
    place = @places.value[index]
    if place.at == @at and place.visibility is :secret and roll <= place.find {
      names.push(place.sign.name)
      @places.edit_value(places => places[index].visibility = :site)
    }
  }

  names
}

spec fn is_found(place: Place, searched: Hex, roll: Int) -> Bool {
  place.visibility is :secret and place.at == searched and place.find >= roll
}
