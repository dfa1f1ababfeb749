// Searching the party's cell for secret places.
part of world

// It rolls whether or not anything is hidden here. Otherwise the later rolls would tell the
// players.
fn World.search(edit self) {
  roll = @rng.between(1, 100)
  @keep_secret(:searched(roll))
  @observe(:searched(@uncover(roll)))
}

// Makes a site of each secret place here that the roll finds, and returns their names.
fn World.uncover(edit self, roll: Int) -> List<Text> {
  var names = List<Text>()
  for index in 0..@places.value.size {
    place = @places.value[index]
    if place.at == @at and place.visibility is :secret and roll <= place.find {
      names.push(place.sign.name)
      @places.edit_value(places => places[index].visibility = :site)
    }
  }

  names
}
