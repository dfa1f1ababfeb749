// Groups meet when one of them enters a cell that another is in. There's no roll for an encounter.
part of world

// The party has just entered its cell.
fn World.meet_groups_here(edit self) {
  claim @at == old @at and @roamers.size == old @roamers.size
  claim every index, roamer in old @roamers {
    @roamers[index].at == roamer.at
      and World.encounter(index: index).calls.size == once_if(roamer.at == @at)
  }

  for index in 0..@roamers.size {
    if @roamers[index].at == @at { @encounter(index) }
  }
}

// The groups move one at a time. Returns whether any of them came upon the party.
fn World.move_groups(edit self) -> Bool {
  claim @at == old @at and @roamers.size == old @roamers.size
  claim every index, roamer in old @roamers {
    World.encounter(index: index).calls.size
      == once_if(roamer.at != @at and @roamers[index].at == @at)
  }

  claim result == World.encounter called

  origins = @roamers.map(roamer => roamer.at)
  var was_met = false
  for index in 0..@roamers.size {
    if not @roamers[index].roam(@campaign.value, @at, @hour, edit @rng) { continue }
    if @roamers[index].at == @at {
      @encounter(index)
      was_met = true
    }
  }

  @note_crossings(origins)
  was_met
}

// Every encounter with the party goes through here.
fn World.encounter(edit self, index: Size) {
  proved require index < @roamers.size and @roamers[index].at == @at
  claim @events.size == old @events.size + 2
  claim @events[old @events.size].what is :observed(:met(_))
  claim @events[old @events.size + 1].what is :secret(:encountered(_, _))

  @roamers[index].meet_party(@hour)
  group = copy @group_of(@roamers[index])
  @observe(:met(group.looks))
  @keep_secret(:encountered(group.sign.name, group.note))
}

// Tells the game master which groups have come together, or passed head on, since they were at
// `origins`. It waits until all have moved, since one may be leaving the cell that another enters.
fn World.note_crossings(edit self, origins: [Hex]) {
  roamers = @roamers
  for index, arrival in roamers {
    if arrival.at == origins[index] { continue }
    for other_index, other in roamers {
      has_passed = arrival.at == origins[other_index] and other.at == origins[index]
      if other.at != arrival.at and not has_passed { continue }

      was_with_it = origins[other_index] == origins[index]
      is_noted = other_index < index and other.at != origins[other_index]
      if was_with_it or is_noted { continue }
      @keep_secret(:crossed(@group_of(arrival).sign.name, @group_of(other).sign.name, arrival.at))
    }
  }
}

spec fn once_if(condition: Bool) -> Int {
  if condition { 1 } else { 0 }
}
