// The steps that take no time.
part of world

// Someone tells the party where it is.
pub fn World.guide(edit self) {
  // Neither a veer nor a march that was begun on one outlives this.
  claim @veer is :straight and @interrupted is none
  claim identical(self, World {
    ..old self,
    veer: @veer,
    interrupted: @interrupted,
    events: @events,
  })

  @interrupted = none
  @straighten()
  @observe(:guided(@at.minus(@campaign.start)))
  @look_around()
}

pub fn World.can_restock(self, supply: Size, change: Change) -> Bool {
  @pack.stocks.get(supply) is some(stock) and change != 0 and stock.amount + change >= 0
}

// The party buys, finds or loses some of a supply.
pub fn World.restock(edit self, supply: Size, change: Change) {
  require @can_restock(supply, change)
  claim identical(self, World { ..old self, pack: @pack, events: @events })
  claim @pack.stocks.size == old @pack.stocks.size
  claim every index, stock in old @pack.stocks {
    @pack.stocks[index].amount == stock.amount + if index == supply { change } else { 0 }
  }

  before = @pack
  @pack.stocks[supply].amount += change
  @observe(:restocked(@pack.gains_since(before)))
  @look_around()
}

// Takes a group off the map, as when it's slain.
pub fn World.disband(edit self, group: Size) {
  claim identical(self, World { ..old self, roamers: @roamers, events: @events })
  claim @roamers == (old @roamers).filter(roamer => roamer.group != group)

  @roamers.retain(roamer => roamer.group != group)
  @keep_secret(:disbanded(@campaign.groups[group].sign.name))
  @look_around()
}

// The players write in their own diary.
pub fn World.share_note(edit self, text: Str) {
  claim identical(self, World { ..old self, events: @events })

  @observe(:noted(text))
}

// The game master writes in her log.
pub fn World.hide_note(edit self, text: Str) {
  claim identical(self, World { ..old self, events: @events })

  @keep_secret(:noted(text))
}

// Someone tells the party how far a place is, and which way by the compass.
pub fn World.direct_to(edit self, index: Size) {
  claim identical(self, World { ..old self, events: @events })
  claim World.observe.calls.size == 1
  claim before World.observe(_, observation) {
    observation is :heard_of(sign, offset)
      and (old @places).value.get(index) is some(meant)
      and sign == meant.sign
      and hex.leads_to(old @at, offset, meant.at)
  }

  place = @places.value[index]
  @observe(:heard_of(place.sign, place.at.minus(@at)))
}
