// What the party carries.
pub module

pub data Supply {
  name: Text,
  // How much the whole party uses each evening.
  daily: Size,
  // The hours that going without it adds to a march.
  slows: Size,
}

pub data Stock {
  supply: Supply,
  amount: Size,
  // Whether there was too little at the latest meal.
  is_short: Bool = false,
}

// So much of the named supply.
pub data Portion { name: Text, amount: Int }

// The stocks are in the order of the supplies table.
pub data Pack { stocks: List<Stock> }

// Uses a day's worth of each supply, or what's left of it.
pub fn Pack.eat(edit self) {
  claim @stocks.size == old @stocks.size
  claim every index, before in old @stocks { is_after_meal(@stocks[index], before) }

  for edit stock in @stocks {
    stock.is_short = stock.amount < stock.supply.daily
    stock.amount -= min(stock.amount, stock.supply.daily)
  }
}

// This is what a meal leaves of the earlier pack.
pub spec fn Pack.is_after_meal(self, earlier: Pack) -> Bool {
  @stocks.size == earlier.stocks.size
    and every index, before in earlier.stocks { is_after_meal(@stocks[index], before) }
}

// The party either has a full ration, or eats all that there is and goes short.
spec fn is_after_meal(after: Stock, before: Stock) -> Bool {
  eaten = before.amount - after.amount
  ration = before.supply.daily
  after.supply == before.supply
    and if after.is_short { after.amount == 0 and eaten < ration } else { eaten == ration }
}

// What has been gained since the earlier pack. A loss is negative.
pub fn Pack.gains_since(self, earlier: Pack) -> List<Portion> {
  var gains = List<Portion>()
  for index, stock in @stocks {
    amount = stock.amount - earlier.stocks[index].amount
    if amount != 0 { gains.push(Portion { name: stock.supply.name, amount }) }
  }

  gains
}

pub fn Pack.shortages(self) -> List<Text> {
  @stocks.filter(stock => stock.is_short).map(stock => stock.supply.name)
}

// The hours that the party's shortages add to a march.
pub fn Pack.slows(self) -> Int {
  @stocks.sum(stock => if stock.is_short { stock.supply.slows } else { 0 })
}

pub fn Stock.summary(self) -> Text {
  amount = "{@amount} {@supply.name}"
  if @is_short { return "{amount} (went short)" }
  if @supply.daily == 0 { return amount }
  "{amount} ({(@amount / @supply.daily).with_noun("day", "days")})"
}
