// A journey from its start: the orders that were given, where they led, and the record of it.
import ./campaign/campaign { Campaign }
import ./common/hex { Hex }
import ./note
import ./players/knowledge { Entry, Knowledge }
import ./world { Activity, Change, Event, Rules, World }

// One step of a journey.
pub type Order =
  | spend_time(Activity)
  | guide
  | restock(supply: Size, change: Change)
  | disband(group: Size)
  | players_note(text: Text)
  | secret_note(text: Text)
  // Directions to the place that has this position in the map's table.
  | lead(place: Size)

// A line of the game master's log. `at` and `believed` are cells of the true map.
pub data LogEntry { hour: Int, at: Hex, believed: Hex, text: Text, is_secret: Bool }

// An order that was given, and what undoing it goes back to. The log and the diary only grow, so
// their sizes are enough.
type Step {
  order: Order,
  rules: Rules,
  world: World,
  knowledge: Knowledge,
  log_size: Size,
  diary_size: Size,
}

pub type Journey {
  // These two are the game master's.
  pub readonly world: World,
  pub readonly log: List<LogEntry> = [],
  // These two are the players'.
  pub readonly knowledge: Knowledge,
  pub readonly diary: List<Entry> = [],
  steps: List<Step> = [],
  // The orders that the journey had before the landmark rule.
  old_orders: List<Order>,
}

pub fn Journey.new(take campaign: Campaign, seed: Int, take old_orders: List<Order> = []) -> Journey
    uses nothing {
  claim result.world.is_quiet()

  start = World.new(campaign, seed)
  var journey = Journey { knowledge: Knowledge.new(start.sight()), world: start, old_orders }
  journey.record_events()
  journey
}

// The cell of the true map that the party thinks it's in.
pub fn Journey.believed(self) -> Hex { @world.campaign.start.plus(@knowledge.at) }

// By how many cells the party's reckoning is wrong.
pub fn Journey.gap(self) -> Int { @world.at.distance(@believed()) }

// The orders that led here, without those that were undone.
pub fn Journey.orders(self) -> List<Order> { @steps.map(step => step.order) }

fn Journey.has_seen(self, place: Size) -> Bool {
  @knowledge.pins.value.has(@world.places.value[place].sign.name)
}

// The places that a lead can be given to, by their positions in the map's table. The nearest come
// first, and ties are in the table's order.
pub fn Journey.unseen_places(self) -> List<Size> {
  places = @world.places.value
  List
    .filled_by(places.size, index => Size(index))
    .filter(index => not @has_seen(index))
    .sorted_by(index => @world.at.distance(places[index].at))
}

pub fn Journey.allows(self, order: Order) -> Bool {
  match order {
    :spend_time(_) | :guide => true
    :restock(supply, change) => @world.can_restock(supply, change)
    :disband(group) => @world.roamers.any(roamer => roamer.group == group)
    :players_note(text) | :secret_note(text) => note.is_valid(text)
    :lead(place) => place < @world.places.value.size and not @has_seen(place)
  }
}

// A step that was first taken before the landmark rule goes as it did then, whether it's replayed
// or undone and given again. That ends with the first order that's new or different.
fn Journey.rules_for(self, order: Order) -> Rules {
  if @steps.last()?.rules == :current or @old_orders.get(@steps.size) != order { return :current }
  :before_landmarks
}

// It can't read the clock or roll other dice, so an order that's undone or replayed goes the same.
pub fn Journey.give(edit self, order: Order) uses nothing {
  require @allows(order)
  claim @orders() == (old self).orders() + [order]

  // It does what was ordered, and nothing else.
  claim match order {
    :spend_time(activity) => World.work_at(activity: activity) called
    :guide => World.guide called
    :restock(supply, change) => World.restock(supply: supply, change: change) called
    :disband(group) => World.disband(group: group) called
    :players_note(text) => World.share_note(text: text) called
    :secret_note(text) => World.hide_note(text: text) called
    :lead(place) => World.direct_to(index: place) called
  }

  claim World.work_at.calls.size
      + World.guide.calls.size
      + World.restock.calls.size
      + World.disband.calls.size
      + World.share_note.calls.size
      + World.hide_note.calls.size
      + World.direct_to.calls.size
    == 1

  // A step only goes by the old rules if it's the order that an old save had at this point.
  claim before World.work_at(_, _, rules) {
    rules is :current or (old @old_orders).get(old @steps.size) == order
  }

  // No event is left over for a later step, so nothing of the game master's note reaches the
  // players, and a lead or a note of theirs changes neither where they believe they are nor what
  // they've seen.
  claim @world.is_quiet()
  claim if (old @world).is_quiet() and order is :secret_note(_) {
    identical(@knowledge, old @knowledge) and @diary == old @diary
  }

  claim if (old @world).is_quiet() and order is :lead(_) | :players_note(_) {
    @knowledge.differs_only_in_leads(old @knowledge)
  }

  // The party only learns from the world's events.
  claim never uses Knowledge.learn except [Journey.record]

  // Nobody is met but by moving, which takes time.
  claim never uses World.encounter except [World.pass_hour]

  rules = @rules_for(order)
  @steps.push(Step {
    order,
    rules,
    world: @world,
    knowledge: @knowledge,
    log_size: @log.size,
    diary_size: @diary.size,
  })

  match order {
    :spend_time(activity) => @world.work_at(activity, rules)
    :guide => @world.guide()
    :restock(supply, change) => @world.restock(supply, change)
    :disband(group) => @world.disband(group)
    :players_note(text) => @world.share_note(text)
    :secret_note(text) => @world.hide_note(text)
    :lead(place) => @world.direct_to(place)
  }

  @record_events()
}

fn Journey.record_events(edit self) {
  for event in @world.take_events() { @record(event) }
}

// Tells the party what they've observed. The log has their diary too, set in the true cells.
fn Journey.record(edit self, event: Event) {
  claim if event.what is :secret(_) {
    identical(@knowledge, old @knowledge) and @diary == old @diary
  }

  claim before Knowledge.learn(_, _, told) {
    event.what is :observed(observation) and identical(told, observation)
  }

  // What they write is added to the diary, at that hour and where they believe they are.
  claim (old @diary).is_prefix_of(@diary)
  claim every entry in @diary[old @diary.size..] {
    entry.at == @knowledge.at and entry.hour == event.hour
  }

  match event.what {
    :secret(secret) => @add_to_log(event, secret.sentence(), is_secret: true)
    :observed(observation) => for entry in @knowledge.learn(event.hour, observation) {
      @add_to_log(event, entry.text, is_secret: false)
      @diary.push(entry)
    }
  }
}

fn Journey.add_to_log(edit self, event: Event, text: Str, is_secret: Bool) {
  @log.push(LogEntry { hour: event.hour, at: event.at, believed: @believed(), text, is_secret })
}

// Takes back the latest order. Returns false if there's none.
pub fn Journey.undo(edit self) -> Bool {
  step = @steps.pop() else return false
  @world = step.world
  @knowledge = step.knowledge
  @log.truncate(step.log_size)
  @diary.truncate(step.diary_size)
  true
}

// Giving any order and undoing it leaves every part of the journey as it was. That includes the
// earlier steps, so the same goes for any number of orders.
pub fn undo_is_exact(journey: Journey, order: Order) -> ProofOnly<Bool> {
  require journey.allows(order)
  claim result

  var changed = copy journey
  changed.give(order)
  was_undone = changed.undo()
  proof_only(was_undone and identical(changed, journey))
}
