// What staff are taken to know of each train, which is what the moved list compares it with.
import ../convert { Card, Conversion }
import ../rules/meeting { MeetingPoint }
import ../rules/placing { Passenger }

// What's left of a train that had a card when staff were last told.
type Memory = remembered(points: List<MeetingPoint>, passengers: List<Passenger>) | forgotten

// `memories` is by id. Only lists that an older version of the page saved can have a flagged train.
pub type Knowledge {
  pub readonly has_been_told: Bool = false,
  memories: Map<Text, Memory> = Map(),
  has_flagged_train: Bool = false,
}

// What staff know until they're first told.
pub const booked_plan = Knowledge {}

// `told` is what the lists converted to when staff were last told. Trains are forgotten from that,
// and not from the lists, since one train's line may name a town that another's message needs.
pub fn Knowledge.new(told: Conversion?, forgotten_ids: [Text] = []) -> Knowledge {
  // A forgotten train is like one that staff never heard of, and any other is as they were told.
  claim every card: Card {
    result.points(card) == points_spec(card, told, forgotten_ids)
  }

  claim every card: Card {
    every today: Conversion {
      result.passengers(card, today) == passengers_spec(card, today, told, forgotten_ids)
    }
  }

  conversion = told else return booked_plan
  memories =
    Map.of(conversion.cards, card => (card.id(), memory_of(card, conversion, forgotten_ids)))
  Knowledge {
    has_been_told: true,
    memories,
    has_flagged_train: not conversion.problems_in(:trains).is_empty(),
  }
}

fn memory_of(card: Card, told: Conversion, forgotten_ids: [Text]) -> Memory {
  if forgotten_ids.has(card.id()) { return :forgotten }
  :remembered(card.now.points, told.passengers_on(card.now))
}

// Where staff believe a train's meeting points to be. If they haven't been told of it, that's as
// booked.
pub fn Knowledge.points(self, card: Card) -> List<MeetingPoint> {
  if @memories.get(card.id()) is some(:remembered(points, _)) { points } else { card.booked.points }
}

// The booked plan is today's assists on the booked train. But once staff have been told, they know
// of nobody on a train that was added since.
pub fn Knowledge.passengers(self, card: Card, today: Conversion) -> List<Passenger> {
  if not @has_been_told { return today.passengers_on(card.booked) }
  if @memories.get(card.id()) is some(:remembered(_, passengers)) { passengers } else { [] }
}

// The trains that may have been on a flagged line when staff were told. A forgotten train isn't
// among them, since its line was read.
pub fn Knowledge.unreadable_ids(self, cards: [Card]) -> List<Text> {
  if not @has_flagged_train { return [] }
  cards.map(card => card.id()).filter(id => not @memories.has(id))
}

// The rest is what the claims above mean.

spec fn remembered_card(card: Card, told: Conversion, forgotten_ids: [Text]) -> Card? {
  id = card.booked.train.id
  if forgotten_ids.has(id) { none } else { told.cards.first_where(it => it.booked.train.id == id) }
}

spec fn points_spec(card: Card, told: Conversion?, forgotten_ids: [Text]) -> [MeetingPoint] {
  earlier = told else return card.booked.points
  known = remembered_card(card, earlier, forgotten_ids) else return card.booked.points
  known.now.points
}

spec fn passengers_spec(
  card: Card,
  today: Conversion,
  told: Conversion?,
  forgotten_ids: [Text],
) -> [Passenger] {
  earlier = told else return today.passengers_on(card.booked)
  known = remembered_card(card, earlier, forgotten_ids) else return []
  earlier.passengers_on(known.now)
}
