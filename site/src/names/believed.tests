// Which words are believed to be the name of a place.
import test_tabs { css, open_tab }
import ../conversions {
  card_after, destinations, example_with, sentences, wheelchair_doors, with_extra_train,
  without_1s11,
}
import ../supervisor { on_card, open_with, rewrite }
import ../told/knowledge { booked_plan }
import ../wording/moved_points { moved_points_in }

test "an ordinary message isn't taken for a new place" {
  conversion = example_with(
    messages: each(
      "1S11 to call additionally at Leuchars",
      "1S11 rear unit to Inverness today",
      "1S11 diverted to Plat 2",
      "1S11 RUNNING TO TIME",
      "1S11 terminates at Perth due to flooding",
      "1S11 divides at Perth today",
      "1S11 rear unit to Aberdeen?",
      "1S11 rear unit to Inverness...",
      "1S11 rear unit to Alloa;reversed",
      "1S11 diverted to Plat2",
      "2N40 reversed, rear unit to Fort William",
    )
  )

  card = conversion.cards[0]
  expect destinations(card.now) == ["Aberdeen", "Inverness"] and card.now.train.platform.name == "1"
  expect sentences(card).has("This train divides at Perth.")
  expect conversion.cards.all(it => it.now == it.booked)
  expect moved_points_in(conversion.cards, booked_plan) == []
  expect conversion.problems_in(:messages).map(it => it.why.contains("put it in quotes")) == [true]
}

test "a new place is one capitalised word, or is in quotes" {
  expect destinations(card_after("2N40", "2N40 divides at Larbert, rear unit to Alloa").now)
    == ["Glasgow", "Alloa"]
  name = each(`"Fort William"`, "“Fort William”")
  expect wheelchair_doors(card_after("2N40", "2N40 reversed, rear unit to {name}"))
    == ["C 6550 4 Glasgow", "E 13450 1 Fort William"]
}

test "a message can name any place on another train's line" {
  conversion = with_extra_train(
    each(
      "1Y41 10:15 Oban P2 west: R3 + R3, rear unit to Fort William",
      "1Y41 10:15 Oban P2 west: R3 + R3, divides at Fort William, divides at Banavie",
      "1Y41 10:15 Fort William P2 west: R3, terminates at Tulloch",
    ),
    "2D15 diverted to fort william",
  )

  expect destinations(conversion.cards[3].now) == ["Fort William"]
}

test "a name on a train's own line needs no quotes" {
  conversion = with_extra_train("1Y41 10:15 Oban P2 west: R3 + R3, rear unit to Fort William", "")
  expect destinations(conversion.cards[4].now) == ["Oban", "Fort William"]
}

test "a name isn't learned from a line that's left out, or from a message to another train" {
  conversion = with_extra_train(
    "2D15 10:15 Fort William P2 west: R3",
    `2N40 to "Fort William"` + "\n2D15 to Fort William\n2N40 rear unit to FORT WILLIAM",
  )

  expect conversion.problems_in(:messages).map(problem => problem.line.number) == [2]
  expect destinations(conversion.cards[1].now) == ["Fort William"]
}

test "a unit can be told to terminate, in a message or on its train's line" {
  card = card_after("1S11", "1S11 rear unit to terminate at Perth")
  expect destinations(card.now) == ["Aberdeen", "Perth"]
  expect wheelchair_doors(card) == ["E 16550 5 Aberdeen", "A 3550 10 Perth"]
  line = "1Y41 10:15 Oban P2 west: R3 + R3, to divide at Upper Tyndrum, rear unit to terminate at Fort William"
  planned = with_extra_train(line, "").cards[4]
  expect destinations(planned.now) == ["Oban", "Fort William"]
  expect sentences(planned).has("This train divides at Upper Tyndrum.")
}

test "a place that's in doubt is flagged until it's put in quotes" with test_tabs {
  tab = open_tab("/")
  tab.type(
    "List of messages",
    "1S11 to call additionally at Leuchars\n2N40 reversed, rear unit to Fort William",
  )
  expect tab.texts(css("article h2"))[..2] == ["09:12 Aberdeen and Inverness", "09:20 Glasgow"]
  expect tab.texts(css(".refusal")) == [
    "This card leaves out the message on line 1. If “call additionally at Leuchars” is a place, put it in quotes.",
    "This card leaves out the message on line 2. If “Fort William” is a place, put it in quotes.",
  ]
  expect tab.texts(css("#results [role=tab]"))
    == ["Platform cards 4", "Moved meeting points 0", "Assists 4"]
  tab.type("List of messages", `2N40 reversed, rear unit to "Fort William"`)
  expect tab.count(css(".refusal")) == 0
  expect tab.texts(css("[data-train='2N40'] h2")) == ["09:20 Glasgow and Fort William"]
  expect tab.texts(css("[data-train='2N40'] [data-need=wheelchair] .point"))
    == ["Zone C at 65.5 m, coach 4 to Glasgow", "Zone E at 134.5 m, coach 1 to Fort William"]
}

test "a name in capitals needs quotes once the only train that names it has gone" with test_tabs {
  tab = open_with(messages: "2D15 NOW PLATFORM 2, TERMINATES AT PERTH")
  summary = ":is(h2, .platform, [data-need=wheelchair] .point)"
  door = "Zone F at 226.5 m, coach 1"
  expect on_card(tab, "2D15", summary) == ["09:41 Perth", "Platform 2", door]
  rewrite(tab, :trains, without_1s11)
  expect on_card(tab, "2D15", summary)
    == ["09:41 Dundee", "Platform 3", "Zone D at 102.5 m, coach 1"]
  expect on_card(tab, "2D15", ".refusal")
    == ["This card leaves out the message on line 1. If “PERTH” is a place, put it in quotes."]
  rewrite(tab, :messages, `2D15 NOW PLATFORM 2, TERMINATES AT "PERTH"`)
  expect on_card(tab, "2D15", summary) == ["09:41 PERTH", "Platform 2", door]
}
