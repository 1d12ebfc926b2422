import ./conversions {
  card_after, complaints, example_with, points, sentences, wheelchair_doors, with_extra_train,
}
import ./example { example }
import ./rules/samples { order }
import ./told/knowledge { booked_plan }
import ./wording/moved_points { moved_points_in }

test "the example converts with no problems" {
  conversion = convert(example)
  expect conversion.problems.is_empty()
  expect conversion.cards.map(card => order(card.now.train.formation.coaches))
    == ["~10 ~9 ~8 ~7 ~6 ~5 ~4 ~3 ~2 ~1", "1 2 3", "L 1 2 3 4 5 6 7", "1 2 3"]

  // The shorter train stops at the 3-car mark, at 40 m.
  expect points(conversion.cards[1].now) == ["wheelchair 1 B 4750", "bicycle 3 D 10150"]

  // The bicycle door would be at 4 + 20.5 + 6 × 22 + 16 = 172.5 m, on a platform of 150 m.
  expect points(conversion.cards[2].now)
    == ["wheelchair 3 C 7050", "first_class 1 A 2650", "first_class 2 B 4850"]
}

test "a message that's partly wrong changes nothing, and later ones still apply" {
  conversion =
    example_with(messages: "2n40 reversed, coach 9 locked\n\n09:01 2N40: front unit detached.")
  card = conversion.cards[1]
  expect order(card.now.train.formation.coaches) == "4 5 6"
  expect card.steps.map(step => step.line) == [1, 3]
  expect card.steps.map(step => step.outcome is :applied(_)) == [false, true]
  expect conversion.problems_in(:messages).map(problem => problem.why)
    == ["The train has no coach 9 by then."]
}

fn flagged(conversion: Conversion) -> List<(Int, Text)> {
  conversion.problems_in(:messages).map(problem => (Int(problem.line.number), problem.why))
}

test "a log that's pasted newest first isn't applied backwards" {
  log = "09:05 1S11 rear unit detached\n08:50 2N40 arrives reversed\n09:00 1S11 arrives reversed"
  conversion = example_with(messages: log)
  why = "This is earlier than the 09:05 message on line 1. Put the train's messages in order, oldest first, or correct the time."
  expect flagged(conversion) == [(3, why)]
  expect conversion.cards[0].now.numbers() == [1, 2, 3, 4, 5]
  expect wheelchair_doors(conversion.cards[0]) == ["C 9850 5 Aberdeen"]
  expect wheelchair_doors(card_after("1S11", log.replace("09:00", "09:05")))
    == ["E 18150 5 Aberdeen"]
}

test "times count round midnight" {
  (late, early) = ("23:58 1S11 arrives reversed", "00:02 1S11 rear unit detached")
  expect card_after("1S11", "{late}\n{early}").now.numbers() == [10, 9, 8, 7, 6]
  expect wheelchair_doors(card_after("1S11", "{late}\n{early}")) == ["E 18150 10 Inverness"]
  expect flagged(example_with(messages: "{early}\n{late}")).map(it => it.0) == [2]
}

test "a time is earlier if it's less than twelve hours back" {
  (time, is_earlier) =
    each(("20:59", true), ("9:01", true), ("9:00", false), ("8:59", false), ("21:01", false))
  conversion = example_with(messages: "21:00 2D15 reversed\n{time} 2D15 reversed")
  expect flagged(conversion).size == if is_earlier { 1 } else { 0 }
}

test "a time is compared with the last one that was applied" {
  log = """
    09:00 2D15 reversed
    09:10 2D15 reversed
    2D15 reversed
    09:30 2D15 coach 9 locked
    09:05 2D15 reversed
    09:06 2D15 reversed
    09:20 2D15 reversed
    """

  expect flagged(example_with(messages: log))
      .map(((line, why)) => (line, why.contains("on line 2.")))
    == [(4, false), (5, true), (6, true)]
}

test "a message changes its own train alone, even if another's id starts the same way" {
  conversion = with_extra_train(
    "2N4 10:15 Oban P2 west: R3 + R3",
    "2N4 reversed\n2N40 cancelled\n2N4 rear unit detached",
  )
  expect conversion.cards.map(card => card.steps.map(step => step.line))
    == [[], [2], [], [], [1, 3]]
  expect conversion.cards.map(card => card.now == card.booked) == [true, false, true, true, false]
  expect conversion.cards[4].now.numbers() == [6, 5, 4]
}

test "a train's id may have a colon after it, on its own line as in a message" {
  conversion = with_extra_train("1Y41: 10:15 Oban P2 west: R3", "1Y41: reversed")
  expect conversion.problems == []
  expect conversion.card("1Y41")?.now.numbers() == [3, 2, 1]
}

test "every card can be reached by an assist, and by the message that its menu writes" {
  pieces: List<Text> = ["", "1a", "9", "12", ":", "#", ".", ",", "é", "to"]
  for first in pieces {
    for second in pieces {
      for third in pieces {
        trains = "{first}{second}{third} 10:15 Oban P2 west: R3"
        sheets = Sheets { ..example, trains }
        card = convert(sheets).cards.first() else continue
        (messages, assists) = ("{card.id()} cancelled", "{card.id()} Al: bicycle")
        expect convert(Sheets { ..sheets, messages, assists }).problems == []
      }
    }
  }
}

test "lines that name nothing, or name it twice, are reported" {
  conversion = example_with(
    messages: "9Z99 reversed\n1S11\n1S11 ,",
    trains: example.trains + "\n2d15 10:41 Perth P3 east: R3",
    platforms: example.platforms + "\n1 90, zones every 30, east stop 80",
  )

  expect conversion.cards.size == 4
  expect complaints(conversion) == [
    "Platform 1 is already listed above.",
    "2D15 is already listed above.",
    "There's no card for a train called 9Z99.",
    "Give the train and then the change, as in “1A23 arrives reversed”.",
    "Give the train and then the change, as in “1A23 arrives reversed”.",
  ]
}

test "any text at all converts without a panic" (sheet: Sheet, text: Text) {
  var sheets = example
  sheets.set(sheet, "{example.text(sheet)}\n{text}\n1S11 {text}\nX 20, {text}\n2D15 Al: {text}")
  expect convert(sheets).cards.size >= 4
}

// The wheelchair doors are 100 m apart from 1,999 m, so the twentieth is the last on the platform.
test "the longest train converts at the longest platform" {
  conversion = convert(Sheets {
    vehicles: "W 100, wheelchair door 99",
    platforms: "1 2000, zones every 77, east stop 2000",
    trains: "1A 09:00 Oban P1 east: 40W#9999",
    messages: "1A reversed",
  })

  card = conversion.cards[0]
  doors = wheelchair_doors(card)
  expect (doors.size, doors[0], doors[19]) == (20, "Z 199900 10038 Oban", "B 9900 10019 Oban")
  expect card.now.layout.overhang() == 200_000
  expect sentences(card).has("The platform is too short to board coaches 9999 to 10018.")

  // Staff were 2 m east of where doors now are, so none of them is sent to the one at 1,999 m.
  rows = moved_points_in(conversion.cards, booked_plan)
  expect rows.count(row => row.was is not none) == 20
  expect rows.filter(row => row.was is none).map(row => row.now?.zone) == [some("Z")]
}

test "the longest train can stop as far from its mark as is allowed" {
  (way, count, first, overhang) = each(
    ("past", 20, "Z 199900 10037 Oban", 200_000),
    ("short", 19, "Y 189900 10038 Oban", 210_000),
  )
  conversion = convert(Sheets {
    vehicles: "W 100, wheelchair door 99",
    platforms: "1 2000, zones every 77, east stop 2000",
    trains: "1A 09:00 Oban P1 east: 40W#9999",
    messages: "1A reversed, stops 100 m {way}",
  })

  card = conversion.cards[0]
  doors = wheelchair_doors(card)
  expect (doors.size, doors[0], card.now.layout.overhang()) == (count, first, overhang)
}
