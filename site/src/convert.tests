import ./conversions {
  card_after, complaints, example_with, points, sentences, wheelchair_doors, with_extra_train,
}
import ./example { example }
import ./rules/samples { order }
import ./wording/briefing { briefing }

test "the example converts with no problems" {
  conversion = convert(example)
  expect conversion.problems.is_empty()
  expect conversion.cards.map(card => order(card.now.train.formation.coaches))
    == ["~10 ~9 ~8 ~7 ~6 ~5 ~4 ~3 ~2 ~1", "1 2 3", "L 1 2 3 4 5 6 7", "1 2 3"]

  // The shorter train stops at the 3-car mark, at 40 m.
  expect points(conversion.cards[1].now) == ["wheelchair 1 B 4750", "bicycle 3 D 10150"]

  // The bicycle door would be at 4 + 20.5 + 6 × 22 + 16 = 172.5 m, on a platform of 150 m.
  expect points(conversion.cards[2].now)
    == ["wheelchair 3 C 7050", "first_class 1 A 2650", "first_class 2 B 4850"]
}

test "a message that's partly wrong changes nothing, and later ones still apply" {
  conversion =
    example_with(messages: "2n40 reversed, coach 9 locked\n\n09:01 2N40: front unit detached.")
  card = conversion.cards[1]
  expect order(card.now.train.formation.coaches) == "4 5 6"
  expect card.steps.map(step => step.line) == [1, 3]
  expect card.steps.map(step => step.outcome is :applied(_)) == [false, true]
  expect conversion.problems_in(:messages).map(problem => problem.why)
    == ["The train has no coach 9 by then."]
}

test "the changes in one message are made from left to right" {
  coaches_after = card_after("2N40", "2N40 reversed, rear unit detached").now.numbers()
  expect coaches_after == [6, 5, 4]
  expect card_after("2N40", "2N40 rear unit detached, arrives reversed").now.numbers() == [3, 2, 1]
}

test "a second change that names no part isn't spread to the whole train" {
  changes = each(
    "rear unit reversed, locked",
    "rear unit locked, cancelled",
    "rear unit to Wick, terminates at Perth",
    "rear unit reversed, all locked",
    "rear unit reversed, the train is locked",
    "rear unit reversed, now platform 2, locked",
    "rear unit reversed, whole train unlocked, locked",
    "rear unit detached, arrives in reverse order",
    "R3 attached at rear, locked",
    `rear unit reversed, diverted to "Whole Train"`,
  )

  conversion = with_extra_train("1Y41 10:15 Oban P2 west: R3 + R3, {changes}", "1S11 {changes}")
  expect conversion.cards.size == 4 and conversion.cards[0].now == conversion.cards[0].booked
  last = changes.cut_last(',').1?.trim() else panic("it's only one change")
  why = "“{last}” could mean just the coaches named before it. Name its own part, or say “whole train” or “all coaches”."
  expect conversion.problems.map(((sheet, problem)) => (sheet, problem.why))
    == [(Sheet.trains, why), (Sheet.messages, why)]
}

test "a second change can name its own part, or the whole train" {
  expect wheelchair_doors(card_after("1S11", "1S11 rear unit reversed, rear unit locked"))
    == ["E 16550 5 Aberdeen"]
  for whole in ["whole train", "all coaches", "the whole train is to be", "all the coaches are"] {
    expect wheelchair_doors(card_after("1S11", "1S11 rear unit reversed, {whole} locked")) == []
    expect wheelchair_doors(card_after("1S11", "1S11 rear unit locked, {whole} cancelled")) == []
    expect wheelchair_doors(card_after("1S11", "1S11 rear unit detached, {whole} diverted to Wick"))
      == ["C 9850 5 Wick"]
  }
}

test "“arrives reversed” means the whole train, even after a part" {
  now = card_after("2N40", "2N40 rear unit detached, arrives reversed, now platform 1").now
  expect (now.numbers(), now.train.platform.name) == ([3, 2, 1], "1")
  expect points(now)[0] == "wheelchair 1 B 6950"
}

fn flagged(conversion: Conversion) -> List<(Int, Text)> {
  conversion.problems_in(:messages).map(problem => (Int(problem.line.number), problem.why))
}

test "a log that's pasted newest first isn't applied backwards" {
  log = "09:05 1S11 rear unit detached\n08:50 2N40 arrives reversed\n09:00 1S11 arrives reversed"
  conversion = example_with(messages: log)
  why = "This is earlier than the 09:05 message on line 1. Put the train's messages in order, oldest first, or correct the time."
  expect flagged(conversion) == [(3, why)]
  expect conversion.cards[0].now.numbers() == [1, 2, 3, 4, 5]
  expect wheelchair_doors(conversion.cards[0]) == ["C 9850 5 Aberdeen"]
  expect wheelchair_doors(card_after("1S11", log.replace("09:00", "09:05")))
    == ["E 18150 5 Aberdeen"]
}

test "times count round midnight" {
  (late, early) = ("23:58 1S11 arrives reversed", "00:02 1S11 rear unit detached")
  expect card_after("1S11", "{late}\n{early}").now.numbers() == [10, 9, 8, 7, 6]
  expect wheelchair_doors(card_after("1S11", "{late}\n{early}")) == ["E 18150 10 Inverness"]
  expect flagged(example_with(messages: "{early}\n{late}")).map(it => it.0) == [2]
}

test "a time is earlier if it's less than twelve hours back" {
  (time, is_earlier) =
    each(("20:59", true), ("9:01", true), ("9:00", false), ("8:59", false), ("21:01", false))
  conversion = example_with(messages: "21:00 2D15 reversed\n{time} 2D15 reversed")
  expect flagged(conversion).size == if is_earlier { 1 } else { 0 }
}

test "a time is compared with the last one that was applied" {
  log = """
    09:00 2D15 reversed
    09:10 2D15 reversed
    2D15 reversed
    09:30 2D15 coach 9 locked
    09:05 2D15 reversed
    09:06 2D15 reversed
    09:20 2D15 reversed
    """

  expect flagged(example_with(messages: log))
      .map(((line, why)) => (line, why.contains("on line 2.")))
    == [(4, false), (5, true), (6, true)]
}

test "a message changes its own train alone, even if another's id starts the same way" {
  conversion = with_extra_train(
    "2N4 10:15 Oban P2 west: R3 + R3",
    "2N4 reversed\n2N40 cancelled\n2N4 rear unit detached",
  )
  expect conversion.cards.map(card => card.steps.map(step => step.line))
    == [[], [2], [], [], [1, 3]]
  expect conversion.cards.map(card => card.now == card.booked) == [true, false, true, true, false]
  expect conversion.cards[4].now.numbers() == [6, 5, 4]
}

test "a train's id may have a colon after it, on its own line as in a message" {
  conversion = with_extra_train("1Y41: 10:15 Oban P2 west: R3", "1Y41: reversed")
  expect conversion.problems == []
  expect conversion.card("1Y41")?.now.numbers() == [3, 2, 1]
}

test "every card can be reached by an assist, and by the message that its menu writes" {
  pieces: List<Text> = ["", "1a", "9", "12", ":", "#", ".", ",", "é", "to"]
  for first in pieces {
    for second in pieces {
      for third in pieces {
        trains = "{first}{second}{third} 10:15 Oban P2 west: R3"
        sheets = Sheets { ..example, trains }
        card = convert(sheets).cards.first() else continue
        (messages, assists) = ("{card.id()} cancelled", "{card.id()} Al: bicycle")
        expect convert(Sheets { ..sheets, messages, assists }).problems == []
      }
    }
  }
}

fn why_left_out(message: Str) -> Text {
  example_with(messages: message).problems_in(:messages).map(problem => problem.why).join(" ")
}

test why_left_out {
  "2N40 middle unit detached"                 => "Only a train of three units has a middle one."
  "2N40 rear 7 coaches locked"                => "The train hasn't that many coaches by then."
  "2N40 coaches 0-2 locked"                   => "The train has no coach 0 by then."
  "2N40 rear unit turned, coaches 3-4 locked" => "Coaches 3 to 4 aren't next to each other by then."
  "2N40 34RS attached at rear"                => ""
  "2N40 35RS attached at rear"                => "That's more than 40 vehicles."
  "2N40 RS#6 attached at front"               => "There would be two coaches numbered 6."
  "2N40 attached at rear"                     => "Say which vehicles, as in “3S F”."
}

test "lines that name nothing, or name it twice, are reported" {
  conversion = example_with(
    messages: "9Z99 reversed\n1S11\n1S11 ,",
    trains: example.trains + "\n2d15 10:41 Perth P3 east: R3",
    platforms: example.platforms + "\n1 90, zones every 30, east stop 80",
  )

  expect conversion.cards.size == 4
  expect complaints(conversion) == [
    "Platform 1 is already listed above.",
    "2D15 is already listed above.",
    "There's no card for a train called 9Z99.",
    "Give the train and then the change, as in “1A23 arrives reversed”.",
    "Give the train and then the change, as in “1A23 arrives reversed”.",
  ]
}

test "any text at all converts without a panic" (sheet: Sheet, text: Text) {
  var sheets = example
  sheets.set(sheet, "{example.text(sheet)}\n{text}\n1S11 {text}\nX 20, {text}\n2D15 Al: {text}")
  expect convert(sheets).cards.size >= 4
}

test "a locomotive by itself isn't a train" {
  problems = example_with(messages: "1H07 coaches 1-7 removed").problems_in(:messages)
  expect problems.map(problem => problem.why)
    == ["That would leave no coaches. If the train isn't running, say “cancelled”."]
}

test "“all coaches reversed” leaves the locomotive where it is" {
  once = card_after("1H07", "1H07 all coaches reversed").now
  expect order(once.train.formation.coaches) == "L ~7 ~6 ~5 ~4 ~3 ~2 ~1"
  expect points(once)[..2] == ["wheelchair 3 D 14850", "bicycle 7 B 4650"]
  twice = card_after("1H07", "1H07 all coaches reversed\n1H07 all coaches reversed")
  expect twice.now == twice.booked
  for message in ["1H07 arrives reversed", "1H07 whole train reversed"] {
    expect wheelchair_doors(card_after("1H07", message)) == ["D 12800 3 Oban"]
  }
}

test "only a locomotive between the coaches is reversed with them" {
  conversion =
    with_extra_train("1A 10:15 Oban P1 east: 2LOC F LOC 2K LOC", "1A all coaches reversed")
  expect order(conversion.cards[4].now.train.formation.coaches) == "L L ~3 ~2 ~L ~1 L"
}

test "a locomotive by itself isn't taken for a unit" {
  (list, message) = each(
    ("LOC IC5", "front unit to Wick"),
    ("LOC IC5", "front unit reversed"),
    ("LOC R3 + R3", "front unit locked"),
    ("R3 + R3 LOC", "rear unit detached"),
    ("R3 LOC R3", "middle unit unlocked"),
  )

  conversion = with_extra_train("1A 10:15 Oban P1 east: {list}", "1A {message}")
  expect conversion.problems_in(:messages).map(problem => problem.why)
    == ["Only a locomotive is there. Name the coaches, as in “front 3 coaches”."]
  expect conversion.cards[4].now == conversion.cards[4].booked
}

test "a portion isn't taken for a unit that has other coaches" {
  (plan, message) = each(
    ("rear 6 coaches to Wick", "rear portion detached"),
    ("rear 6 coaches to Wick", "rear portion terminates at Perth"),
    ("front coach to Wick", "front portion locked"),
    ("coaches 5-6 to Wick", "middle portion reversed"),
  )

  conversion = with_extra_train("1A 10:15 Oban P1 east: 3R3, {plan}", "1A {message}")
  expect conversion.cards[4].now == conversion.cards[4].booked
  expect conversion.problems_in(:messages).map(problem => problem.why)
    == ["That portion isn't the same as a unit. Name its coaches, as in “coaches 4 to 9”."]
}

test "a portion that's just one unit can be named" {
  expect card_after("1S11", "1S11 rear portion detached").now.destinations() == ["Aberdeen"]
  expect card_after("2N40", "2N40 rear portion to Alloa").now.destinations() == ["Glasgow", "Alloa"]
}

test "coaches that are attached beside a locomotive go where the other coaches do" {
  conversion = example_with(messages: "1H07 coaches 1-7 to Perth\n1H07 K attached at front")
  expect conversion.cards[2].now.destinations() == ["Perth"]
}

test "a vehicle whose code is an ordinary word isn't dropped from a message" {
  conversion = example_with(
    messages: "2D15 RS BE attached at rear\n2D15 RS 1BE attached at rear",
    vehicles: example.vehicles + "\nBE 20, door 2",
  )

  expect conversion.problems_in(:messages).map(problem => problem.why)
    == ["BE could be a word or a vehicle. Leave it out, or write 1BE."]
  expect conversion.cards[3].now.numbers() == [1, 2, 3, 4, 5]
}

test "the “a” in “a K” isn't taken for a vehicle" {
  conversion =
    example_with(messages: each("2D15 a K attached at rear", "2D15 A K IS ATTACHED AT REAR"))
  expect conversion.cards[3].now.numbers() == [1, 2, 3]
  expect conversion.problems_in(:messages).map(problem => problem.why)
    == ["A could be a word or a vehicle. Leave it out, or write 1A."]
}

fn with_vehicle(line: Str) -> Conversion {
  vehicles = example.vehicles.replace("RS 23 m, doors 7.5 15.5", line)
  example_with(messages: "", vehicles: vehicles)
}

test "a count on a vehicle's line isn't taken for a door" {
  clause = each("wheelchair space 2", "bikes 6", "first class 12", "bikes 6 at door 7.5")
  conversion = with_vehicle("RS 23 m, doors 7.5 15.5, {clause}")
  expect conversion.problems_in(:vehicles).first()?.why
    == "“{clause}” could be a count. Give only where the door is, as in “wheelchair door 2.5” or “bicycle door 7.5”."
  expect conversion.card("2D15") is none
}

test "a vehicle's door can be named again for bicycles" {
  conversion = with_vehicle("RS 23 m, doors 7.5 15.5, bike door 7.5")
  expect points(conversion.cards[3].now)[1..] == ["bicycle 2 C 7950", "bicycle 3 B 4850"]
}

test "the vehicles and the platforms can be all in capitals" {
  (vehicles, platforms) = (example.vehicles.upper_ascii(), example.platforms.upper_ascii())
  conversion = example_with(vehicles: vehicles, platforms: platforms)
  expect conversion.problems == []
  expect conversion.cards == convert(example).cards
}

test "“to be” can have capitals" {
  expect wheelchair_doors(card_after("1S11", "1S11 TO BE REVERSED")).has("C 11850 5 Aberdeen")
  expect card_after("2D15", "2D15 To Be Cancelled").now.train.is_cancelled
}

test "an ordinary message isn't taken for a new place" {
  conversion = example_with(
    messages: each(
      "1S11 to call additionally at Leuchars",
      "1S11 rear unit to Inverness today",
      "1S11 diverted to Plat 2",
      "1S11 RUNNING TO TIME",
      "1S11 terminates at Perth due to flooding",
      "1S11 divides at Perth today",
      "1S11 rear unit to Aberdeen?",
      "1S11 rear unit to Inverness...",
      "1S11 rear unit to Alloa;reversed",
      "1S11 diverted to Plat2",
      "2N40 reversed, rear unit to Fort William",
    )
  )

  card = conversion.cards[0]
  expect card.now.destinations() == ["Aberdeen", "Inverness"]
    and card.now.train.platform.name == "1"
  expect sentences(card).has("This train divides at Perth.")
  expect conversion.cards.all(it => it.now == it.booked)
  expect briefing(conversion.cards, none) == []
  expect conversion.problems_in(:messages).map(it => it.why.contains("put it in quotes")) == [true]
}

test "a new place is one capitalised word, or is in quotes" {
  expect card_after("2N40", "2N40 divides at Larbert, rear unit to Alloa").now.destinations()
    == ["Glasgow", "Alloa"]
  name = each(`"Fort William"`, "“Fort William”")
  expect wheelchair_doors(card_after("2N40", "2N40 reversed, rear unit to {name}"))
    == ["C 6550 4 Glasgow", "E 13450 1 Fort William"]
}

test "a message can name any place on another train's line" {
  conversion = with_extra_train(
    each(
      "1Y41 10:15 Oban P2 west: R3 + R3, rear unit to Fort William",
      "1Y41 10:15 Oban P2 west: R3 + R3, divides at Fort William, divides at Banavie",
      "1Y41 10:15 Fort William P2 west: R3, terminates at Tulloch",
    ),
    "2D15 diverted to fort william",
  )

  expect conversion.cards[3].now.destinations() == ["Fort William"]
}

test "a name on a train's own line needs no quotes" {
  conversion = with_extra_train("1Y41 10:15 Oban P2 west: R3 + R3, rear unit to Fort William", "")
  expect conversion.cards[4].now.destinations() == ["Oban", "Fort William"]
}

test "a listed name can end a message with its own full stop" {
  conversion = with_extra_train("1Y41 10:15 Queen St. P2 west: R3", "2D15 diverted to Queen St.")
  expect conversion.cards[3].now.destinations() == ["Queen St."]
}

test "a train isn't divided between two ways of writing its own destination" {
  (line, message, name) = each(
    (`"Newport, Fife" P2 west: 2R3`, `1Y41 rear unit to "Newport, Fife"`, "Newport, Fife"),
    (`"Fort William" P2 west: 2R3, rear unit to Fort William`, "", "Fort William"),
    ("Queen St. P2 west: 2R3, rear unit to Queen St.", "", "Queen St."),
  )

  conversion = with_extra_train("1Y41 10:15 {line}", message)
  expect conversion.problems == []
  expect conversion.cards[4].now.destinations() == [name]
}

test "a name isn't learned from a line that's left out, or from a message to another train" {
  conversion = with_extra_train(
    "2D15 10:15 Fort William P2 west: R3",
    `2N40 to "Fort William"` + "\n2D15 to Fort William\n2N40 rear unit to FORT WILLIAM",
  )

  expect conversion.problems_in(:messages).map(problem => problem.line.number) == [2]
  expect conversion.cards[1].now.destinations() == ["Fort William"]
}

test "a unit can be told to terminate, in a message or on its train's line" {
  card = card_after("1S11", "1S11 rear unit to terminate at Perth")
  expect card.now.destinations() == ["Aberdeen", "Perth"]
  expect wheelchair_doors(card) == ["E 16550 5 Aberdeen", "A 3550 10 Perth"]
  line = "1Y41 10:15 Oban P2 west: R3 + R3, to divide at Upper Tyndrum, rear unit to terminate at Fort William"
  planned = with_extra_train(line, "").cards[4]
  expect planned.now.destinations() == ["Oban", "Fort William"]
  expect sentences(planned).has("This train divides at Upper Tyndrum.")
}

test "a dividing place in capitals takes its spelling from another train" {
  conversion = example_with(messages: "1S11 TO DIVIDE AT DUNDEE")
  expect sentences(conversion.cards[0]).has("This train divides at Dundee.")
  expect conversion.cards[0].now.destinations() == ["Aberdeen", "Inverness"]
  expect briefing(conversion.cards, none) == []
}

// The wheelchair doors are 100 m apart from 1,999 m, so the twentieth is the last on the platform.
test "the longest train converts at the longest platform" {
  conversion = convert(Sheets {
    vehicles: "W 100, wheelchair door 99",
    platforms: "1 2000, zones every 77, east stop 2000",
    trains: "1A 09:00 Oban P1 east: 40W#9999",
    messages: "1A reversed",
  })

  card = conversion.cards[0]
  doors = wheelchair_doors(card)
  expect (doors.size, doors[0], doors[19]) == (20, "Z 199900 10038 Oban", "B 9900 10019 Oban")
  expect card.now.layout.overhang() == 200_000
  expect sentences(card).has("The platform is too short to board coaches 9999 to 10018.")

  // Staff were 2 m east of where doors now are, so none of them is sent to the one at 1,999 m.
  entries = briefing(conversion.cards, none)
  expect entries.count(entry => entry.was is not none) == 20
  expect entries.filter(entry => entry.was is none).map(entry => entry.now?.zone) == [some("Z")]
}

test "the longest train can stop as far from its mark as is allowed" {
  (way, count, first, overhang) = each(
    ("past", 20, "Z 199900 10037 Oban", 200_000),
    ("short", 19, "Y 189900 10038 Oban", 210_000),
  )
  conversion = convert(Sheets {
    vehicles: "W 100, wheelchair door 99",
    platforms: "1 2000, zones every 77, east stop 2000",
    trains: "1A 09:00 Oban P1 east: 40W#9999",
    messages: "1A reversed, stops 100 m {way}",
  })

  card = conversion.cards[0]
  doors = wheelchair_doors(card)
  expect (doors.size, doors[0], card.now.layout.overhang()) == (count, first, overhang)
}
