import ../conversions { card_after, complaints, destinations, example_with, points, sentences }
import ../example { example }
import ../rules/formation { Formation, Span }
import ../rules/part { Part }
import ../rules/samples { order }
import ./lines { why }

fn station() -> Station {
  var station = Station {}
  station.stock.add("S 20, door 2")
  station.add_platform("P4 100, zones every 25, east stop 90")
  station.towns.add(Name("Bridge of Allan"))
  station.towns.add(Name("The Lakes"))
  station.towns.add(Name("5 Ways"))
  station
}

fn read_all(clause: Str, source: Source) -> List<Change> {
  known = station()
  for_oban = Formation(known.stock.expand("2S", Name("Oban"))) catch _ { panic("it isn't a train") }
  formation = for_oban.sent_to(Span { from: 1, to: 2 }, Name("Wick"))
  train = Train { id: "1A", time: 9 * 60, formation, platform: known.platforms[0], heading: :east }
  read_changes(clause, train, known, source)
}

fn in_message(clause: Str) -> List<Change> { read_all(clause, :message([])) }

fn in_plan(clause: Str) -> List<Change> { read_all(clause, :plan) }

fn one(clause: Str) -> Change {
  [change] = in_message(clause) else panic("it isn't one change")
  change
}

test "a change can be worded in several ways" {
  for clause in ["arrives reversed", "REVERSED", "will arrive in reverse order", "to be turned"] {
    expect one(clause) == :reverse(:whole)
  }

  expect one("the rear unit is to be detached") == :detach(:end_unit(:rear))
  expect one("middle unit reversed") == :reverse(:middle_unit)
  expect one("front two coaches out of use") == :lock(:end_coaches(:front, 2))
  expect one("rear coach reopened") == :unlock(:end_coaches(:rear, 1))
  expect one("coach 4 removed") == :detach(:coaches(4, 4))
  expect (one("is cancelled"), one("reinstated")) == (Change.cancel, Change.reinstate)
  for range in ["6-7", "7 to 6", "6 and 7"] {
    expect one("coaches {range} locked") == :lock(:coaches(6, 7))
  }
}

test "each word for a change means that change" {
  rear = Part.end_unit(:rear)
  wordings: List<(Text, Change)> = [
    (
      "reversed, turned, in reverse, in reverse order, in reverse formation, reverse formation",
      :reverse(rear),
    ),
    ("detached, removed", :detach(rear)),
    ("locked, closed, out of use, locked out of use", :lock(rear)),
    ("unlocked, reopened, back in use", :unlock(rear)),
  ]
  for (words, change) in wordings {
    for wording in words.split(',') { expect one("rear portion {wording.trim()}") == change }
  }

  expect (one("canceled"), one("splits at Perth"))
    == (Change.cancel, Change.divide_at(Name("Perth")))
}

test "“all coaches” is the whole train, except in a reversal" {
  expect one("all coaches reversed") == :reverse(:all_coaches)
  for rest in ["detached", "locked", "unlocked", "cancelled", "reinstated", "to Wick"] {
    expect one("all coaches {rest}") == one("whole train {rest}")
  }
}

test "a train can be divided or diverted" {
  expect one("divides at Bridge of Allan") == :divide_at(Name("Bridge of Allan"))
  expect one("coaches 6 to 10 to The Lakes") == :send(:coaches(6, 10), Name("The Lakes"))
  expect one("front unit terminates at Perth") == :send(:end_unit(:front), Name("Perth"))
  expect one("diverted to OBAN") == :send(:whole, Name("Oban"))
}

test "“to terminate at” and “to divide at” mean “terminates at” and “divides at”" {
  source = each(Source.plan, :message([]))
  expect read_all("to terminate at Perth", source) == [:send(:whole, Name("Perth"))]
  expect read_all("coaches 6 to 10 are to terminate at Perth", source)
    == [:send(:coaches(6, 10), Name("Perth"))]
  expect read_all("TO DIVIDE AT Perth", source) == [:divide_at(Name("Perth"))]
  expect read_all(`to "Ore to divide at Rye"`, source)
    == [:send(:whole, Name("Ore to divide at Rye"))]
  expect why(clause => read_all(clause, source), "to terminate at")
    == "The name of a place is missing."
}

test "the platform and the heading can change" {
  four = station().platforms[0]
  expect one("moved to platform 4") == :use_platform(four)
  expect in_message("now P4 westbound") == [:use_platform(four), :head(:west)]
  expect one("now westbound") == :head(:west)
  expect why(in_message, "platform 9") == "Platform 9 isn't in the list of platforms."
}

test "a train can stop from 1 to 100 m short or past, or at the mark" {
  source = each(Source.plan, :message([]))
  (clause, offset) = each(
    ("stops 10 m short", -1000),
    ("STOPS 7.5M PAST", 750),
    ("now stops 1 short", -100),
    ("the whole train stops 100 m past", 10_000),
    ("all coaches stops 99.99 m short", -9999),
    ("Stops At The Mark", 0),
  )

  expect read_all(clause, source) == [:stop_at(offset)]
}

test "where a train stops is never guessed at" {
  for rest in ["", "short", "m past", "10 m", "10 20 m short", "10 m short past", "at Perth"] {
    expect why(in_message, "stops {rest}").starts_with("Say how far and which way,")
  }

  for rest in ["0 m short", "0.99 m past", "100.01 m short", "9999 m past"] {
    expect why(in_message, "stops {rest}")
      .starts_with("A train can stop from 1 m to 100 m short or past.")
  }

  for word in ["-10", "ten", "1.234", "10ft"] {
    expect why(in_message, "stops {word} short").starts_with("“{word}” isn't a distance.")
  }

  for part in ["rear unit", "front portion", "coach 2", "coaches 1 to 2", "front 2 coaches"] {
    for rest in ["10 m short", "at the mark"] {
      expect why(in_message, "{part} stops {rest}").starts_with("Only the whole train can stop")
    }
  }

  expect why(in_message, "no longer stops 10 m short").contains("isn't understood.")
}

test "a place may be called Stops, but doesn't swallow a change that has lost its comma" {
  expect one("rear unit to Stops") == :send(:end_unit(:rear), Name("Stops"))
  expect in_plan("to Three Stops") == [:send(:whole, Name("Three Stops"))]
  rest = each("10 m short", "10 m past", "at the mark")
  expect why(in_plan, "rear unit to Wick stops {rest}")
    == "“Wick stops {rest}” isn't a place. Put a comma between one change and the next."
}

test "attached vehicles go where their neighbour is going" {
  :attach(:rear, rear) = one("2S attached at the rear") else panic("it isn't attached")
  expect order(rear) == "3 4" and rear.all(coach => coach.destination.text == "Wick")
  :attach(:front, front) = one("S#9 added to front") else panic("it isn't attached")
  expect order(front) == "9" and front[0].destination.text == "Oban"
}

test "coaches that are attached beside a locomotive go where the other coaches do" {
  conversion = example_with(messages: "1H07 coaches 1-7 to Perth\n1H07 K attached at front")
  expect destinations(conversion.cards[2].now) == ["Perth"]
}

test "a vehicle whose code is an ordinary word isn't dropped from a message" {
  conversion = example_with(
    messages: "2D15 RS BE attached at rear\n2D15 RS 1BE attached at rear",
    vehicles: example.vehicles + "\nBE 20, door 2",
  )

  expect conversion.problems_in(:messages).map(problem => problem.why)
    == ["BE could be a word or a vehicle. Leave it out, or write 1BE."]
  expect conversion.cards[3].now.numbers() == [1, 2, 3, 4, 5]
}

test "a unit called P4 is taken for a platform, unless it has a count" {
  vehicles = "{example.vehicles}\nP4 = RW 2RS RB"
  expect complaints(example_with(messages: "2D15 P4 attached at rear", vehicles: vehicles))
    == ["Platform 4 isn't in the list of platforms."]
  card = example_with(messages: "2D15 1P4 attached at rear", vehicles: vehicles).cards[3]
  expect (card.now.numbers().size, card.now.layout.overhang()) == (7, 1500)
  expect points(card.now) == ["wheelchair 1 E 13850", "wheelchair 4 C 6950", "bicycle 3 C 8450"]
  expect sentences(card).has("The platform is too short to board coach 7.")
}

test "the “a” in “a K” isn't taken for a vehicle" {
  conversion =
    example_with(messages: each("2D15 a K attached at rear", "2D15 A K IS ATTACHED AT REAR"))
  expect conversion.cards[3].now.numbers() == [1, 2, 3]
  expect conversion.problems_in(:messages).map(problem => problem.why)
    == ["A could be a word or a vehicle. Leave it out, or write 1A."]
}

test "no small word in an attachment adds a vehicle, whichever of them is also a code" {
  small = each(fillers + ["a", "an"])
  word = each(small, small.upper_ascii())
  var known = station()
  known.stock.add("{word} 20, wheelchair door 2")
  formation = Formation(known.stock.expand("S", Name("Oban")))
  train = Train { id: "1A", time: 9 * 60, formation, platform: known.platforms[0], heading: :east }
  for list in ["{word} S", "S + {word} S", "S+{word} 2S"] {
    expect read_changes("{list} attached at rear", train, known, :plan) fails Unreadable { .. }
  }

  // With a count in front, it can only be a vehicle.
  [:attach(_, added)] =
    read_changes("1{word} S attached at rear", train, known, :plan) else panic("it isn't attached")
  expect added.map(coach => coach.vehicle.code) == [word.upper_ascii(), "S"]
}

test "a message that might mean something else isn't guessed at" {
  clause = each(
    "not reversed",
    "no longer reversed",
    "may be reversed",
    "reverses at Perth",
    "not to terminate at Perth",
    "not to divide at Perth",
    "rear unit to divide at Perth",
    "unit detached",
    "rear unit detached at Perth",
    "rear unit cancelled",
    "rear unit reinstated",
    "platform 4 east or west",
    "platform 4 closed",
    "coaches 3 and 7 locked",
    "moved from platform 4",
    "rear unit to platform 4",
    "rear unit to P4",
    "0 coaches removed",
    "S attached",
    "",
  )
  expect why(in_message, clause).starts_with("“{clause}” isn't understood.")
}

test "in a message, only a place is taken for a destination" {
  expect why(in_message, "to run fast") == "If “run fast” is a place, put it in quotes."
  expect why(in_message, "rear unit to Wick and reversed")
    == "If “Wick and reversed” is a place, put it in quotes. If not, put a comma between one change and the next."
  for name in ["", `""`, "“ ”"] {
    expect why(in_message, "rear unit to {name}") == "The name of a place is missing."
  }
}

test "a name isn't believed for being nearly one word, or nearly in quotes" {
  name = each(
    `"Fort William`,
    `Alloa"`,
    `"Oban" today`,
    `"Oban" or "Wick"`,
    "'Fort William'",
    "Wick\u{202f}today",
    "ÖREBRO",
    "X",
  )
  expect why(in_message, "diverted to {name}") == "If “{name}” is a place, put it in quotes."
}

test "nothing in a name is read as part of the change" {
  name = each("Platform 4", "10", "Soon to be Closed", "S added at rear", "fort william")
  expect one(`rear unit to be diverted to "` + name + `"`) == :send(:end_unit(:rear), Name(name))
  expect one("rear unit to 5 ways") == :send(:end_unit(:rear), Name("5 Ways"))
  expect why(in_message, "divides at to be Advised")
    == "If “to be Advised” is a place, put it in quotes."
}

test "any single capitalised word is believed" {
  word = each("Örebro", "Bo'ness", "Time", "Reverse")
  expect one("running to {word}") == :send(:whole, Name(word))
}

test "in a train's plan, a name only needs a capital" {
  expect in_plan("to Port Glasgow") == [:send(:whole, Name("Port Glasgow"))]
  expect in_plan("to THE LAKES") == [:send(:whole, Name("THE LAKES"))]
  expect in_plan("to wick") == [:send(:whole, Name("Wick"))]
  expect in_plan(`to "the lakes"`) == [:send(:whole, Name("The Lakes"))]
  expect why(in_plan, "to run fast") == "If “run fast” is a place, give it a capital letter."
  expect why(in_plan, "rear unit to Wick and reversed")
    .starts_with("“Wick and reversed” isn't a place.")
  expect why(in_plan, "rear unit to") == "The name of a place is missing."
}
