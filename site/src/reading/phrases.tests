import ../conversions { card_after, destinations, points, wheelchair_doors, with_extra_train }
import ../rules/samples { order }

test "“all coaches reversed” leaves the locomotive where it is" {
  once = card_after("1H07", "1H07 all coaches reversed").now
  expect order(once.train.formation.coaches) == "L ~7 ~6 ~5 ~4 ~3 ~2 ~1"
  expect points(once)[..2] == ["wheelchair 3 D 14850", "bicycle 7 B 4650"]
  twice = card_after("1H07", "1H07 all coaches reversed\n1H07 all coaches reversed")
  expect twice.now == twice.booked
  for message in ["1H07 arrives reversed", "1H07 whole train reversed"] {
    expect wheelchair_doors(card_after("1H07", message)) == ["D 12800 3 Oban"]
  }
}

test "only a locomotive between the coaches is reversed with them" {
  conversion =
    with_extra_train("1A 10:15 Oban P1 east: 2LOC F LOC 2K LOC", "1A all coaches reversed")
  expect order(conversion.cards[4].now.train.formation.coaches) == "L L ~3 ~2 ~L ~1 L"
}

test "a locomotive by itself isn't taken for a unit" {
  (list, message) = each(
    ("LOC IC5", "front unit to Wick"),
    ("LOC IC5", "front unit reversed"),
    ("LOC R3 + R3", "front unit locked"),
    ("R3 + R3 LOC", "rear unit detached"),
    ("R3 LOC R3", "middle unit unlocked"),
  )

  conversion = with_extra_train("1A 10:15 Oban P1 east: {list}", "1A {message}")
  expect conversion.problems_in(:messages).map(problem => problem.why)
    == ["Only a locomotive is there. Name the coaches, as in “front 3 coaches”."]
  expect conversion.cards[4].now == conversion.cards[4].booked
}

test "a portion isn't taken for a unit that has other coaches" {
  (plan, message) = each(
    ("rear 6 coaches to Wick", "rear portion detached"),
    ("rear 6 coaches to Wick", "rear portion terminates at Perth"),
    ("front coach to Wick", "front portion locked"),
    ("coaches 5-6 to Wick", "middle portion reversed"),
  )

  conversion = with_extra_train("1A 10:15 Oban P1 east: 3R3, {plan}", "1A {message}")
  expect conversion.cards[4].now == conversion.cards[4].booked
  expect conversion.problems_in(:messages).map(problem => problem.why)
    == ["That portion isn't the same as a unit. Name its coaches, as in “coaches 4 to 9”."]
}

test "a portion that's just one unit can be named" {
  expect destinations(card_after("1S11", "1S11 rear portion detached").now) == ["Aberdeen"]
  expect destinations(card_after("2N40", "2N40 rear portion to Alloa").now) == ["Glasgow", "Alloa"]
}
