import ../conversions { card_after, example_with, points, wheelchair_doors, with_extra_train }
import ../sheets { Sheet }

test "the changes in one message are made from left to right" {
  coaches_after = card_after("2N40", "2N40 reversed, rear unit detached").now.numbers()
  expect coaches_after == [6, 5, 4]
  expect card_after("2N40", "2N40 rear unit detached, arrives reversed").now.numbers() == [3, 2, 1]
}

test "a second change that names no part isn't spread to the whole train" {
  changes = each(
    "rear unit reversed, locked",
    "rear unit locked, cancelled",
    "rear unit to Wick, terminates at Perth",
    "rear unit reversed, all locked",
    "rear unit reversed, the train is locked",
    "rear unit reversed, now platform 2, locked",
    "rear unit reversed, whole train unlocked, locked",
    "rear unit detached, arrives in reverse order",
    "R3 attached at rear, locked",
    `rear unit reversed, diverted to "Whole Train"`,
  )

  conversion = with_extra_train("1Y41 10:15 Oban P2 west: R3 + R3, {changes}", "1S11 {changes}")
  expect conversion.cards.size == 4 and conversion.cards[0].now == conversion.cards[0].booked
  last = changes.cut_last(',').1?.trim() else panic("it's only one change")
  why = "“{last}” could mean just the coaches named before it. Name its own part, or say “whole train” or “all coaches”."
  expect conversion.problems.map(((sheet, problem)) => (sheet, problem.why))
    == [(Sheet.trains, why), (Sheet.messages, why)]
}

test "a second change can name its own part, or the whole train" {
  expect wheelchair_doors(card_after("1S11", "1S11 rear unit reversed, rear unit locked"))
    == ["E 16550 5 Aberdeen"]
  for whole in ["whole train", "all coaches", "the whole train is to be", "all the coaches are"] {
    expect wheelchair_doors(card_after("1S11", "1S11 rear unit reversed, {whole} locked")) == []
    expect wheelchair_doors(card_after("1S11", "1S11 rear unit locked, {whole} cancelled")) == []
    expect wheelchair_doors(card_after("1S11", "1S11 rear unit detached, {whole} diverted to Wick"))
      == ["C 9850 5 Wick"]
  }
}

test "“arrives reversed” means the whole train, even after a part" {
  now = card_after("2N40", "2N40 rear unit detached, arrives reversed, now platform 1").now
  expect (now.numbers(), now.train.platform.name) == ([3, 2, 1], "1")
  expect points(now)[0] == "wheelchair 1 B 6950"
}

fn why_left_out(message: Str) -> Text {
  example_with(messages: message).problems_in(:messages).map(problem => problem.why).join(" ")
}

test why_left_out {
  "2N40 middle unit detached"                 => "Only a train of three units has a middle one."
  "2N40 rear 7 coaches locked"                => "The train hasn't that many coaches by then."
  "2N40 coaches 0-2 locked"                   => "The train has no coach 0 by then."
  "2N40 rear unit turned, coaches 3-4 locked" => "Coaches 3 to 4 aren't next to each other by then."
  "2N40 34RS attached at rear"                => ""
  "2N40 35RS attached at rear"                => "That's more than 40 vehicles."
  "2N40 RS#6 attached at front"               => "There would be two coaches numbered 6."
  "2N40 attached at rear"                     => "Say which vehicles, as in “3S F”."
}

test "a locomotive by itself isn't a train" {
  problems = example_with(messages: "1H07 coaches 1-7 removed").problems_in(:messages)
  expect problems.map(problem => problem.why)
    == ["That would leave no coaches. If the train isn't running, say “cancelled”."]
}
