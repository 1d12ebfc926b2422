import ../conversions { card_after, example_with, sentences }

test "a train that's as booked" {
  expect sentences(card_after("2D15", "")) == [
    "Platform 3 for the 09:41 to Dundee.",
    "It has 3 coaches.",
    "Please wait in zones B to D.",
    "For the wheelchair door, wait in zone D for coach 1.",
    "For bicycles, wait in zone B for coach 3.",
  ]
}

test "a reversed train that divides" {
  expect sentences(card_after("1S11", "1S11 arrives reversed")) == [
    "Platform 1 for the 09:12 to Inverness and Aberdeen.",
    "It has 10 coaches.",
    "They are in reverse order.",
    "This train divides at Perth.",
    "For Inverness, travel in coaches 6 to 10, and wait in zones D to G.",
    "For Aberdeen, travel in coaches 1 to 5, and wait in zones A to D.",
    "For the wheelchair door, wait in zone G for coach 10 to Inverness, or in zone C for coach 5 to Aberdeen.",
    "For bicycles, wait in zone D for coach 6 to Inverness, or in zone A for coach 1 to Aberdeen.",
    "For first class, wait in zone G for coach 10 to Inverness, or in zone C for coach 5 to Aberdeen.",
  ]
}

test "a train that's too long for its new platform" {
  expect sentences(card_after("1H07", "1H07 platform 3, coach 1 locked")) == [
    "This is a platform change.",
    "The 09:34 to Oban will now leave from platform 3.",
    "It has 7 coaches.",
    "Please wait in zones B to E.",
    "The platform is too short to board coach 7.",
    "The platform doesn't reach every door of coach 6.",
    "The doors are locked on coach 1.",
    "For the wheelchair door, wait in zone C for coach 3.",
    "No bicycle space is available at this platform.",
    "For first class, wait in zone B for coach 2.",
  ]
}

test "a portion that's off the platform isn't offered" {
  said = sentences(card_after("1S11", "1S11 platform 3, coach 6 locked"))
  expect said.has("No coach for Inverness can be boarded here.")
  expect said.has("No wheelchair door is available for Inverness at this platform.")
  expect said.has("If you need one, please speak to a member of staff.")
}

test "a train that has lost a portion no longer divides" {
  expect sentences(card_after("1S11", "1S11 rear unit detached"))[..4] == [
    "Platform 1 for the 09:12 to Aberdeen.",
    "This is a change from the timetable, which shows Aberdeen and Inverness.",
    "It has 5 coaches today, instead of 10.",
    "Please wait in zones C to E.",
  ]
}

test "one turned unit isn't called a reversal, and nor are two reversals" {
  expect sentences(card_after("2N40", "2N40 rear unit turned"))
    .has("They are not in their usual order.")
  expect sentences(card_after("1S11", "1S11 reversed\n1S11 reversed"))
    == sentences(card_after("1S11", ""))
}

test "a cancelled train has nothing else to announce" {
  expect sentences(card_after("2D15", "2D15 cancelled"))
    == ["We are sorry that the 09:41 to Dundee is cancelled."]
}

test "a missing wheelchair door is announced even if none was booked" {
  conversion = example_with(messages: "", trains: "1A 09:00 Oban P1 east: 2K")
  card = conversion.cards[0]
  expect announcement(card.booked, card.now)[2] == [
    "No wheelchair door is available at this platform.",
    "If you need one, please speak to a member of staff.",
  ]
}

test "a train can divide without saying where" {
  expect sentences(card_after("2N40", "2N40 rear unit to Alloa"))
    .has("This train divides on its way.")
}

test "the platform is only blamed if the train is longer than it" {
  because = "Because of where this train stops, you can't board"
  expect sentences(card_after("2D15", "2D15 stops 60 m past")).has("{because} coach 1.")
  expect sentences(card_after("2D15", "2D15 stops 100 m short"))[3..5]
    == ["{because} coaches 2 and 3.", "The platform doesn't reach every door of coach 1."]
  expect sentences(card_after("1S11", "1S11 stops 40 m short")).has("{because} coach 10.")
  expect sentences(card_after("1H07", "1H07 now platform 3"))
    .has("The platform is too short to board coach 7.")
}
