import test_tabs { css, open_tab }

with test_tabs

// Platform 1 is 280 m long and is drawn 940 units wide after a margin of 30, so a position of p
// metres is at 30 + p × 940 / 280.
test "the diagram is to scale" {
  tab = open_tab("/")
  card = "[data-train='1S11']"
  expect tab.texts(css("{card} .letter")) == ["A", "B", "C", "D", "E", "F", "G"]
  expect tab.attribute(css("{card} .zone rect[x='164.3']"), "width") == "134.3"
  expect tab.attribute(css("{card} .mark"), "transform") == "translate(943.1 0)"
  expect tab.texts(css("{card} .mark")) == ["Stop at 272 m →"]

  // Coach 10 leads, from 246 m to 272 m, and its wheelchair door is 2.5 m from its west end.
  leader = "{card} .coach[transform='translate(855.9 58)']"
  expect tab.texts(css("{leader} .coach-number")) == ["10"]
  expect tab.attribute(css("{leader} [data-need=wheelchair]"), "transform") == "translate(8.4 25)"
  expect tab.count(css("{card} .pin[transform='translate(864.3 146)'] [data-need=wheelchair]")) == 1
  expect tab.count(css("{card} .pin[transform='translate(864.3 177)'] [data-need=first_class]"))
    == 1

  // The Inverness coaches run from 142 m to 272 m, and have the second color.
  expect tab.texts(css("{card} .stretch[data-livery='1'] text[x^='724.9']")) == ["Inverness"]
  expect tab.texts(css("{card} .coach[data-livery='1'] .coach-number"))
    == ["6", "7", "8", "9", "10"]
}

test "a diagram is described for those who can't see it" {
  tab = open_tab("/")
  expect tab.attribute(css("[data-train='2D15'] [role=img]"), "aria-label")
    == "From the front: coach 1 in zone D, coach 2 in zone C, coach 3 in zone B."
}

test "each zone and mark is labeled with where it is" {
  tab = open_tab("/")
  expect tab.texts(css("[data-train='2N40'] .tick"))
    == ["0 m", "30 m", "60 m", "90 m", "120 m", "150 m"]
  expect tab.texts(css("[data-train='2N40'] .mark")) == ["← 3-car stop at 40 m"]
}

// The first train runs from −114 m on a platform of 150 m, and the second to 178.5 m.
test "the drawing takes in an overhang at either end, and shades it" {
  tab = open_tab("/")
  tab.type("List of messages", "1S11 P3\n1H07 P3")
  expect tab.attribute(css("[data-train='1S11'] .drop rect[x='30']"), "width") == "405.9"
  expect tab.attribute(css("[data-train='1S11'] .edge"), "x") == "435.9"
  expect tab.attribute(css("[data-train='1H07'] .drop rect[x='819.9']"), "width") == "150.1"
}

test "a locked coach has a padlock, and its doors are crossed out" {
  tab = open_tab("/")
  tab.type("List of messages", "1S11 coach 2 locked")
  expect tab.texts(css(".coach:has(.padlock) .coach-number")) == ["2"]
  expect tab.texts(css(".coach:has(.unusable) .coach-number")) == ["2"]
  expect tab.texts(css(".coach:has(.cafe) .coach-number")) == ["4", "9"]
}

// A cab's nose starts 25.6 units below the roof.
test "each unit has a cab at both ends" {
  tab = open_tab("/")
  card = "[data-train='1S11']"
  expect tab.texts(css("{card} .coach:has([d*='V25.6Q']) .coach-number")) == ["1", "6"]
  expect tab.texts(css("{card} .coach:has([d$='25.6V52Z']) .coach-number")) == ["5", "10"]
}

test "a coach with no platform beside it isn't described as in a zone" {
  tab = open_tab("/")
  description = tab.attribute(css("[data-train='1H07'] [role=img]"), "aria-label") else ""
  expect description.starts_with("From the front: locomotive in zone A, coach 1 in zone B,")
  expect description.ends_with("coach 6 in zone E, coach 7 beyond the platform.")
}

// On platform 2 a position of p metres is at 30 + p × 940 / 240. The locomotive ends at 40.5 m, the
// third coach at 106.5 m and the last at 194.5 m.
test "each destination is written over the middle of its own coaches" {
  tab = open_tab("/")
  tab.type("List of messages", "1H07 coaches 1-3 to Perth")
  labels = "[data-train='1H07'] .stretch text"
  expect tab.texts(css(labels)) == ["Perth", "Oban"]
  expect tab.texts(css("{labels}[x^='317.']")) == ["Perth"]
  expect tab.texts(css("{labels}[x^='619.']")) == ["Oban"]
}

test "the stop is drawn where the train's front really is" {
  tab = open_tab("/")
  tab.type("List of messages", "1S11 stops 10 m short\n2N40 stops 10 m past")
  expect tab.attribute(css("[data-train='1S11'] .mark"), "transform") == "translate(909.6 0)"
  expect tab.attribute(css("[data-train='2N40'] .mark"), "transform") == "translate(30 0)"
  expect tab.texts(css("[data-train='2N40'] .mark")) == ["← Stop at −6 m, 10 m past"]
}

test "a stop's label changes sides if it would run off the drawing" {
  (heading, usual, other) = each(("east", "-16", "16"), ("west", "16", "-16"))
  tab = open_tab("/")
  label = css("[data-train='2D15'] .mark text")
  shortened = "2D15 rear 2 coaches removed, now {heading}bound"
  tab.type("List of messages", shortened)
  expect tab.attribute(label, "x") == usual
  tab.type("List of messages", "{shortened}, stops 100 m short")
  expect tab.attribute(label, "x") == other
}
