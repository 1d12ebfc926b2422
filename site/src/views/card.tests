import test_tabs { css, open_tab }

with test_tabs

test "each card lists its meeting points and what has changed" {
  tab = open_tab("/")
  expect tab.texts(css("article h2"))
    == ["09:12 Inverness and Aberdeen", "09:20 Glasgow", "09:34 Oban", "09:41 Dundee"]
  expect tab.texts(css("[data-train='1S11'] [data-need=wheelchair] .point"))
    == ["Zone G at 248.5 m, coach 10 to Inverness", "Zone C at 118.5 m, coach 5 to Aberdeen"]
  expect tab.texts(css("[data-train='1H07'] hgroup p"))
    == ["1H07 · 7 coaches · 174.5 m · westbound"]
  expect tab.texts(css("[data-train='1H07'] .platform")) == ["Platform 3"]
  expect tab.texts(css(".changes li"))
    == ["Reversed", "Was 6 coaches", "Was platform 2", "28.5 m off the platform"]
}

test "a door beyond the platform is crossed out, and isn't offered" {
  tab = open_tab("/")
  expect tab.count(css("[data-train='1H07'] .door.unusable")) == 3
  expect tab.count(css("[data-train='1H07'] .door.unusable[data-need=bicycle]")) == 1
  expect tab.count(css("[data-train='1H07'] [data-need=bicycle] .point")) == 0
  expect tab.count(css("[data-train='1H07'] .pin [data-need=bicycle]")) == 0
  expect tab.texts(css(".drop")) == ["No platform"]
    and tab.count(css("[data-train='1H07'] .drop")) == 1
  expect tab.texts(css(".shortage")) == ["No bicycle space is available at this platform."]
}

test "a card warns that the bicycle space it was booked with has gone" {
  tab = open_tab("/")
  tab.type("List of messages", "2D15 rear coach removed")
  expect tab.texts(css("[data-train='2D15'] .shortage"))
    == ["No bicycle space is available at this platform."]
}

test "the cards follow the messages as they're typed, and two reversals cancel out" {
  tab = open_tab("/")
  points = css("[data-train='2D15'] .point")
  booked: List<Text> = ["Zone D at 102.5 m, coach 1", "Zone B at 48.5 m, coach 3"]
  expect tab.texts(points) == booked
  tab.type("List of messages", "2D15 arrives reversed")
  expect tab.texts(points) == ["Zone B at 48.5 m, coach 1", "Zone D at 102.5 m, coach 3"]
  tab.type("List of messages", "2D15 arrives reversed\n2D15 arrives reversed")
  expect tab.texts(points) == booked
  expect tab.count(css(".changes li")) == 0
}

test "turning one unit isn't shown as a reversal" {
  tab = open_tab("/")
  tab.type("List of messages", "2N40 rear unit turned")
  expect tab.texts(css(".changes li")) == ["Order changed"]
}

test "the announcement follows the messages, and can be copied" {
  tab = open_tab("/")
  tab.type("List of messages", "2D15 platform 2, coach 3 locked")
  paragraphs: List<Text> = [
    "This is a platform change. The 09:41 to Dundee will now leave from platform 2. It has 3 coaches.",
    "Please wait in zones E and F. The doors are locked on coach 3.",
    "For the wheelchair door, wait in zone F for coach 1. No bicycle space is available at this platform.",
  ]
  expect tab.texts(css("[data-train='2D15'] .announcement p")) == paragraphs
  tab.click("Copy the announcement for 2D15")
  expect tab.copied() == paragraphs.join("\n")
}

test "the steps show the train after each message" {
  tab = open_tab("/")
  tab.type("List of messages", "2N40 reversed\n2N40 coach 9 locked\n2N40 rear unit detached")
  card = "[data-train='2N40']"
  tab.click(css("{card} summary"))
  expect tab.texts(css("{card} ol p")) == [
    "Expand R3 + R3",
    "Apply reversed from line 1",
    "Skip coach 9 locked from line 2. The train has no coach 9 by then.",
    "Apply rear unit detached from line 3",
    "Lay 69 m of train westbound on platform 3, with its front at 40 m",
  ]
  expect tab.texts(css("{card} li:nth-child(1) .car")).join(", ")
    == "1 RW, 2 RS, 3 RB, 4 RW, 5 RS, 6 RB"
  expect tab.texts(css("{card} li:nth-child(2) .car b")).join(" ") == "6 5 4 3 2 1"
  expect tab.texts(css("{card} li:nth-child(4) .car")).join(", ") == "6 ~RB, 5 ~RS, 4 ~RW"
  expect tab.count(css("{card} .strip.eastbound")) == 0
  tab.click(css("[data-train='2D15'] summary"))
  expect tab.texts(css("[data-train='2D15'] .strip.eastbound .front")) == ["Front →"]
}
