# Reviews

## 2027-01-09, at 7e9d8ed

I tried the built page in Chromium. 1,000 random trains with reversals, detachments, locks, new
destinations, platforms, headings and stopping distances all had the meeting points that a model of my
own gave. I also tried odd wording in the lists, Undo, a reload, two tabs, full storage, a phone's
width, the longest train, 1,000 trains (about a second for a keystroke), and printing 2,100 moved rows
and 300 assists, which all came out.

Each input starts from the example's vehicles, platforms and trains, with no messages and no assists.

### Bugs, worst first

1. **A deleted train isn't forgotten, so its changes can be missed when it next runs.**
   - Input: enter `1S11 arrives reversed`, and press **Staff have been told**. When the train has gone,
     delete its line and its message. Reload. For the next day, paste the same line and message again.
   - Right: 6 rows, such as the Inverness wheelchair door going from zone A at 35.5 m to zone G at
     248.5 m. README.md says that a deleted train "is forgotten, since that's how departed trains are
     cleared", and nobody has been told of this one.
   - Seen: "Nothing has changed since staff were last told", and no "Changed" on the card. It's the
     same for `1S11 cancelled`, with all the trains deleted in between. With no message on the second
     day, there are 6 false rows, and a passenger from the day before is "No longer listed". The train
     is forgotten if the button is pressed while it's missing, but an empty moved list has no button.

2. **"Compare with the booked plan" erases what staff were told, without asking and for good.**
   - Input: enter `1S11 arrives reversed`, and press **Staff have been told**. Add a second
     `1S11 arrives reversed`, which gives 6 rows. Press **Compare with the booked plan**.
   - Right: those 6 rows can still be had, or the page first says that they'll be lost. The label only
     offers a comparison, README.md never mentions the button, and staff are still at the old points.
   - Seen: "Nothing has changed from the booked plan", with no question, Undo or button to go back, and
     the same after a reload. Staff are left 213 m from the Inverness wheelchair door. The button also
     appears just where **Staff have been told** was, so pressing that again a second later erases the
     record. A quick double click doesn't.

3. **A curly apostrophe makes one town two.** Pasted mail often has ’ where a keyboard gives '.
   - Input: the train `1T01 10:00 Bo'ness P3 east: R3 + R3, rear unit to Alloa`, the message
     `1T01 rear unit to Bo’ness`, and the assists `1T01 B: wheelchair, to Bo'ness` and
     `1T01 C: wheelchair, to Bo'ness`.
   - Right: all six coaches go to one place, the train doesn't divide, and both passengers are placed.
     README.md says that one town doesn't become two, and that a train keeps its own spelling.
   - Seen: nothing is flagged. It announces "the 10:00 to Bo'ness and Bo’ness" and "This train divides
     on its way", and C is not placed because "It's full", though coach 4 is empty. Likewise an assist
     `to King’s Lynn`, on a train to `King's Lynn`, gets "No coach goes to King’s Lynn".

4. **Names that differ only in spacing can be two people, so a clash is missed.**
   - Input: the assists `1H07 Mr Ford: wheelchair, with J. Smith` and
     `2D15 Ms Gray: wheelchair, with J.Smith`.
   - Right: they clash, being 7 minutes apart on different platforms. README.md says that two names are
     the same "if they differ only in capitals, spacing or a last full stop".
   - Seen: no clash and no warning, and the menu of staff has two people. `Mr McKay` and `Mr Mc Kay` are
     also both accepted on one train, and take a wheelchair space each.

### For the owner to decide

I saw each of these, and none is flagged. Most follow a rule or a limit in README.md, but could hurt.

- **Editing a train that was added since staff were told makes no row.** After a press, add
  `2A01 10:00 Perth P3 east: R3`, and then change `P3` to `P2`. The list says "Nothing has changed since
  staff were last told", though the same edit to 2D15 gives 2 rows. Adding the train brings up no
  **Staff have been told** with which to record it.
- **A message that's pasted twice undoes itself.** Two lines of `09:05 1S11 arrives reversed`, with the
  same time, show the train as booked. Overlapping pieces of a log would do that.
- **A number beside "door" becomes a door.** On RW, `wheelchair door 1 at 7.5` puts 2D15's wheelchair
  point at 109 m, and `wheelchair 2 doors` at 108 m. The real door is at 102.5 m.
- **A platform or a heading drops a distance from the same line.** `2D15 stops 20 m short, now platform 2`
  stops at the mark.
- **The announcement blames the platform for where the train stops.** `2D15 stops 60 m past` gives "The
  platform is too short to board coach 1", of a 69 m train at a 150 m platform.
- **The dividing place can be stale, or go unsaid.** `1S11 rear unit to terminate at Stirling` still
  announces "This train divides at Perth". `2N40 divides at Larbert` by itself adds no badge or
  announcement.
- **All that follows `with` is one person.** `with Ann and Bob` doesn't clash with `with Ann`, nor
  `Pat O'Neil` with `Pat O’Neil`. `with Ann coach 4` loses the reservation.
- **Someone who gets off on the way isn't placed.** `1S11 Mr Bell: wheelchair, to Perth` gets "No coach
  goes to Perth", though the card says that the train divides there. It doesn't suggest `any portion`.
- **Instructions are taken for places.** You've settled this rule, but `1S11 Rear Unit To Detach` keeps
  all ten coaches, with five for "Detach". On a train's line, `rear unit to Wick out of use` leaves the
  unit open and offers its doors. There, `Edinburgh to Aberdeen` is also shown as "Edinburgh Aberdeen".
- **A list's undo ends when another list is opened.** Delete all the trains, look at the messages and
  come back, and Ctrl+Z no longer restores them.
