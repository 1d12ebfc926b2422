# Platform positions

A web page that turns terse coach lists and last-minute messages into a card for each train. A card
has a lettered platform diagram, the places to meet people for the wheelchair door, the bicycle
space and first class, and an announcement. It also places each booked passenger at a door. Beside
the cards are a list of what has moved, and a list of those passengers. There's no server, and the
lists are kept in the browser.

It's written in Stet, whose pages are experimental. It has only been tried in Chromium.

    stet run --watch    # serves it at http://127.0.0.1:8080 (needs Node 22.15 or later)
    stet test           # the page tests need Chromium
    stet prove
    stet release        # writes the site to site/dist

## Using it

The page opens with a made-up morning. Replace its five lists with your own, and the cards follow as
you type. Each list has a guide below it. Capitals matter only in the names of places, and in the
assists they never do. A line that's *flagged* is left out whole, with a reason that says what to do
instead.

| List | A line of it |
|-|-|
| Vehicles | `DF 26 m, first class, wheelchair door 2.5, door 18`, or a unit: `IC5 = DB 2S C DF` |
| Platforms | `P1 280 m, zones every 40, east stop 272, east 5-car stop 205, west stop 8` |
| Trains | `1S11 09:12 Aberdeen P1 east: IC5 + IC5, divides at Perth, rear unit to Inverness` |
| Messages | `1S11 arrives reversed`, `2N40 rear unit detached`, `1H07 now platform 3` |
| Assists | `1S11 Mrs Reid: wheelchair, to Inverness, coach 10, with Ann` |

**Report a change** on a card writes the common messages for you. Once you've passed on the moved
meeting points, press **Staff have been told**, and that list starts again from there. **Print**
prints the cards, the moved list or the assists, whichever is showing.

### Telling staff

While any line of the trains is flagged, **Staff have been told** records nothing, and the page says
which line to mend or delete first. That includes a line that's flagged because of its vehicles or its
platform. A train whose line is deleted leaves the moved list and is forgotten, since that's how
departed trains are cleared. So cancel one that isn't coming.

What staff were told is kept as lists, and read by today's rules. If an older version of the page
saved them and a train's line in them is flagged, the page names the trains that it can't be sure of,
until the next press. It can't tell if one of their messages now reads differently, so after an update
give staff the cards afresh.

### Assists

A line has a train, a name, a colon, and then these clauses in any order:

- One need: `wheelchair`, `bicycle` or `first class`.
- Either `to` a destination, quoted or not, or `any portion`. With neither, it's the train's booked
  destination, and the line is flagged if the train is booked with several.
- Optionally the reserved `coach`, and `with` a member of staff.

A line is also flagged if it lacks a name or a need, has an unknown or repeated kind of clause, is for
a train with no card, or repeats a name that was accepted for that train. A destination or a reserved
coach that the train doesn't have isn't flagged. All that follows `with` is one person's name. Two
names are the same if they differ only in capitals, spacing or a last full stop. Lists that were saved
before there were assists open with none, and **Start again** erases the assists with the trains.

**Room.** A coach takes one wheelchair and two bicycles, unless its vehicle has a clause such as
`room for 2 wheelchairs` or `room for 1 bicycle`, from 1 to 20. The vehicle is flagged if it has no
such door, or gives that room twice. First class has no limit.

**Placing.** A coach *will do* if, after all the messages, it has a meeting point for the need, goes to
the passenger's destination and has room left. People are placed in three rounds, each in list order:
those whose reserved coach will do, the others who have a destination, and the others for any portion.
The last two take the lowest-numbered coach that will do. Anyone who isn't in their reserved coach is
marked with its number, placed or not. Anyone left is "Not placed", with the first reason that applies:
the train is cancelled, no coach goes there, no such door is available for them, or it's full.

**Clashes.** One member of staff can't meet two placed passengers at different doors of one train, nor
on two trains timed less than 5 minutes apart, or less than 10 if their platforms now differ, counting
round midnight. Both are marked, each naming the other, and nobody is moved.

**Where they're shown.** Each card lists its own passengers. The Assists tab lists everyone: the
unplaced first, and otherwise by the cards' order and then the list's. It can be narrowed to one member
of staff until you leave the tab, and prints and copies as shown. While anyone is unplaced or clashes,
a warning above every tab counts them. It names nobody, since it's printed on a narrowed list too.

**In the moved list,** above the meeting points, there's a row for each passenger whose place, need or
member of staff isn't what staff were told. That includes anyone who's new, newly placed or unplaced, or
no longer listed while their train has a card. A passenger is known by train and name.

- The booked plan means today's assists on the booked trains.
- Once staff have been told, anyone who wasn't listed then is new, even on a train that was added since.
- A place is a platform, a zone, a coach and a position. So a new reason for not being placed, a new
  destination or a new clash makes no row by itself.
- Someone whose line is flagged counts as no longer listed, and doesn't stop **Staff have been told**.

### Several changes in a line

Once a line has named a unit, a portion or some coaches, any later change in it that reverses,
detaches, locks, unlocks, cancels, reinstates or gives a destination has to name its own part, or say
`whole train` or `all coaches`. Otherwise the line is flagged. So write
`rear unit reversed, rear unit locked`. This goes for a train's own line too.

- The one exception is `arrives reversed`, in just those words, which always means the whole train.
  A platform, a heading and where the train stops aren't among those changes.
- Attaching vehicles names them, so `R3 attached at rear, locked` is flagged. A train's own coach list
  doesn't, and nor does `all coaches`.

### Locomotives

`all coaches reversed` reverses everything from the first coach to the last, and leaves a locomotive
at either end where it is. `arrives reversed` and `whole train reversed` turn every vehicle. No message
detaches just a locomotive.

### Stopping short or past

`stops 10 m short` and `stops 10 m past` move the whole train that far before or after its mark, in
the direction that it's heading, and `stops at the mark` puts it back. They work in a message or on a
train's own line. The distance is from 1 to 100 m, and is written like any other, so `7.5m` will do.
One that's missing or out of range is flagged.

- They always mean the whole train, so they may follow a named part, but are flagged if they name one.
  `whole train` and `all coaches` aren't parts.
- The latest replaces any earlier one. It's measured from whichever mark the train uses, so it lasts
  through a reversal, a change of length or a cancellation.
- It ends when the train moves to a different platform or takes the other heading, even later in the
  same line, and going back doesn't restore it. So write `now platform 2, stops 20 m short` in that
  order.
- It may put some or all of the train beyond the platform. That isn't flagged: the card says how much
  is off, and those doors aren't meeting points.
- The diagram's label gives where the front really is and the difference, as in "Stop at 262 m, 10 m
  short" or "3-car stop at 45 m, 5 m short". While the difference isn't as booked, the card has a badge,
  such as "Stops 10 m short" or "Stops at the mark", unless the train is cancelled.
- On a train's own line, `rear unit to Wick stops 10 m short` is flagged for its missing comma, and
  isn't taken for a place.

### Times

A message may start with a time, as in a log. Messages still apply from the top, but one is flagged if
its time is earlier than that of the last timed message applied to the same train, and the reason
names that message's line. "Earlier" means by less than twelve hours, counting round midnight, so
00:02 may follow 23:58. An equal time or no time is fine, and other trains' times don't matter.

### Doors

Any clause of a vehicle that gives positions has to have the word "door" or "doors", so `bikes 6` and
`wheelchair space 2` are flagged. So is `bikes 6 at door 7.5`, which has numbers on both sides of that
word. Otherwise every number in a clause that has it is taken for a door. Plain `first class` marks
all of the vehicle's doors. A count goes in a clause of its own, such as `room for 6 bicycles`, and
that number is never a door.

### Names of places

In a message, a destination or a dividing place is one of these:

- A name that the list of trains has, as a destination or a dividing place, or that this train
  already has. Capitals don't matter, and the known spelling is kept.
- One word that starts with a capital and isn't all in capitals, as in `rear unit to Alloa`. A word
  is letters, which hyphens or apostrophes may join, so `Alloa?` isn't one.
- Any name in double quotes, straight or curly, as in `rear unit to "Fort William"`. The quotes
  aren't shown, and a known name still keeps its spelling. An empty name is refused.

Otherwise the message is left out whole and flagged. **The rule's limit is that any single
capitalised word is believed,** so `1S11 Running To Time` sends the train to a place called Time.

Quotes work on a train's own line too, for its destination and in its planned changes, but a name in
a planned change only needs a capital, so `rear unit to call additionally at Leuchars` is taken for a
destination there. There and in a message, "to terminate at" and "to divide at" mean the same as
"terminates at" and "divides at".

## The rules, and what's proved

These are proved for every train and platform.

- **Order and orientation follow every reversal.** The coaches that are reversed change ends and each
  faces about, and the others stay as they were. A door is measured from whichever end its coach is
  facing.
- **Two reversals restore the original,** whether of the whole train, a unit, or some or all of the
  coaches.
- **Each coach appears once.** No train has a coach number twice, and none loses a coach unless it's
  detached, or gains one unless it's attached. Each coach has one place along the platform, as far
  behind the front as the vehicles ahead of it are long. The front is at the stopping mark, or as far
  short or past as the train was told.
- **Saying where a train stops only slides it along the platform.** Every coach moves by that distance
  from where the mark would put it, and keeps its order, facing and destination. Like any message, it
  changes no other train. The latest distance replaces any other, and lasts just until the platform or
  the heading is different. Reading the words, the label and the badge are only tested.
- **After `stops at the mark`, a train is just as the same changes would have left it with no distance
  among them.** A distance has no bearing on whether another change can be made, or on what else it
  does. That it has none on how later messages are read is only tested.
- **Each coach has its own destination.** Only a change of destination alters it, and only for the
  coaches that are named. When a train divides, each coach is in just the portion for its
  destination, and every portion has a coach.
- **A change does what it says and nothing else,** to the coaches, their locks, the platform, the
  heading, the distance from the mark, the dividing place or the cancellation. Once it's understood,
  it's refused only if the part isn't there or has no coach, if the train would have no coaches, too
  many vehicles, a number twice or no stopping mark, or by the rules below on named parts and on times.
  A change to part of a train is always made to at least one coach.
- **A change never spreads past a part that was named.** Once a line has named or attached a part, no
  later change to the coaches, nor a cancellation, reaches the whole train unless it says so. Which
  words say so is only tested.
- **A door beyond the platform's end is never a meeting point.** Every meeting point is at a real door
  of the right kind, on an unlocked coach, at least 1 m from both ends. Each coach that has such a
  door has just one point for that need, and a cancelled train has none.
- **A missing door is warned of.** Unless the train is cancelled, each of its destinations has a
  wheelchair meeting point or else a warning, and never both. The same goes for bicycles and first
  class, if the train has such a door or was booked to. The warning's words are only tested.
- **What's off the platform is counted exactly.** The doors that count as beyond it are just those
  where nobody could wait, and the overhang is the length of train with no platform beside it.
- **Messages apply from the top, each to its own train alone,** and the changes in one message from
  left to right. One that's left out changes no train, nor its positions or meeting points. Which
  train and which changes a line's words mean is only tested.
- **The timed messages applied to a train never step back in time.** From each to the next, the clock
  goes forward by twelve hours at most, and a message is only left out for its time if it would break
  that. Reading the time, and the line that the reason names, are only tested.
- **Nothing is dropped without a word.** Each message is applied or listed as a problem, and there's
  a card or a problem for each line of the trains, and a passenger or a problem for each line of the
  assists. No train has two cards, and no name is on a train twice.
- **The moved meeting points are true and complete for each train that has a card.** The list has a
  point that staff were told of just when that's no longer right, and every current point that they
  don't know of. It only sends them to a current point for the same train, need and destination: their
  own coach's if there is one, or else the nearest. It says that there's none only if there isn't. That
  covers each row's platform, zone, coach and position, but not its reason or the line that's copied.
- **No coach gets more wheelchairs or bicycles than it has room for, and nobody is unplaced while a
  coach will do.** Anyone who's unplaced has the first reason that applies. The order of the three
  rounds and of the people in each, and the mark for a reserved coach, are only tested.
- **A passenger is only placed at a current meeting point** of their own train, for their need, on a
  coach that goes to their destination.
- **Assists never change a card's train or its meeting points,** which are all that its announcement
  is made from.
- **Two passengers clash just when the rule says so,** and then each clashes with the other. The names
  in the marks are only tested.
- **Comparing two lists of passengers misses nobody and invents nothing.** It finds just those who are
  new, gone, or have another place, need or member of staff. Which two lists the moved list compares,
  and the words of its rows, are only tested.
- **Narrowing the assists** keeps all of that member of staff's rows and no others, with the unplaced
  first. There's a warning just when a row is unplaced or has a clash. The rest of the order, and what's
  printed and copied, are only tested.
- **"Staff have been told" only records lists in which every line of the trains has a card.** That it
  does record those, what the page says when it doesn't, and the warning about an older record are
  only tested.
- **A vehicle or a platform that's accepted makes sense.** A coach has doors within its length, a
  locomotive has none, and the zones run in order from the west end.
- **Start again asks before it erases.** This rests on Stet's experimental model of a page.

That a stopping mark is on its platform, and the limits on lengths, counts and the distance from a
mark, are conditions on their types. The readers refuse a line that breaks one, and they're checked at
run time wherever the compiler can't prove them.

The proofs say nothing about a run that panics, such as from a number that overflows, though the
readers limit every length and count. They start from what the readers make of the text, and stop
before the wording and the drawing. So these are only tested:

- Splitting the five lists into lines and reading them, including the shorthand, the numbers and
  destinations of attached coaches, what "portion" and "all coaches" mean, that a count isn't a door,
  that capitals don't matter, and the rule for names of places. The proofs compare destinations as
  they're spelled, so it's only tested that one town doesn't become two.
- Reading a vehicle's room and an assist's clauses, the destination of someone who gives none, and
  which spellings are the same person or place.
- The zones' letters, how a distance is written, the announcements and the moved list's reasons.
- All that the page draws and saves, including the lists that **Staff have been told** keeps.

Generated trains and messages are run from text onward, and compared with two plain models that share
no code with the page. The one in site/src/model has every kind of coach list and change, in whole
metres. It's compared on the coaches, the meeting points, the lines left out, and every word of the
announcements and the moved list, and on the passengers' places and clashes. Some of its cards are
read back from the page. The other says which names are believed.

## Other rules and limits

- Messages apply from the top, and "front" and "rear" mean the train as the lines above have left it.
  The same reversal twice is two reversals.
- Nothing is guessed. A message that's unclear or impossible is left out whole, the later ones still
  apply, and the page says so above the results and on that train's card. Every coach needs its doors
  listed, and a train needs a stopping mark for its heading and length.
- A vehicle's code may also be a word, so `A K attached at rear` could be one coach or two, and is left
  out. Write `K` or `1A K`.
- If a name is spelled in two ways, a train keeps its own spelling, and otherwise takes the first in
  the list. A full stop at the end doesn't matter. A train's line that's left out makes no name known,
  and a quoted name on a train's line takes its spelling only from that line and those above it.
- A name with a comma always needs its quotes, since a comma ends a change. So does a new name that
  reads as a platform, such as Platform or P4a.
- "West" is just the end where zone A starts. A train uses the mark for the shortest trains that it
  counts among, and a locomotive counts as a car there, though it isn't a coach.
- A named unit is always a unit by itself, and so are the loose vehicles beside it. A message about a
  unit that's only locomotives is left out, such as "front unit" of `LOC IC5`, since it may mean the
  next unit.
- A "portion" in a message is a unit. If the train divides and that unit isn't just the coaches for one
  destination, the message is left out.
- A door counts as on the platform if its middle is at least 1 m inside, to leave room for a ramp.
  If a coach has several that would do, the meeting point is at the first that its vehicle lists.
- Coaches are numbered from the front as booked, and keep their numbers. Attached ones go on from the
  highest number in the train, and take the nearest coach's destination. So one may take a detached
  coach's number. The moved list then gives the right place, but says that the same coach has moved.
- Staff follow their own coach if they can, and otherwise go to the nearest that will do, or in a tie
  the one nearer the front.
- Announcements and a card's badges compare with the booked train, which is what passengers expect.
- The assists have no limit, but are all placed afresh at each keystroke. 500 keep up with typing, and
  5,000 take over half a second.
- A train has up to 40 vehicles of up to 100 m, and a platform up to 2,000 m and 26 zones.

## The code

In site/src, `reading` turns text into values, `rules` has the railway, `convert.stet` runs the
steps, `wording` writes the sentences, `desk.stet` has the state, and `views` draws it.

It uses Stet's look, code field, data table, pane divider, tabs, menus, dialog, toasts and icons. It
leaves these parts:

- extra/panes' own `Panes`, since the two sides have to stack on a phone and print in full.
- extra/sortable, since messages are pasted lines of text, and are put in order as text.
- extra/zoomable, since a diagram is one strip that only has to scroll sideways, and has to print.
- The data table's filter, for narrowing the assists, since it ticks several values as they're spelled,
  and this needs one member of staff, whatever the capitals.
- extra/undo, since the fields have the browser's undo, and a card's change is one line to remove.
