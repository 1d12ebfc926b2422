// One train's card: its heading, its diagram, its meeting points, its passengers and its
// announcement.
import icons { Icon }
import ../convert { Card }
import ../rules/clock { clock_text }
import ../rules/distance { metres }
import ../rules/meeting { MeetingPoint }
import ../rules/offset { offset_text }
import ../rules/point_moves { is_among }
import ../rules/vehicle { Need }
import ../wording/announcement { announcement, order_of, shortage }
import ../wording/lists { towns_listed }
import ../wording/roster { Row }
import ./change_menu { ChangeMenu }
import ./copy_button { CopyButton }
import ./diagram { Diagram }
import ./passengers { Passengers }
import ./steps { Steps }
import ./symbols { NeedSymbol }

// `known_points` is where staff believe the meeting points to be.
pub view TrainCard(card: Card, known_points: List<MeetingPoint>, passengers: List<Row>) {
  <article class="train" data-train={card.id()} aria-label="Train {card.id()}">
    <Heading card={card}/>
    <div class="content">
      <div class="status-line">
        <ul class="changes">
          for change in changes(card) key change { <li class="badge warning">{change}</li> }
        </ul>
        <ChangeMenu train={card.now.train}/>
      </div>
      <Refusals card={card}/>
      if not card.now.train.is_cancelled {
        <Diagram card={card}/>
        <MeetingPoints card={card} known_points={known_points}/>
      }
      if not passengers.is_empty() { <Passengers rows={passengers}/> }
      <Announcement card={card}/>
      <Steps card={card}/>
    </div>
  </article>
}

view Heading(card: Card) {
  (train, layout) = (card.now.train, card.now.layout)
  size = card.now.numbers().size.with_noun("coach", "coaches")

  <header class.cancelled={train.is_cancelled}>
    <hgroup>
      <h2><time>{clock_text(train.time)}</time>" {towns_listed(card.now.destinations())}"</h2>
      <p>"{train.id} · {size} · {metres(layout.length())} · {train.heading.label}"</p>
    </hgroup>
    <p class="platform"><small>"Platform "</small>{train.platform.name}</p>
  </header>
}

view Refusals(card: Card) {
  for step in card.steps key step.line {
    if step.outcome is :refused(why) {
      <p class="alert danger refusal">
        <span><strong>"This card leaves out the message on line {step.line}. "</strong>{why}</span>
      </p>
    }
  }
}

// How the train differs from what was booked, and whether it fits.
fn changes(card: Card) -> List<Text> {
  (now, booked) = (card.now.train, card.booked.train)
  if now.is_cancelled { return ["Cancelled"] }
  var found = List<Text>()
  if now.platform != booked.platform { found.push("Was platform {booked.platform.name}") }
  if now.heading != booked.heading { found.push("Was {booked.heading.label}") }
  if now.offset != booked.offset { found.push("Stops {offset_text(now.offset)}") }
  if not card.now.has_destinations_of(card.booked) {
    found.push("Was for {towns_listed(card.booked.destinations())}")
  }

  usual_size = card.booked.numbers().size
  if card.now.numbers().size != usual_size {
    found.push("Was {usual_size.with_noun("coach", "coaches")}")
  }

  match order_of(card.now, card.booked) {
    :usual => {}
    :reversed => found.push("Reversed")
    :mixed => found.push("Order changed")
  }

  overhang = card.now.layout.overhang()
  if overhang > 0 { found.push("{metres(overhang)} off the platform") }
  found
}

view MeetingPoints(card: Card, known_points: List<MeetingPoint>) {
  <div class="needs">
    for need in Need.all key need {
      points = card.now.points.filter(point => point.need == need)
      warning = shortage(need, card.booked, card.now)
      <section data-need={need.name}>
        <h3><NeedSymbol need={need}/>{need.label}</h3>
        <ul>
          for point in points key point.coach {
            <Point
              point={point}
              shows_destination={card.now.destinations().size > 1}
              is_news={not is_among(point, known_points)}
            />
          }
        </ul>
        if warning is some(sentence) {
          <p class="shortage">{sentence}</p>
        } else if points.is_empty() {
          <p class="muted">"None on this train."</p>
        }
      </section>
    }
  </div>
}

view Point(point: MeetingPoint, shows_destination: Bool, is_news: Bool) {
  <li>
    <span class="point">
      <strong>"Zone {point.spot.zone}"</strong>
      " at {metres(point.spot.at)}, "
      <small>
        "coach {point.coach}"
        if shows_destination { " to {point.destination.text}" }
      </small>
    </span>
    if is_news { <span class="news">"Changed"</span> }
  </li>
}

view Announcement(card: Card) {
  paragraphs = announcement(card.booked, card.now).map(sentences => sentences.join(" "))

  <section class="announcement">
    <h3><Icon name={icons.megaphone}/>"Announcement"</h3>
    <CopyButton text={paragraphs.join("\n")} label="Copy the announcement for {card.id()}"/>
    for index, paragraph in paragraphs key index { <p>{paragraph}</p> }
  </section>
}
