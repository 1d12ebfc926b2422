// Shows how a card was worked out, with the train as it stood after each step.
import icons { Icon }
import ../convert { Card }
import ../rules/distance { metres }
import ../rules/formation { Coach }
import ../rules/stop { Stop }
import ./symbols { livery }

pub view Steps(card: Card) {
  layout = card.now.layout

  <details class="screen-only">
    <summary>"How this was worked out"</summary>
    <ol>
      <li>
        <p>"Expand " <code>{card.shorthand}</code></p>
        <Strip card={card} stop={card.booked}/>
      </li>
      for step in card.steps key step.line {
        <li>
          match step.outcome {
            :applied(stop) => {
              <p>"Apply " <code>{step.message}</code> " from line {step.line}"</p>
              <Strip card={card} stop={stop}/>
            }
            :refused(why) => <p>
              "Skip " <del>{step.message}</del> " from line {step.line}. {why}"
            </p>
          }
        </li>
      }
      if not card.now.train.is_cancelled {
        <li>
          <p>
            "Lay {metres(layout.length())} of train {layout.mark.heading.label} on platform "
            "{layout.platform.name}, with its front at {metres(layout.front())}"
          </p>
        </li>
      }
    </ol>
  </details>
}

// The coaches run the same way as they would in the diagram.
view Strip(card: Card, stop: Stop) {
  train = stop.train

  <div class="strip" class.eastbound={train.heading == :east}>
    <span class="front">
      if train.heading == :east { "Front →" } else { "← Front" }
    </span>
    for index, coach in train.formation.coaches key index {
      <span
        class="car"
        class.idle={coach.is_locked or not coach.is_numbered() or train.is_cancelled}
        data-livery={livery(card, coach.destination)}
      >
        <b>
          if coach.number is some(number) { "{number} " } else { "Loco " }
          if coach.is_locked { <Icon name={icons.lock}/> }
        </b>
        <small>{shorthand(coach)}</small>
      </span>
    }
  </div>
}

fn shorthand(coach: Coach) -> Text {
  if coach.is_turned { "~{coach.vehicle.code}" } else { coach.vehicle.code }
}
