// Draws a train from the side, to scale, above its platform's lettered zones.
import icons { Icon }
import ../convert { Card }
import ../rules/distance { Cm, metres }
import ../rules/formation { max_vehicles }
import ../rules/layout { Berth, Layout }
import ../rules/offset { offset_text }
import ../rules/platform { Platform, zone_letter }
import ../rules/vehicle { Need }
import ./canvas { Canvas, coach_outline, fitted, label_width, stretches }
import ./symbols { NeedDisc, livery }

// Heights in the drawing, from the top.
const label_y = 44
const roof_y = 58
const coach_height = 52
const platform_y = 118
const first_lane_y = 146
const lane_height = 31

pub view Diagram(card: Card) {
  live layout = card.now.layout
  live canvas = Canvas(@layout)
  live pins = @canvas.pins(card.now.points)
  live letters_y = first_lane_y + (@pins.map(pin => pin.lane).max() else 0) * lane_height + 48

  <div class="diagram" tabindex="0" role="group" aria-label="Diagram of {card.id()}">
    <svg
      viewBox="0 0 {@canvas.width} {@letters_y + 32}"
      style.--least-width="{@canvas.width * 2 / 3}px"
      role="img"
      aria-label={description(@layout)}
    >
      <line class="rail" x1="0" x2={@canvas.width} y1={platform_y - 1} y2={platform_y - 1}/>
      <Zones platform={@layout.platform} canvas={@canvas} letters_y={@letters_y}/>
      <Drop west={@canvas.west} east={0} canvas={@canvas}/>
      <Drop west={@layout.platform.length} east={@canvas.east} canvas={@canvas}/>
      <Train card={card} canvas={@canvas}/>
      <StoppingMark layout={@layout} canvas={@canvas}/>
      for index, pin in @pins key index {
        <line class="stem" x1={pin.x} x2={pin.x} y1={roof_y + coach_height} y2={lane_y(pin.lane)}/>
      }
      for index, pin in @pins key index {
        <g class="pin" transform="translate({pin.x} {lane_y(pin.lane)})">
          <NeedDisc need={pin.point.need}/>
        </g>
      }
    </svg>
    <p class="scroll-hint screen-only">"Scroll sideways for the rest of the platform."</p>
  </div>
}

fn lane_y(lane: Int) -> Int { first_lane_y + lane * lane_height }

// What a screen reader says in place of the drawing.
fn description(layout: Layout) -> Text {
  platform = layout.platform
  phrases = layout.berths.map(berth => {
    name = if berth.coach.number is some(number) { "coach {number}" } else { "locomotive" }
    middle = (berth.west() + berth.east()) / 2
    if platform.reaches(middle) {
      "{name} in zone {zone_letter(platform.zone_at(middle))}"
    } else {
      "{name} beyond the platform"
    }
  })

  "From the front: {phrases.join(", ")}."
}

view Zones(platform: Platform, canvas: Canvas, letters_y: Int) {
  for zone, start in platform.zone_starts key zone {
    (x, width) = (canvas.x(start), canvas.length(platform.zone_end(zone) - start))
    <g class="zone" class.alternate={zone % 2 == 1}>
      <rect x={x} y={platform_y} width={width} height={letters_y + 12 - platform_y}/>
      <text class="letter" x={x + width / 2.0} y={letters_y}>{zone_letter(zone)}</text>
      if width > 60.0 or zone == 0 {
        <text class="tick" x={x} y={letters_y + 27}>{metres(start)}</text>
      }
    </g>
  }
  <text class="tick" x={canvas.x(platform.length)} y={letters_y + 27}>
    {metres(platform.length)}
  </text>
  <rect
    class="edge"
    x={canvas.x(0)}
    y={platform_y}
    width={canvas.length(platform.length)}
    height="5"
  />
}

// Shades the track below any part of the train that has no platform beside it.
view Drop(west: Cm, east: Cm, canvas: Canvas) {
  if west >= east { return }

  (x, width) = (canvas.x(west), canvas.length(east - west))

  <g class="drop">
    <rect x={x} y={platform_y} width={width} height="34"/>
    if width > 100.0 {
      <text x={x + width / 2.0} y={platform_y + 22}>"No platform"</text>
    }
  </g>
}

view StoppingMark(layout: Layout, canvas: Canvas) {
  (mark, x) = (layout.mark, canvas.x(layout.front()))
  kind = if mark.cars < max_vehicles { "{mark.cars}-car stop" } else { "Stop" }
  difference = if layout.offset == 0 { "" } else { ", {offset_text(layout.offset)}" }
  words = "{kind} at {metres(layout.front())}{difference}"
  label = if mark.heading == :east { "{words} →" } else { "← {words}" }

  // The label is over the train, unless it would run off the drawing there.
  room = label_width(label) + 16.0
  is_to_west = if mark.heading == :east { x >= room } else { x + room > F64(canvas.width) }

  <g class="mark" class.labelled-west={is_to_west} transform="translate({x} 0)">
    <line y1="12" y2={platform_y}/>
    <path d="M0 2l10 10l-10 10l-10 -10z"/>
    <text x={if is_to_west { -16 } else { 16 }} y="17">
      {label}
    </text>
  </g>
}

view Train(card: Card, canvas: Canvas) {
  layout = card.now.layout

  for index, stretch in stretches(layout) key index {
    (west, east) = (canvas.x(stretch.west) + 5.0, canvas.x(stretch.east) - 5.0)
    <g class="stretch" data-livery={livery(card, stretch.destination)}>
      <path d="M{west} {label_y + 10}v-4H{east}v4"/>
      <text x={(west + east) / 2.0} y={label_y}>
        {fitted(stretch.destination.text, east - west)}
      </text>
    </g>
  }

  // The coaches stay in one order in the document, so that each can slide to its new place.
  indexes = List.filled_by(layout.berths.size, index => index)

  for index in indexes.sorted_by(it => identity(layout, it)) key identity(layout, index) {
    berth = layout.berths[index]
    <g
      class="coach"
      class.locomotive={not berth.coach.is_numbered()}
      class.locked={berth.coach.is_locked}
      data-livery={livery(card, berth.coach.destination)}
      transform="translate({canvas.x(berth.west())} {roof_y})"
    >
      <Body layout={layout} index={index} width={canvas.length(berth.coach.vehicle.length)}/>
      <Doors berth={berth} platform={layout.platform} canvas={canvas}/>
    </g>
  }
}

fn identity(layout: Layout, index: Int) -> Int {
  layout.berths[index].coach.number else (-1 - index)
}

view Body(layout: Layout, index: Int, width: F64) {
  coach = layout.berths[index].coach
  is_engine = not coach.is_numbered()
  leads_unit = is_engine or layout.berths.get(index - 1)?.coach.unit != coach.unit
  ends_unit = is_engine or layout.berths.get(index + 1)?.coach.unit != coach.unit
  (west_cab, east_cab) = if layout.mark.heading == :east {
    (ends_unit, leads_unit)
  } else {
    (leads_unit, ends_unit)
  }

  for wheel, along in [0.14, 0.25, 0.75, 0.86] key wheel {
    <circle class="wheel" cx={width * along} cy="54" r="4"/>
  }
  <path class="body" d={coach_outline(width, F64(coach_height), west_cab, east_cab)}/>
  if coach.number is some(number) {
    <line class="windows" x1="8" x2={width - 8.0} y1="33" y2="33"/>
    <text class="coach-number" x={width / 2.0} y="20">"{number}"</text>
  } else {
    <text class="engine-name" x={width / 2.0} y="31">"Loco"</text>
  }

  // An icon goes just after the coach's number.
  x = width / 2.0 + 4.0 + 5.5 * F64("{coach.number else 0}".size)

  if coach.is_locked and not is_engine {
    <Icon class="padlock" name={icons.lock} x={x} y="6" width="15" height="15"/>
  } else if coach.vehicle.has_cafe {
    <Icon class="cafe" name={icons.coffee} x={x} y="6" width="15" height="15"/>
  }
}

view Doors(berth: Berth, platform: Platform, canvas: Canvas) {
  for index, door in berth.coach.vehicle.doors key index {
    at = berth.position_of(door)
    is_usable = platform.reaches(at) and not berth.coach.is_locked
    <g
      class="door"
      class.unusable={not is_usable}
      data-need={Need.all.first_where(need => door.needs.has(need))?.name}
      transform="translate({canvas.length(at - berth.west())} 25)"
    >
      <rect x="-4" width="8" height="25" rx="1.5"/>
      if not is_usable { <path d="M-6 6l12 12m0 -12l-12 12"/> }
    </g>
  }
}
