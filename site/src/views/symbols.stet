// The symbols and colors that the diagram, the cards and the lists share.
import icons { Icon }
import ../convert { Card }
import ../rules/name { Name }
import ../rules/vehicle { Need }

const livery_count = 4

// A destination keeps its color through every change, since the booked ones are counted first.
pub fn livery(card: Card, destination: Name) -> Int {
  var known = card.booked.destinations()
  for other in card.now.destinations() {
    if not other.is_in(known) { known.push(other) }
  }

  (known.find_where(other => other.key == destination.key) else known.size) % livery_count
}

// It's 28 units across, and is drawn around the origin of the SVG that it's in.
pub view NeedDisc(need: Need) {
  <g class="need-disc" data-need={need.name}>
    <circle r="14"/>
    match need {
      :wheelchair => <Icon name={icons.accessibility} x="-10" y="-10" width="20" height="20"/>
      :bicycle => <Icon name={icons.bike} x="-10" y="-10.5" width="20" height="20"/>
      :first_class => <text y="4.5">"1st"</text>
    }
  </g>
}

pub view NeedSymbol(need: Need) {
  <svg class="need-symbol" viewBox="-14 -14 28 28" aria-hidden="true"><NeedDisc need={need}/></svg>
}
