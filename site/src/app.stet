import ./convert { convert }
import ./example { example }
import ./views/card { TrainCard }

view Page() {
  <main class="flow">
    for card in convert(example).cards key card.id() { <TrainCard card={card}/> }
  </main>
}
