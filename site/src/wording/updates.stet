// The moved list's rows for passengers, in words for the staff who meet them.
import fields
import ../convert { Card, Conversion }
import ../rules/clock { clock_text }
import ../rules/news { News, news_between }
import ../rules/vehicle { Need }
import ../told/knowledge { Knowledge }
import ./roster { Meeting, meeting }

// `was` is none for someone new, and `now` is none for someone who's no longer listed.
pub data Update {
  id: Text,
  time: Text,
  train: Text,
  name: Text,
  need: Need,
  was: Meeting?,
  now: Meeting?,
}

pub Update is fields.Fields

pub fn updates(today: Conversion, knowledge: Knowledge) -> List<Update> {
  today.cards.flat_map(card => {
    news = news_between(knowledge.passengers(card, today), today.passengers_on(card.now))
    news.map(item => update(item, card))
  })
}

fn update(news: News, card: Card) -> Update {
  assist = news.passenger().assist
  Update {
    id: "{card.id()} {assist.name.key}",
    time: clock_text(card.now.train.time),
    train: card.id(),
    name: assist.name.text,
    need: assist.need,
    was: if news is :changed(was, _) | :gone(was) { meeting(was) } else { none },
    now: if news is :changed(_, now) | :added(now) { meeting(now) } else { none },
  }
}

// One line of plain text, to paste into a message to staff.
pub fn Update.line(self) -> Text {
  now = if @now is some(it) { it.words() } else { "no longer listed." }
  was = if @was is some(it) { "Was {it.words()}" } else { "Newly listed." }
  "{@time} {@train}, {@name}, {now} {was}"
}
