// Where a meeting point is, in the words that every list uses.
import fields
import ../rules/distance { metres }
import ../rules/meeting { MeetingPoint }

pub data Location { platform: Text, zone: Text, detail: Text }
pub Location is fields.Fields

pub fn location_of(point: MeetingPoint) -> Location {
  Location {
    platform: point.spot.platform,
    zone: point.spot.zone,
    detail: "coach {point.coach} at {metres(point.spot.at)}",
  }
}

pub fn Location.words(self) -> Text { "platform {@platform} zone {@zone}, {@detail}" }
