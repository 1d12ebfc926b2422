// Sorts a train's coaches by where they're going.
import ./layout { Berth }
import ./name { Name }

pub data Portion { destination: Name, berths: List<Berth> }

fn is_coach_for(berth: Berth, destination: Name) -> Bool {
  berth.coach.is_numbered() and berth.coach.destination.key == destination.key
}

// The portions are in order from the front. A train that doesn't divide has one.
pub fn portions(berths: [Berth]) -> List<Portion> {
  // Each coach is in just one portion, which is the one for its own destination.
  claim every portion in result {
    portion.berths == berths.filter(berth => {
      berth.coach.number is not none and berth.coach.destination.key == portion.destination.key
    })
  }

  claim every berth in berths {
    berth.coach.number is none
      or any portion in result { portion.destination.key == berth.coach.destination.key }
  }

  // No destination is announced that no coach is going to.
  claim every portion in result {
    any berth in berths {
      berth.coach.number is not none and berth.coach.destination == portion.destination
    }
  }

  claim every later in 0..result.size {
    every earlier in 0..later {
      result[earlier].destination.key != result[later].destination.key
    }
  }

  var found = List<Portion>()
  for berth in berths {
    destination = berth.coach.destination
    if berth.coach.is_numbered() and not found.any(it => it.destination.key == destination.key) {
      found.push(Portion {
        destination,
        berths: berths.filter(it => is_coach_for(it, destination)),
      })
    }
  }

  found
}
