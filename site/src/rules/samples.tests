// Small trains for the tests of the rules.
import ./formation { Coach, Formation }
import ./name { Name }
import ./platform { Mark, Platform }
import ./vehicle { Door, Vehicle }

// It's 20 m long, with a wheelchair door 3 m from its leading end and a plain one at 18 m.
pub const accessible = Vehicle {
  code: "W",
  length: 2000,
  doors: [Door { along: 300, needs: [:wheelchair] }, Door { along: 1800 }],
}

pub fn coach(number: Int?, unit: Int = 0) -> Coach {
  Coach { number, vehicle: accessible, unit, destination: Name("Oban") }
}

// Makes a train whose units have these sizes, and whose coaches are numbered from 1.
pub fn train_of(unit_sizes: [Int]) -> Formation {
  var coaches = List<Coach>()
  for unit, size in unit_sizes {
    for _ in 0..size { coaches.push(coach(coaches.size + 1, unit)) }
  }

  Formation(coaches)
}

// Gives "1 ~3 ~2", where ~ marks a coach that's turned, and L is a locomotive.
pub fn order(coaches: [Coach]) -> Text {
  coaches
    .map(it => {
      name = if it.number is some(number) { "{number}" } else { "L" }
      if it.is_turned { "~{name}" } else { name }
    })
    .join(" ")
}

// It's 100 m long, with four equal zones, and an eastbound mark for short trains.
pub const halt = Platform {
  name: "1",
  length: 10_000,
  zone_starts: [0, 2500, 5000, 7500],
  marks: [
    Mark { heading: :east, cars: 40, at: 9500 },
    Mark { heading: :east, cars: 2, at: 7000 },
    Mark { heading: :west, cars: 6, at: 1000 },
  ],
}
