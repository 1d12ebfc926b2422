import ./offset { max_offset }
import ./samples { accessible, halt, train_of }

fn wheelchair_doors(layout: Layout) -> List<Cm> {
  layout.berths.map(berth => berth.position_of(accessible.doors[0]))
}

test "an eastbound train stands to the west of its mark" {
  layout = lay_out(train_of([3]), halt, :east)
  expect layout.berths.map(berth => berth.west()) == [7500, 5500, 3500]
  expect wheelchair_doors(layout) == [9200, 7200, 5200]
  expect (layout.length(), layout.overhang()) == (6000, 0)
}

test "a westbound train stands to the east of its mark" {
  layout = lay_out(train_of([3]), halt, :west)
  expect layout.berths.map(berth => berth.east()) == [3000, 5000, 7000]
  expect wheelchair_doors(layout) == [1300, 3300, 5300]
}

test "a turned coach has its doors at its other end" {
  train = train_of([3])
  reversed = train.reversed(train.whole())
  expect wheelchair_doors(lay_out(reversed, halt, :east)) == [7800, 5800, 3800]
  expect wheelchair_doors(lay_out(reversed, halt, :west)) == [2700, 4700, 6700]
}

test "a long train overhangs, and loses the doors at its rear" {
  eastbound = lay_out(train_of([6]), halt, :east)
  expect eastbound.overhang() == 2500
  expect eastbound.berths.map(berth => berth.doors_beyond(halt).size) == [0, 0, 0, 0, 1, 2]
  expect lay_out(train_of([6]), halt, :west).overhang() == 3000
}

test "a train with no mark isn't laid out" {
  expect lay_out(train_of([7]), halt, :west) fails NoMark { cars: 7, .. }
}

test "short and past are measured in the direction that the train is heading" {
  (heading, offset, front, doors) = each(
    (Heading.east, -1000, 8500, [8200, 6200, 4200]),
    (Heading.east, 250, 9750, [9450, 7450, 5450]),
    (Heading.west, -1000, 2000, [2300, 4300, 6300]),
    (Heading.west, 250, 750, [1050, 3050, 5050]),
  )

  layout = lay_out(train_of([3]), halt, heading, offset)
  expect layout.front() == front and wheelchair_doors(layout) == doors
}

test "a train can overhang at its front, but never by more than its length" {
  expect lay_out(train_of([3]), halt, :east, 1000).overhang() == 500
  expect lay_out(train_of([6]), halt, :east, 1000).overhang() == 500 + 1500
  for heading in Heading.all {
    for offset in [-max_offset, max_offset] {
      expect lay_out(train_of([3]), halt, heading, offset).overhang() == 6000
    }
  }
}
