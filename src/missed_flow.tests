// These go through route.find, which adds the path to a cause.
import ./arm_limits { Stops }
import ./readings { Angle, Direction, full_turn }
import ./route { Sweep, limits }

// A step from north to a new meter's first reading. `pumps` has what each row says of the pump.
fn is_missed(minutes: Int, direction: Direction, angle: Angle?, pumps: (Bool?, Bool?)) -> Bool {
  from = Reading { at: 0, angle: 0, direction, total: 0, is_pumping: pumps.0 }
  to = Reading { ..from, at: minutes * 60, angle, is_new_meter: true, is_pumping: pumps.1 }
  route.find(from, to, limits) == :missed(:meter_changed, none)
}

test "a change of meter misses flow if the pump or the arm was left running" {
  angle: Angle? = each(0, none)
  minutes = each(1, 600)
  expect is_missed(minutes, each(Direction.all), angle, (true, false))
  expect is_missed(minutes, each(Direction.forward, Direction.backward), angle, (none, none))
}

test "a change of meter misses flow if the arm moved, unless that's a dry move and no gap" {
  angle = each(201, 35_799)
  expect is_missed(30, :stopped, angle, (none, none))
  expect is_missed(30, :forward, angle, (false, true))
  expect is_missed(91, :forward, angle, (false, false))
  expect not is_missed(90, :forward, angle, (false, false))
}

test "a change of meter misses nothing if it takes no time, or the pivot is parked" {
  expect not is_missed(0, :forward, 500, (true, true))

  angle: Angle? = each(200, 35_800, none)
  expect not is_missed(3000, :stopped, angle, (none, none))
  expect not is_missed(3000, each(Direction.all), angle, (false, each(false, true)))
}

// A step in a log of rates, from a pivot that's parked at north to one that's pumping.
const parked = Reading {
  at: 0,
  angle: 0,
  direction: :stopped,
  total: 0,
  has_meter: false,
  is_pumping: false,
}

const watering = Reading { ..parked, at: 3600, angle: 500, direction: :forward, is_pumping: true }

test "a pump that starts between two rates misses flow along any travel, however little" {
  travel = each(1, 500, -1)
  to = Reading {
    ..watering,
    at: each(1800, 5400),
    angle: travel.floor_mod(full_turn),
    direction: each(Direction.all),
  }

  expect route.find(parked, to, limits) == :missed(:pump_started, Sweep { start: 0, travel })
}

test "a start whose path is unknown is still listed as a start" {
  expect route.find(parked, Reading { ..watering, angle: 9000 }, limits)
    == :missed(:pump_started, none)

  narrow = Limits { ..limits, stops: Stops { first: 0, apart: 1000 } }
  quick = Limits { ..limits, fastest_turn: 3600 }
  expect route.find(parked, watering, each(narrow, quick)) == :missed(:pump_started, none)
}

test "no other step is such a start" {
  (from, to) = each(
    (Reading { ..parked, has_meter: true }, Reading { ..watering, has_meter: true }),
    (Reading { ..parked, direction: :forward }, watering),
    (Reading { ..parked, is_pumping: true }, watering),
    (Reading { ..parked, angle: none }, watering),
    (parked, Reading { ..watering, angle: none }),
    (parked, Reading { ..watering, angle: 0 }),
    (parked, Reading { ..watering, is_pumping: false }),
    (parked, Reading { ..watering, at: 0 }),
    (parked, Reading { ..watering, at: 5401 }),
  )

  expect route.find(from, to, limits) is not :missed(:pump_started, _)
}
