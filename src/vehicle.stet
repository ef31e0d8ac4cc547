// Vehicles, and which of them a part or a repair is meant for.
import json { Json }
import time { Date }

pub data Vehicle { model: Text? = none, engine: Text, built: Date }
pub Vehicle is Json

const any_engine = "*"

// An engine and a range of build dates, which includes both of its ends. A missing end is open.
pub data Fitment { engine: Text, from: Date? = none, to: Date? = none }
  where is_in_order(from, to), "can't end before it starts"

pub Fitment is Json

fn is_in_order(from: Date?, to: Date?) -> Bool {
  first = from else return true
  last = to else return true
  first <= last
}

pub spec fn is_listed_for(fitments: [Fitment], vehicle: Vehicle) -> Bool {
  any fitment in fitments {
    (fitment.engine == vehicle.engine or fitment.engine == "*")
      and not (fitment.from is some(first) and vehicle.built < first)
      and not (fitment.to is some(last) and last < vehicle.built)
  }
}

pub fn Vehicle.matches(self, fitments: [Fitment]) -> Bool {
  claim result == is_listed_for(fitments, self)

  fitments.any(fitment => fitment.includes(self))
}

fn Fitment.includes(self, vehicle: Vehicle) -> Bool {
  (@engine == any_engine or @engine == vehicle.engine)
    and is_in_order(@from, vehicle.built)
    and is_in_order(vehicle.built, @to)
}

pub fn Fitment.overlaps(self, other: Fitment) -> Bool {
  claim every vehicle: Vehicle {
    if @includes(vehicle) and other.includes(vehicle) { result }
  }

  (@engine == other.engine or @engine == any_engine or other.engine == any_engine)
    and is_in_order(@from, other.to)
    and is_in_order(other.from, @to)
}
