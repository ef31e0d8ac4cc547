// The calls that a terminal can make, and what each one answers.
import ./catalog { Catalog }
import ./vehicle { Vehicle }

pub type Request =
  | identify_vehicle(vin: Text)
  | malformed(Failure)  // A call that couldn't be read. It fails in its turn, like any other.

pub type Answer = vehicle(Vehicle)

pub type Code = unknown_method | bad_call | unknown_vehicle

pub data Failure { code: Code, message: Text }

pub type Outcome = answered(Answer) | failed(Failure)

pub fn answer(catalog: Catalog, request: Request) -> Answer fails Failure {
  match request {
    :identify_vehicle(vin) => :vehicle(identify_vehicle(catalog, vin))
    :malformed(failure) => fail failure
  }
}

fn identify_vehicle(catalog: Catalog, vin: Str) -> Vehicle {
  catalog.vehicles.get(vin)
    else fail Failure { code: :unknown_vehicle, message: "no vehicle has the VIN {vin}" }
}
