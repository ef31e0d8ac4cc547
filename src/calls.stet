// The calls that a terminal can make, and what each one answers.
import ./catalog { Catalog }
import ./listing { PartList }
import ./vehicle { Vehicle }

pub type Request =
  | identify_vehicle(vin: Text)
  | list_parts(vehicle: Vehicle, repair: Text)
  | malformed(Failure)  // A call that couldn't be read. It fails in its turn, like any other.

pub type Answer = vehicle(Vehicle) | parts(PartList)

pub type Code = unknown_method | bad_call | unknown_vehicle | unknown_repair | repair_does_not_apply

pub data Failure { code: Code, message: Text }

pub type Outcome = answered(Answer) | failed(Failure)

pub fn answer(catalog: Catalog, request: Request) -> Answer fails Failure {
  match request {
    :identify_vehicle(vin) => :vehicle(identify_vehicle(catalog, vin))
    :list_parts(vehicle, repair) => :parts(list_parts(catalog, vehicle, repair))
    :malformed(failure) => fail failure
  }
}

fn identify_vehicle(catalog: Catalog, vin: Str) -> Vehicle {
  catalog.listing.vehicles.get(vin)
    else fail Failure { code: :unknown_vehicle, message: "no vehicle has the VIN {vin}" }
}

fn list_parts(catalog: Catalog, vehicle: Vehicle, repair: Str) -> PartList {
  versions = catalog.listing.repairs.get(repair)
    else fail Failure { code: :unknown_repair, message: "there is no repair named {repair}" }
  version = versions.first_where(version => vehicle.matches(version.fits))
    else fail Failure { code: :repair_does_not_apply, message: "{repair} isn't for this vehicle" }
  version.parts
}
