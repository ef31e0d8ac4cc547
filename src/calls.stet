// The calls that a terminal can make, and what each one answers.
import ./catalog { Catalog }
import ./listing { PartList }
import ./vehicle { Vehicle }

// An argument is written out, or is the answer of the call at an earlier position in the batch.
pub type Input<T> = given(T) | answer_of(Size)

pub type Request =
  | identify_vehicle(vin: Text)
  | list_parts(vehicle: Input<Vehicle>, repair: Text)
  | malformed(Failure)  // A call that couldn't be read. It fails in its turn, like any other.

pub type Answer = vehicle(Vehicle) | parts(PartList)
pub type Answers = Map<Size, Answer>

pub type Code =
  | unknown_method
  | bad_call
  | bad_reference
  | dependency_failed
  | stopped
  | unknown_vehicle
  | unknown_repair
  | repair_does_not_apply

pub data Failure { code: Code, message: Text }

pub type Outcome = answered(Answer) | failed(Failure)

pub fn Request.references(self) -> List<Size> {
  match self {
    :identify_vehicle(_) | :malformed(_) => []
    :list_parts(vehicle, _) => vehicle.references()
  }
}

fn Input.references(self) -> List<Size> {
  match self {
    :given(_) => []
    :answer_of(call) => [call]
  }
}

// `answers` has to hold the answer of each call in `request.references()`.
pub fn answer(catalog: Catalog, request: Request, answers: Answers) -> Answer fails Failure {
  match request {
    :identify_vehicle(vin) => :vehicle(identify_vehicle(catalog, vin))
    :list_parts(vehicle, repair) =>
      :parts(list_parts(catalog, vehicle_from(vehicle, answers), repair))
    :malformed(failure) => fail failure
  }
}

fn vehicle_from(input: Input<Vehicle>, answers: Answers) -> Vehicle {
  match input {
    :given(vehicle) => vehicle
    :answer_of(call) => {
      :vehicle(vehicle) = answers[call]
        else fail Failure { code: :bad_reference, message: "that answer isn't a vehicle" }
      vehicle
    }
  }
}

fn identify_vehicle(catalog: Catalog, vin: Str) -> Vehicle {
  catalog.listing.vehicles.get(vin)
    else fail Failure { code: :unknown_vehicle, message: "no vehicle has the VIN {vin}" }
}

fn list_parts(catalog: Catalog, vehicle: Vehicle, repair: Str) -> PartList {
  versions = catalog.listing.repairs.get(repair)
    else fail Failure { code: :unknown_repair, message: "there is no repair named {repair}" }
  version = versions.first_where(version => vehicle.matches(version.fits))
    else fail Failure { code: :repair_does_not_apply, message: "{repair} isn't for this vehicle" }
  version.parts
}
