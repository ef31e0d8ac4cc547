// The catalog file, as the shop writes it.
import json { Json }
import ./vehicle { Fitment, Vehicle }

pub type PartNumber = Text where 1 <= it.size <= 64
pub type Quantity = Int where 1 <= it <= 9999
pub type PartList = Map<PartNumber, Quantity>

pub data Listing {
  vehicles: Map<Text, Vehicle> = Map(),             // by VIN
  repairs: Map<Text, List<RepairVersion>> = Map(),  // by name
}

pub Listing is Json

// What a repair takes on the vehicles that this version of it fits.
pub data RepairVersion { fits: List<Fitment>, parts: PartList }
  where not parts.is_empty(), "needs at least one part"
