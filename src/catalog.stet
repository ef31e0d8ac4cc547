// The shop's catalog, as its file gives it.
import json { Json }
import ./vehicle { Vehicle }

pub data Catalog {
  vehicles: Map<Text, Vehicle> = Map(),  // by VIN
}

pub Catalog is Json
