// A listing whose entries are known to agree with each other.
import ./listing { Listing, RepairVersion }

pub type Catalog { pub readonly listing: Listing }

pub type CatalogError = ambiguous_repair(Text)

pub CatalogError is Shown {
  fn text(self) -> LogLine {
    match self {
      :ambiguous_repair(name) => "two versions of the repair {name} fit the same vehicle"
    }
  }
}

pub fn Catalog.new(take listing: Listing) -> Catalog fails CatalogError {
  for name, versions in listing.repairs {
    if is_ambiguous(versions) { fail CatalogError.ambiguous_repair(name) }
  }

  Catalog { listing }
}

fn is_ambiguous(versions: [RepairVersion]) -> Bool {
  for index, version in versions {
    for earlier in versions[..index] {
      if version.fits.any(one => earlier.fits.any(other => one.overlaps(other))) { return true }
    }
  }

  false
}
