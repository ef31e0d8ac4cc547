// The catalog that's in use, which follows its file as the stock changes.
import settings
import ./catalog { Catalog }
import ./listing { Listing }

const check_interval = 2s

pub shared port LiveCatalog = Latest { get, set }

pub type Latest { catalog: Frozen<Catalog> }

fn Latest.get(self) -> Frozen<Catalog> { @catalog }
fn Latest.set(edit self, take newer: Frozen<Catalog>) { @catalog = newer }

pub fn open(file: Path) -> Latest { Latest { catalog: load(file) } }

// Runs until it's canceled. If the file is wrong, that's logged, and the last good one stays in
// use.
pub fn follow(file: Path) {
  settings.on_reload([file], check_interval, _ => load(file), newer => LiveCatalog.set(newer))
}

fn load(file: Path) -> Frozen<Catalog> fails settings.Invalid {
  entries = settings.json_file<Listing>(file)
  Frozen.of(Catalog(entries) catch error { fail settings.invalid("--catalog", "{error}") })
}
