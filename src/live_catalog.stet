// The catalog that's in use, which follows its file as the stock changes.
import cores
import io
import json
import settings
import ./catalog { Catalog, CatalogError }
import ./listing { Listing }

const check_interval = 2s

pub shared port LiveCatalog = Latest { get, set }

pub type Latest { catalog: Frozen<Catalog> }

fn Latest.get(self) -> Frozen<Catalog> { @catalog }
fn Latest.set(edit self, take newer: Frozen<Catalog>) { @catalog = newer }

pub fn open(file: Path) -> Latest { Latest { catalog: load(file) } }

// Runs until it's canceled. If the file is wrong, that's logged, and the last good one stays in
// use.
pub fn follow(file: Path) {
  settings.on_reload([file], check_interval, _ => load(file), newer => LiveCatalog.set(newer))
}

// A large catalog takes half a second to parse, so another core does that while lookups go on.
fn load(file: Path) -> Frozen<Catalog> {
  contents = io.read(file)
  cores.compute(() => parse(contents))
    else fail settings.invalid("--catalog", "its load was canceled")
}

fn parse(contents: [u8]) -> Frozen<Catalog> fails settings.Invalid {
  Frozen.of(Catalog(json.decode_strict<Listing>(contents))) catch error {
    match error {
      json.Error(wrong) if wrong.path.is_empty() => fail settings.invalid("--catalog", wrong.reason)
      json.Error(wrong) => fail settings.invalid("--catalog", "at {wrong.path}: {wrong.reason}")
      CatalogError(wrong) => fail settings.invalid("--catalog", "{wrong}")
    }
  }
}
