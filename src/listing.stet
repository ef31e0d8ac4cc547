// The catalog file, as the shop writes it.
import json { Json }
import ./vehicle { Fitment, Vehicle, is_listed_for }

pub const max_days = 365
pub const max_ordered = 1_000_000  // items of one number

pub type PartNumber = Text where 1 <= it.size <= 64
pub type Quantity = Int where 1 <= it <= 9999
pub type PartList = Map<PartNumber, Quantity>
pub type Money = Decimal(2)
pub type Price = Money where 0 <= it <= 1_000_000
pub type OnHand = Int where 0 <= it <= 1_000_000
pub type LeadTime = Int where 1 <= it <= max_days
pub type Days = Int where 0 <= it <= max_days

pub data Listing {
  vehicles: Map<Text, Vehicle> = Map(),             // by VIN
  repairs: Map<Text, List<RepairVersion>> = Map(),  // by name
  parts: Map<PartNumber, Part> = Map(),
}

pub Listing is Json

// What a repair takes on the vehicles that this version of it fits.
pub data RepairVersion { fits: List<Fitment>, parts: PartList }
  where not parts.is_empty(), "needs at least one part"

pub data Part {
  name: Text,
  fits: List<Fitment> = [],
  stock: Stock? = none,
  order: OrderTerms? = none,
  contains: PartList = Map(),  // A part that contains others is a kit.
  replaced_by: List<PartList> = [],  // Any one of these lists will do, in this direction only.
  interchanges_with: List<PartNumber> = [],  // These go both ways, whichever part lists them.
}

pub data Stock { on_hand: OnHand, price: Price }

// The price is for one item, but only whole packs can be ordered.
pub data OrderTerms { price: Price, days: LeadTime, pack: Quantity = 1 }

pub fn OrderTerms.max_items(self) -> Size { max_ordered / @pack * @pack }

// `own_kit` leads from a part to a kit that it's now sold in, on the way to what stands for that
// kit.
pub type Reason = replaced | interchange | kit_contents | own_kit

// One of `part` isn't needed if all of `by` is there instead.
pub data Substitution { part: PartNumber, reason: Reason, by: PartList }

pub fn Part.is_kit(self) -> Bool { not @contains.is_empty() }

// A replacement list that's just one of a kit that contains `number` is no one-way replacement,
// since that kit may still be made up from the part.
pub fn Listing.names_own_kit(self, number: PartNumber, list: PartList) -> Bool {
  list.size == 1 and list.all((kit, quantity) => {
    quantity == 1 and @parts.get(kit) is some(part) and part.contains.has(number)
  })
}

pub spec fn Listing.has_repair(self, repair: Str, vehicle: Vehicle) -> Bool {
  @repairs.get(repair) is some(versions)
    and any version in versions { is_listed_for(version.fits, vehicle) }
}

pub spec fn Listing.calls_for(self, repair: Str, vehicle: Vehicle, parts: PartList) -> Bool {
  @repairs.get(repair) is some(versions) and any version in versions {
    is_listed_for(version.fits, vehicle) and version.parts == parts
  }
}

pub spec fn Listing.allows(self, substitution: Substitution) -> Bool {
  Substitution { part: number, reason, by } = substitution
  match reason {
    :replaced | :own_kit => @parts.get(number) is some(part)
      and part.replaced_by.has(by)
      and @names_own_kit(number, by) == (reason is :own_kit)
    :kit_contents => @parts.get(number) is some(part) and by.size > 0 and by == part.contains
    :interchange => by.size == 1 and every other, quantity in by {
      quantity == 1 and (@lists_interchange(number, other) or @lists_interchange(other, number))
    }
  }
}

// Whether `next` is among the parts that can directly take the place of `number`, other than its
// own kits.
pub spec fn Listing.leads_to(
  self,
  number: PartNumber,
  next: PartNumber,
  into_contents: Bool,
) -> Bool {
  if @lists_interchange(number, next) or @lists_interchange(next, number) { return true }
  part = @parts.get(number) else return false
  (into_contents and part.contains.has(next))
    or any list in part.replaced_by { list.has(next) and not @names_own_kit(number, list) }
}

pub spec fn Listing.is_closed(self, numbers: Set<PartNumber>, into_contents: Bool) -> Bool {
  every number in numbers {
    every next: PartNumber {
      if @leads_to(number, next, into_contents) { numbers.has(next) }
    }
  }
}

// Each step is one that's listed, for a number that the step before it led to.
pub spec fn Listing.is_chain(self, steps: [Substitution]) -> Bool {
  steps.size > 0
    and every step in steps { @allows(step) }
    and every at in 1..steps.size { steps[at - 1].by.has(steps[at].part) }
}

pub spec fn is_one_way(steps: [Substitution]) -> Bool {
  any step in steps { step.reason is :replaced }
}

// A chain of replacements and interchanges, of which at least one goes only one way.
pub spec fn Listing.is_succession(self, steps: [Substitution]) -> Bool {
  @is_chain(steps)
    and is_one_way(steps)
    and every step in steps { step.reason is :replaced | :interchange }
}

pub spec fn Listing.supersedes(self, newer: PartNumber, older: PartNumber) -> Bool {
  any steps: List<Substitution> {
    @is_succession(steps) and steps[0].part == older and steps[steps.size - 1].by.has(newer)
  }
}

pub spec fn Listing.lists_interchange(self, number: PartNumber, other: PartNumber) -> Bool {
  @parts.get(number) is some(part) and part.interchanges_with.has(other)
}

pub spec fn Listing.is_made_for(self, number: PartNumber, vehicle: Vehicle) -> Bool {
  @parts.get(number) is some(part)
    and is_listed_for(part.fits, vehicle)
    and every inner, _ in part.contains {
      @parts.get(inner) is some(content) and is_listed_for(content.fits, vehicle)
    }
}

// A kit fits only if everything in it does too.
pub fn Listing.fits(self, number: PartNumber, vehicle: Vehicle) -> Bool {
  claim result == @is_made_for(number, vehicle)

  part = @parts[number]
  vehicle.matches(part.fits)
    and part.contains.all((inner, _) => vehicle.matches(@parts[inner].fits))
}
