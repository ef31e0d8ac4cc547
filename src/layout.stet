// Says what each column of a lookup's covering problem stands for, and reads a set out of a cover.
//
// The offers come first, so an offer's column is its position. Each substitution has a column too.
// posing.stet adds more, which stand for no part.
import ./listing { PartNumber, Substitution }
import ./offers { Offer, Supply }
import ./part_set { PartSet, Pick, Swap }

// The column of a kit that may be opened. Each use of it is a pack of this many kits.
pub data KitColumn { column: Size, pack: Int, is_brought: Bool }

pub type Layout {
  pub readonly offers: [Offer],
  pub readonly substitutions: [Substitution],
  pub readonly kits: Map<PartNumber, List<KitColumn>>,
  pub readonly brought: Map<PartNumber, Size>,  // the column of each of the customer's items
  counting_columns: Map<Size, Size> = Map(),
}

pub fn Layout.new(offers: [Offer], substitutions: [Substitution]) -> Layout {
  claim identical(result.offers, offers) and identical(result.substitutions, substitutions)

  var kits = Map<PartNumber, List<KitColumn>>(), brought = Map<PartNumber, Size>()
  for column, Offer { supply, may_open, .. } in offers {
    Supply { item, pack, .. } = supply
    if item.is_brought { brought[item.part] = column }
    if may_open {
      kits.get_or_insert(item.part, [])
        .push(KitColumn { column, pack, is_brought: item.is_brought })
    }
  }

  Layout { offers, substitutions, kits, brought }
}

pub fn Layout.substitution_column(self, index: Size) -> Size { @offers.size + index }

// The column that counts how often a set really makes this substitution. For a kit's contents, the
// substitution's own column may also count the kits that are sold whole.
pub fn Layout.counting_column(self, index: Size) -> Size {
  @counting_columns.get(index) else @substitution_column(index)
}

pub fn Layout.set_counting_column(edit self, index: Size, column: Size) {
  @counting_columns[index] = column
}

pub fn Layout.has_own_kit_steps(self) -> Bool {
  @substitutions.any(substitution => substitution.reason is :own_kit)
}

// The set that uses each column this often.
pub fn Layout.set_from(self, uses: [Size]) -> PartSet {
  claim every pick in result.picks {
    any offer in @offers {
      pick.item == offer.supply.item and (offer.may_open or pick.opened == 0)
    }
  }

  claim every swap in result.swaps {
    any substitution in @substitutions { identical(swap.substitution, substitution) }
  }

  var to_open = Map<PartNumber, Int>()
  for column, Offer { supply, may_open, .. } in @offers {
    if may_open and uses[column] > 0 {
      to_open.get_or_insert(supply.item.part, 0) += uses[column] * supply.pack
    }
  }

  var swaps = List<Swap>()
  for index, substitution in @substitutions {
    var times = uses[@substitution_column(index)]

    // A kit that would be opened just to make itself up stays whole.
    if substitution.reason is :kit_contents and edit to_open.get(substitution.part) is some(left) {
      whole = min(times, left)
      left -= whole
      times -= whole
    }

    if times > 0 { swaps.push(Swap { substitution, times }) }
  }

  packs = @prefer_brought(uses[..@offers.size])
  var picks = List<Pick>()
  for column, offer in @offers {
    quantity = packs[column] * offer.supply.pack
    if quantity == 0 { continue }
    opened = if offer.may_open {
      min(quantity, to_open.get(offer.supply.item.part) else 0)
    } else {
      0
    }

    if opened > 0 { to_open[offer.supply.item.part] -= opened }
    picks.push(Pick { item: offer.supply.item, quantity, opened })
  }

  PartSet { picks, swaps }
}

// A tie, or a search that stopped early, may take the shop's item where the customer has the very
// same. This takes the customer's instead. put_back.stet says how it differs from the other steps
// that take items back.
fn Layout.prefer_brought(self, take uses: List<Size>) -> List<Size> {
  for column, offer in @offers {
    Supply { item, pack, .. } = offer.supply
    if item.is_brought or uses[column] == 0 { continue }
    own = @brought.get(item.part) else continue
    packs = min(uses[column], (@offers[own].supply.max_items - uses[own]) / pack)
    uses[column] -= packs
    uses[own] += packs * pack
  }

  uses
}
