// Tells one item's fees apart, and knows which of them a waiver spares.
//
// A waiver doesn't say which fee it means. It's taken to mean all of that agency's, except any that
// was paid before the agency's latest demand, since waiving $5 doesn't refund $500.

pub type FeeNumber = Int

pub type FeeLedger {
  pub readonly latest: FeeNumber = 0,       // If a fee is owed, it's this one.
  last_paid: Map<Text, FeeNumber> = Map(),  // for each agency
  pub readonly spared: Set<FeeNumber> = Set(),
}

pub type Charge =
  | new_fee
  | revision       // It replaces a demand that's unpaid, so it's the same fee.
  | former_agency  // It's from an agency that doesn't have the item.

pub fn FeeLedger.new() -> FeeLedger { FeeLedger {} }

// Notes a demand. From now on, a waiver spares the fee that this agency was paid last. Returns the
// fees that a right against the demand is over.
pub fn FeeLedger.note_demand(edit self, agency: Str, charge: Charge) -> List<FeeNumber> {
  if @last_paid.get(agency) is some(paid) { @spared.add(paid) }

  match charge {
    :new_fee => @latest += 1
    :revision => {}
    // Such a fee is never owed, so it can't be paid or canceled, and needs no number.
    :former_agency => return []
  }

  [@latest]
}

// Notes that the fee that was owed has been paid.
pub fn FeeLedger.note_payment(edit self, agency: Str) { @last_paid[agency] = @latest }

// Whether a waiver leaves a right or an appeal that's over these fees.
pub fn FeeLedger.spares(self, fees: [FeeNumber]) -> Bool { fees.any(fee => @spared.has(fee)) }
