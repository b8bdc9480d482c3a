// Works out what each party owes to each office, before any waiver.
import ./lawsuit { Plaintiffs }
import ./money { Amount, Money }
import ./names { Name }
import ./schedule { Schedule }

pub type Purpose = filing

// One party's part of one fee.
pub data Charge { purpose: Purpose, office: Name, party: Name, owed: Money }

pub spec fn owed_cents(charge: Charge) -> Int { charge.owed.units }

// Says that the charges add up to the fee, and that each is within a cent of its plaintiff's share.
spec fn is_divided(charges: [Charge], fee: Money, plaintiffs: Plaintiffs) -> Bool {
  all_shares = plaintiffs.sum(plaintiff => plaintiff.share)
  charges.size == plaintiffs.size
    and charges.sum(owed_cents) == fee.units
    and every at, charge in charges {
      charge.party == plaintiffs[at].name
        and (charge.owed.units * all_shares - fee.units * plaintiffs[at].share).abs() < all_shares
    }
}

pub fn for_filing(fee: Money, plaintiffs: Plaintiffs, schedule: Schedule) -> List<Charge> {
  claim is_divided(result, fee, plaintiffs)
  claim every charge in result {
    charge.purpose == :filing and charge.office == schedule.filing_office
  }

  divide(:filing, schedule.filing_office, fee, plaintiffs)
}

fn divide(purpose: Purpose, office: Name, fee: Money, plaintiffs: Plaintiffs) -> List<Charge> {
  claim is_divided(result, fee, plaintiffs)
  claim every charge in result { charge.purpose == purpose and charge.office == office }

  whole: Amount = fee
  parts = whole.split_by_weights(plaintiffs.map(plaintiff => plaintiff.share))
    else panic("some plaintiff has a share")
  List.filled_by(parts.size, at => Charge {
    purpose,
    office,
    party: plaintiffs[at].name,
    owed: parts[at],
  })
}
