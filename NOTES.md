# Notes

## Open questions about the spec

- **Who owes the filing fee when there are several plaintiffs?** The spec doesn't say. It is divided
  among them, equally unless the lawsuit gives shares, and a waiver reduces only its holder's part.
  Where a court makes the others pay the whole fee, the clerk gives the waiver's holder a share of 0.
  But that also moves the holder's part of each divided service to the others, even one that can't be
  waived, unless it has a `paid_by`. The alternative is separate shares for filing and for service.
- **Can a recurring claim also be an alternative,** as with an annuity or else a lump sum? Here it
  can. It is converted first and compared afterward. Unless it's marked alternative, it's added.
- **Can a lawsuit have several sets of alternatives?** Here it can, by naming groups, and the largest
  of each group counts. With no names, all the alternatives are one group, as the spec reads.
- **How do recurring payments become one value?** Courts differ, so the schedule says how many
  months of payments count. Nothing is discounted to present value.
- **Should names that look alike be refused?** Here they're different names, even if they differ only
  in case, in a space at the end or in how an accent is encoded. So alternatives of 1,000 in "roof"
  and 900 in "roof " are both counted, and the fee may be too high. The explanation points that out
  only where a group has one claim, and the JSON never does. The alternative is to refuse two groups,
  offices or parties whose names differ only in those ways.
- **Should an amount such as `4.200` be refused?** Here it's 4.20, since zeros at the end are
  ignored, though a clerk may have meant 4,200. The alternative is to refuse any third decimal place.

## Rules that must always hold

1. Cumulative claims are added, and among alternatives only the largest counts.
2. A recurring claim is worth its payments, over no more time than the schedule allows.
3. A value exactly on a step's boundary follows the side that the schedule states.
4. One party's waiver never changes what another party pays, and never raises its holder's bill.
5. No cent is lost or charged twice: the parts of a fee add up to it, and each office is sent exactly
   what's payable to it.
6. Input that's mistaken, or too large to work out exactly, is refused and never given a fee. Nothing
   else is refused.
7. The explanation agrees with the fee that it explains.

## Other rules

- Of alternatives that tie, the first listed is the one shown as counted.
- An alternative with no rival counts in full, and the explanation points it out, since the claim
  that it was meant to compete with may not have been marked.
- A year has 365 daily, 52 weekly or 26 fortnightly payments. Months that hold part of a payment
  count that part. Arrears are entered as a claim of their own.
- A value of 0 is on the first step, whichever side the schedule states.
- Increments are small steps, so their boundaries follow the schedule's side too.
- Each fee is divided separately. Its odd cents go to the plaintiffs who lost most by rounding down,
  and among equals to the first listed.
- A party holds at most one waiver. It's applied to each of their charges separately, and the
  schedule's rounding is applied to what's left to pay.
- An office or a party whose charges are all waived is still listed, with 0.00.
- Names match only if they're spelled exactly alike, including case. Two spellings of an office or a
  group are two offices or groups.
- These are refused: an unknown or repeated field, a blank name, two parties with one name, an unknown
  party, method or waiver, a negative amount or a fraction of a cent, a percentage over 100, a lawsuit
  with no claim or no plaintiff who has a share, and an amount over 92,233,720,368,547,758.07. That
  limit is on each claim's worth, the value, each fee before it's waived, and the total payable.
- So are a negative share or percentage, a quantity or a count of payments or months below 1, an
  increment with no width, steps that don't rise from 0, and a group on a cumulative claim.
- A value that reaches 2^63 increments is refused as too large, even if they cost nothing.
