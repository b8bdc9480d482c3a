# Notes

## Open questions about the spec

- **Who owes the filing fee when there are several plaintiffs?** The spec doesn't say. It is divided
  among them, equally unless the lawsuit gives shares, and a waiver reduces only its holder's part.
  Where a court makes the others pay the whole fee, the clerk gives the waiver's holder a share of 0.
- **Can a recurring claim also be an alternative,** as with an annuity or else a lump sum? Here it
  can. It is converted first and compared afterward. Unless it's marked alternative, it's added.
- **Can a lawsuit have several sets of alternatives?** Here it can, by naming groups, and the largest
  of each group counts. With no names, all the alternatives are one group, as the spec reads.
- **How do recurring payments become one value?** Courts differ, so the schedule says how many
  months of payments count. Nothing is discounted to present value.

## Rules that must always hold

1. Cumulative claims are added, and among alternatives only the largest counts.
2. A recurring claim is worth its payments, over no more time than the schedule allows.
3. A value exactly on a step's boundary follows the side that the schedule states.
4. One party's waiver never changes what another party pays, and never raises its holder's bill.
5. No cent is lost or charged twice: the parts of a fee add up to it, and each office is sent exactly
   what's payable to it.
6. Input that's mistaken, or too large to work out exactly, is refused and never given a fee.
