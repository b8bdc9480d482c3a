Example District Court (amounts in USD)

Value of the lawsuit
  Claim                   Worth    Counted  Why
  Unpaid rent          4,200.00   4,200.00  cumulative
  Future rent          8,400.00   8,400.00  cumulative
                                            700.00 monthly, no end, counted for 12 months
  Repair of the roof  12,400.00  12,400.00  the largest alternative
  Loss of value        9,000.00          -  another alternative counts instead
  Value                          25,000.00

Filing fee
  The value is on step 2: over 2,500.00, and at most 25,000.00.
  It is exactly on a boundary, which the schedule gives to the lower step.
  Fee for the step                          75.00
  9 increments of 2,500.00, at 40.00 each  360.00
  Filing fee                               435.00

Charges
  For                                  Party     Office              Owed  Waived  Payable  Waiver
  Filing                               Ann Ito   Clerk of Court    217.50  217.50     0.00  legal aid
  Filing                               Bo Reyes  Clerk of Court    217.50    0.00   217.50
  Serving Corbel Ltd (certified mail)  Bo Reyes  Clerk of Court     12.50    0.00    12.50
  Serving Dan Moss (sheriff x 2)       Ann Ito   Sheriff's Office   45.00   45.00     0.00  legal aid
  Serving Dan Moss (sheriff x 2)       Bo Reyes  Sheriff's Office   45.00    0.00    45.00

Payable by each party
  Ann Ito     0.00
  Bo Reyes  275.00
  Total     275.00

Payable to each office
  Clerk of Court    230.00
  Sheriff's Office   45.00
  Total             275.00
