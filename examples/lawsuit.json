{
  "plaintiffs": [{ "name": "Ann Ito" }, { "name": "Bo Reyes" }],
  "defendants": ["Corbel Ltd", "Dan Moss"],
  "claims": [
    { "name": "Unpaid rent", "amount": 4200 },
    { "name": "Future rent", "amount": 700, "recurring": { "frequency": "monthly" } },
    { "name": "Repair of the roof", "amount": 12400, "kind": "alternative" },
    { "name": "Loss of value", "amount": 9000, "kind": "alternative" }
  ],
  "services": [
    { "on": "Corbel Ltd", "method": "certified mail", "paid_by": "Bo Reyes" },
    { "on": "Dan Moss", "method": "sheriff", "quantity": 2 }
  ],
  "waivers": { "Ann Ito": "legal aid" }
}
