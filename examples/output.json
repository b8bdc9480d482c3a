{
  "valuation": {
    "claims": [
      {
        "entered": {
          "name": "Unpaid rent",
          "amount": 4200.00,
          "kind": "cumulative"
        },
        "value": 4200.00,
        "is_counted": true
      },
      {
        "entered": {
          "name": "Future rent",
          "amount": 700.00,
          "recurring": {
            "frequency": "monthly"
          },
          "kind": "cumulative"
        },
        "value": 8400.00,
        "is_counted": true
      },
      {
        "entered": {
          "name": "Repair of the roof",
          "amount": 12400.00,
          "kind": "alternative"
        },
        "value": 12400.00,
        "is_counted": true
      },
      {
        "entered": {
          "name": "Loss of value",
          "amount": 9000.00,
          "kind": "alternative"
        },
        "value": 9000.00,
        "is_counted": false
      }
    ],
    "value": 25000.00
  },
  "filing": {
    "step_index": 1,
    "percent_fee": 0.00,
    "increments": 9,
    "increment_fee": 360.00,
    "fee": 435.00
  },
  "lines": [
    {
      "charge": {
        "purpose": {
          "kind": "filing"
        },
        "office": "Clerk of Court",
        "party": "Ann Ito",
        "owed": 217.50
      },
      "waiver": "legal aid",
      "waived": 217.50,
      "payable": 0.00
    },
    {
      "charge": {
        "purpose": {
          "kind": "filing"
        },
        "office": "Clerk of Court",
        "party": "Bo Reyes",
        "owed": 217.50
      },
      "waived": 0.00,
      "payable": 217.50
    },
    {
      "charge": {
        "purpose": {
          "kind": "service",
          "on": "Corbel Ltd",
          "method": "certified mail",
          "quantity": 1,
          "paid_by": "Bo Reyes"
        },
        "office": "Clerk of Court",
        "party": "Bo Reyes",
        "owed": 12.50
      },
      "waived": 0.00,
      "payable": 12.50
    },
    {
      "charge": {
        "purpose": {
          "kind": "service",
          "on": "Dan Moss",
          "method": "sheriff",
          "quantity": 2
        },
        "office": "Sheriff's Office",
        "party": "Ann Ito",
        "owed": 45.00
      },
      "waiver": "legal aid",
      "waived": 45.00,
      "payable": 0.00
    },
    {
      "charge": {
        "purpose": {
          "kind": "service",
          "on": "Dan Moss",
          "method": "sheriff",
          "quantity": 2
        },
        "office": "Sheriff's Office",
        "party": "Bo Reyes",
        "owed": 45.00
      },
      "waived": 0.00,
      "payable": 45.00
    }
  ],
  "payable_to": {
    "Clerk of Court": 230.00,
    "Sheriff's Office": 45.00
  },
  "payable_by": {
    "Ann Ito": 0.00,
    "Bo Reyes": 275.00
  },
  "total": 275.00
}
