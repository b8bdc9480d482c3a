fn ann_against(take defendants: List<Name>) -> Lawsuit {
  Lawsuit {
    plaintiffs: [Plaintiff { name: "Ann" }],
    defendants,
    claims: [Claim { name: "debt", amount: 1 }],
  }
}

test "no two parties may have the same name" {
  ann_against(["Bo", "Cy"]).check_party_names()
  expect ann_against(["Bo", "Bo"]).check_party_names() fails :repeated_party("Bo")
  expect ann_against(["Ann"]).check_party_names() fails :repeated_party("Ann")
}

fn check_service(take service: Service) {
  Lawsuit { ..ann_against(["Bo"]), services: [service] }.check_party_names()
}

test "only a party can be served, or pay for it" {
  check_service(Service { on: "Ann", method: "post", paid_by: "Bo" })
  expect check_service(Service { on: "Cy", method: "post" }) fails :unknown_party("Cy")
  expect check_service(Service { on: "Bo", method: "post", paid_by: "ann" }) fails :unknown_party(
    "ann"
  )
}

test "only a party can hold a waiver" {
  lawsuit = Lawsuit { ..ann_against(["Bo"]), waivers: Map.of_pairs([("Anne", "full")]) }
  expect lawsuit.check_party_names() fails :unknown_party("Anne")
}
