fn ann_against(take defendants: List<Name>) -> Lawsuit {
  Lawsuit {
    plaintiffs: [Plaintiff { name: "Ann" }],
    defendants,
    claims: [Claim { name: "debt", amount: 1 }],
  }
}

test "no two parties may have the same name" {
  ann_against(["Bo", "Cy"]).check_party_names()
  expect ann_against(["Bo", "Bo"]).check_party_names() fails :repeated_party("Bo")
  expect ann_against(["Ann"]).check_party_names() fails :repeated_party("Ann")
}
