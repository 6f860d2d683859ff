expect removed("Clause 4A of Schedule 1") == "clause 4A of Schedule 1"
expect removed("A") == "a" and removed("Zé 1") == "zé 1"

test "only A to Z are capitals" {
  expect removed(each("", "clause 4", "Étape 1", "§ 1", " Clause 4", "@ 1", "[ 1")) is none
}
