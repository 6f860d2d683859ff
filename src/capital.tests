expect removed("Clause 4A of Schedule 1") == "clause 4A of Schedule 1"
expect removed("A") == "a" and removed("Zé 1") == "zé 1"

test "only A to Z are capitals" {
  expect removed(each("", "clause 4", "Étape 1", "§ 1", " Clause 4", "@ 1", "[ 1")) is none
}

expect added("clause 4(a) of appendix 1") == "Clause 4(a) of appendix 1"
expect added("a") == "A" and added("zé 1") == "Zé 1"

test "only a to z are given one" {
  expect added(each("", "Schedule 1", "étape 1", "§ a", " clause 4", "` 1", "\{ 1")) is none
}
