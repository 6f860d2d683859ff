// Publishes a short contract, amends it, and prints both editions. The amendment keeps every
// published number, and each reference is worded for the place where it appears.

import numbering { Counter, Numbering, Scheme, Tree }

// In the text, a word such as @fees is a reference to the provision with that name.
data Provision { level: Text, name: Text, text: Text, inside: List<Provision> = [] }

Provision is Tree {
  fn id(self) -> Text { @name }
  fn kind(self) -> Text { @level }
  fn children(self) -> [Provision] { @inside }
}

fn provision(level: Str, name: Str, text: Str, inside: [Provision] = []) -> Provision {
  Provision { level, name, text, inside }
}

fn first_edition() -> List<Provision> {
  [
    provision(
      "clause",
      "services",
      "The Supplier shall do the work in @work for the fees in @fees",
    ),
    provision("clause", "payment", "Payment", [
      provision("subclause", "fees", "The Customer shall pay", [
        provision("paragraph", "rate", "the daily rate, and"),
        provision("paragraph", "expenses", "expenses of up to a tenth of what's due under @rate"),
      ]),
      provision("subclause", "interest", "Interest runs on any sum under @rate that's late"),
    ]),
    provision("Schedule", "plan", "The work", [
      provision("clause", "work", "Survey the site"),
      provision("clause", "report", "Report on @work with receipts for @expenses"),
    ]),
  ]
}

fn print(provisions: [Provision], numbers: Numbering, indent: Str = "") {
  max_depth 20

  for item in provisions {
    words = item.text.words().map(word => {
      if word.strip_prefix("@") is some(target) {
        numbers.cite(target, from: item.name)
      } else {
        "{word}"
      }
    })

    heading = if item.level == "Schedule" { "Schedule " } else { "" }
    label = numbers.short_label(item.name) else panic("every level has a counter")
    Console.print("{indent}{heading}{label} {words.join(" ")}")
    print(item.inside, numbers, "{indent}  ")
  }
}

fn main() {
  counters = [
    Counter { kinds: ["Schedule"] },
    Counter { kinds: ["clause"], restarts_in: ["Schedule"] },
    Counter { kinds: ["subclause"], form: :bracketed, restarts_in: ["clause"] },
    Counter {
      kinds: ["paragraph"],
      style: :lower_letters,
      form: :bracketed,
      restarts_in: ["subclause"],
    },
  ]
  scheme = Scheme(counters, document: "this Agreement")

  var contract = first_edition()
  published = Numbering(scheme, contract)
  Console.print("AS SIGNED")
  print(contract, published)

  contract[1].inside[0].inside.insert(1, provision("paragraph", "overtime", "overtime, and"))
  contract.insert(1, provision("clause", "audit", "The Customer may audit claims under @overtime"))
  Console.print("\nAS AMENDED")
  print(contract, Numbering(scheme, contract, frozen: published.labels()))
}
