// Restores a recipe whose steps came back from storage in no order, after a few bad writes.
import relink

data Step { id: Int, follows: Int?, text: Text }

fn survey(steps: [Step]) -> relink.Survey<Step, Int> {
  // Ids count up, so where the links don't decide, the step that was written first goes first.
  relink.by_previous(steps, step => step.id, step => step.follows, (a, b) => a.id < b.id)
}

fn main() {
  var steps: List<Step> = [
    Step { id: 6, follows: 5, text: "Bake" },  // Step 5 was deleted.
    Step { id: 3, follows: 2, text: "Knead" },
    Step { id: 8, follows: 2, text: "Add the salt" },  // Step 3 was never told about this one.
    Step { id: 1, follows: none, text: "Weigh the flour" },
    Step { id: 7, follows: 6, text: "Let it cool" },
    Step { id: 4, follows: 3, text: "Let it rise" },
    Step { id: 2, follows: 1, text: "Stir in water and yeast" },
  ]

  found = survey(steps)
  for fault in found.faults() { Console.print("Fault: {fault}") }
  for chain in found.chains() { Console.print("Chain: {chain.map(step => step.id)}") }
  for at, step in found.order() { Console.print("{at + 1}. {step.text}") }

  // A real program would make these changes in its storage, in one transaction.
  for repair in found.repairs() {
    Console.print("Repair: {repair}")
    for edit step in steps {
      if step.id == repair.item { step.follows = repair.to }
    }
  }

  Console.print("Faults left: {survey(steps).faults().size}")
}
