// A tour of the package: it draws a pattern, looks far ahead, and then sets and solves puzzles.
import additive { Rule }
import big

fn picture(row: [Int]) -> Text { row.map(cell => [".", "#", "o"][cell]).join("") }

fn draw(rule: Rule, start: [Int], generations: Int) {
  var row = copy start
  for _ in 0..=generations {
    Console.print(picture(row))
    row = rule.step(row)
  }
}

fn print_ancestors(rule: Rule, target: [Int]) {
  match rule.ancestors(target) {
    :found(family) => {
      Console.print("{picture(target)} has {family.count()} ancestors, such as:")
      for index in 0..3 {
        if family.get(index) is some(row) { Console.print(picture(row)) }
      }
    }
    :unreachable(check) => {
      Console.print("{picture(target)} has no ancestor. Weigh its cells by")
      Console.print("{check.weights.map(weight => "{weight}").join("")} and add them up.")
      Console.print("Any reachable row gives a multiple of {check.prime}, and this one doesn't.")
    }
  }
}

fn main() {
  // Each cell becomes the sum of its two neighbors, modulo 3.
  triangles = Rule.new([1, 0, 1], 3, :fixed)
  seed = List.filled_by(55, at => Int(at == 27))
  draw(triangles, seed, 26)
  Console.print("\nGeneration 10^100:")
  Console.print(picture(triangles.jump_far(seed, big.Nat.from_u64(10).pow(100))))

  // On a ring, each cell becomes the sum of itself and its two neighbors, modulo 3.
  ring = Rule.new([1, 1, 1], 3, :wrapping)
  Console.print("")
  print_ancestors(ring, [1, 1, 1, 0, 0, 0, 2, 2, 2, 0, 0, 0])
  Console.print("")
  print_ancestors(ring, [1, 1, 0, 0, 0, 0, 2, 2, 2, 0, 0, 0])

  doomed = ring.vanishing(18)
  Console.print("\nOf the rings of 18 cells, {doomed.count()} vanish. Here goes one:")
  draw(ring, doomed.pick(List.filled_by(doomed.freedom(), at => Int(at == 0))), 5)
}
