// A program that uses the package. It takes a lab sheet whose entries are in all sorts of
// notations, and prints each with its exact bounds and in the style of one journal.

import uncertainty { parse, rewrite }

const sheet: List<Text> = [
  "1.23456(78)",
  "12.3 ± 0.4",
  "5.0 +0.2/-0.1",
  "4.70e3 ± 5%",
  "125.11 ± 0.09 (stat) ± 0.06 (syst)",
  "6.67430(15) × 10⁻¹¹",
  "<0.0512",
  "12.3 ± 0.4e3",
]

fn main() {
  for entry in sheet {
    Console.print(entry)
    reading = parse(entry) catch e {
      Console.print("  refused {e}")
      continue
    }

    result = rewrite(reading, :parentheses, :particle_data_group)
    Console.print("  lies in {reading.bounds()}")
    Console.print("  {if result.is_rounded { "rounds to" } else { "is exactly" }} {result.text}")
  }
}
