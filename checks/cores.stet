// Prints the number of cores, and then all that mustn't depend on it. test/cores.sh runs this.

import codec
import cores
import luster
import /coder/cell { cells_of }
import /coder/measurements { rearrange }
import /coder/moments { Moments }
import /coder/term { Term }
import /demo/pearl

fn main() {
  // This has enough batches of points, and enough cells, for every core.
  rows = pearl.measure(50, 0.01)
  encoding = luster.encode(rows, 1024)
  Console.print("{cores.count()}")
  Console.print(codec.hex(encoding.bytes))
  Console.print("{encoding.errors.map(error => error.bits())}")

  // A last bit in the moments changes the bytes of very few tables, so those are compared too.
  moments = Moments.of(cells_of(rearrange(rows)), none, 0.01)
  Console.print("{moments.constant.bits()}")
  Console.print("{moments.given_shape(Term.filled(1.0)).diagonal.map(sum => sum.bits())}")
}
