// Skins the densest loops, which would take test/large.stet over a minute.
// Run it from the top: stet run slow/dense.stet
import ../test/large { blob, fork, run, stack, two }

fn main() {
  run("2 levels of 5,000 corners", stack(2, height => [blob(5_000, height)]))
  run("5,000 stitched to two of 2,500", two([blob(5_000, 0.0)], fork(2_500)), stitch: true)
}
