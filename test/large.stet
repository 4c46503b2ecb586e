// Runs streams of a real size through the package, and prints how long each one takes. They run one
// after another, since separate scripts would run side by side and upset each other's times.
import ./large/memory
import ./large/size
import ./large/speed

fn main() {
  size.run()
  memory.run()
  speed.run()
}
