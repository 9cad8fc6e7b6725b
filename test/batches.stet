// Takes large batches through the built server. slow/batches.stet does the same with the largest.
import ./helpers/crowd

fn main() { crowd.run(days: 4) }
