// Takes the largest proposals through the built server, which needs about a minute and 2 GB. Run it
// after `stet build`:
//
//     PROGRAM=$PWD/tmp/main DATA=$(mktemp -d) PORT=8099 URL=http://127.0.0.1:8099 stet run slow/batches.stet
import ../test/helpers/crowd

fn main() { crowd.run(days: 25) }
