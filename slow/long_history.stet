// test/long_history.stet with 2,000 changeovers and 2,000 batches, which can take two minutes.
import ../test/long_history

fn main() { long_history.run(2_000) }
