// Runs two of the scripts in test/ on more fabrics than the gate has time for. Use `stet build`.

import ../test/agreement
import ../test/fair_trades

fn main() -> u8 {
  agreement.compare_all(3000)
  fair_trades.judge(10_000)
}
