// A small bar that shows an amount against the range that the customer allows.
import ./limits { Limits }
import ./measurement { Amount }

// Percentages of the bar's width. The bar starts at zero, and ends a little past all that's on it.
data Scale { from: F64, to: F64, amount: F64 }

fn scale(amount: F64, allowed: Limits) -> Scale {
  least = allowed.least.map(it => F64(it)) else 0.0
  most = allowed.most.map(it => F64(it))
  end = max(amount, most else least * 1.5) * 1.25
  Scale {
    from: least / end * 100.0,
    to: (most else end) / end * 100.0,
    amount: amount / end * 100.0,
  }
}

expect scale(2.0, Limits { least: 4, most: 8 }) == Scale { from: 40.0, to: 80.0, amount: 20.0 }
expect scale(80.0, Limits { most: 10 }) == Scale { from: 0.0, to: 10.0, amount: 80.0 }
expect scale(8.0, Limits { least: 4 }) == Scale { from: 40.0, to: 100.0, amount: 80.0 }

pub view Gauge(amount: Amount, allowed: Limits) {
  if not allowed.are_set() { return }

  at = scale(amount.figure().to_float(), allowed)

  <span class="gauge" aria-hidden="true">
    <span class="allowed" style.left="{at.from}%" style.width="{at.to - at.from}%"></span>
    match amount {
      :measured(_) => <span class="pin" style.left="{at.amount}%"></span>
      :less_than(_) => <span class="up-to" style.width="{at.amount}%"></span>
    }
  </span>
}
