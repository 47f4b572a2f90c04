// All that's saved about one bill.
import ../share/feet { Stretch }
import ../share/terms { Rate, Usd }

// A pipe's id, and the position of one of its finished digs.
pub type Charge = (Text, Int)

// A bill as it was issued. `feet` are the private ones.
pub data Bill {
  number: Int,
  address: Text,
  feet: Stretch,
  rate: Rate,
  amount: Usd,
  issued_at: Moment,
  due: Moment,
}

pub data Ledger { bill: Bill }
