// Why a policy is referred to a person, and the words for that in its row and its letter.
import ./basis { Basis }
import ./book { Batch }
import ./columns { Row }
import ./rates { Rates }

pub type Cause =
  | uncleared             // an earlier year's referral, whose reason is in the book
  | outside(Basis, Size)  // a price, and the place in its plan of a table that lacks the detail
  | price_out_of_range
  | premium_out_of_range

pub fn Cause.reason(self, batch: Batch, policy: Row, rates: Rates) -> Text {
  match self {
    :uncleared => batch.referral(policy).utf8_lossy()
    :outside(basis, at) => {
      name = basis.plan(rates).tables[at].name
      spelling = batch.spelling(policy, name, basis.version)
      year = if basis.has_old_plan { "old" } else { "new" }
      "{basis.version.prefix}{name} '{spelling}' is outside the {year} tables"
    }
    :price_out_of_range => "a price from the tables is out of range"
    :premium_out_of_range => "the premium would be out of range"
  }
}
