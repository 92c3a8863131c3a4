// A policy has four prices, which are the fields of `Prices`. This says what each is based on.
import ./book { Version }
import ./rates { Rates }
import ./tables { Plan }

pub table Basis | version: Version | has_old_plan: Bool {
  old_rates     | :last_year       | true
  new_rates     | :last_year       | false
  new_details   | :updated         | false
  full          | :requested       | false
}

// The plan whose tables give this price, and whose minimum it's raised to.
pub inline fn Basis.plan(self, rates: Rates) -> read Plan {
  if @has_old_plan { rates.old_plan } else { rates.new_plan }
}
