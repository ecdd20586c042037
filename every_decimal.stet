// A generic function is only proved for the types that it's called with, so this calls
// `from_decimal`, `from_decimal_in` and `to_decimal` with each number of places that a Decimal can
// have.

import ./showwork { from_decimal, from_decimal_in }

type Places0 = Decimal(0)
type Places1 = Decimal(1)
type Places2 = Decimal(2)
type Places3 = Decimal(3)
type Places4 = Decimal(4)
type Places5 = Decimal(5)
type Places6 = Decimal(6)
type Places7 = Decimal(7)
type Places8 = Decimal(8)
type Places9 = Decimal(9)
type Places10 = Decimal(10)
type Places11 = Decimal(11)
type Places12 = Decimal(12)
type Places13 = Decimal(13)
type Places14 = Decimal(14)
type Places15 = Decimal(15)
type Places16 = Decimal(16)
type Places17 = Decimal(17)
type Places18 = Decimal(18)

pub fn every_decimal_round_trips(units: Int) -> Bool {
  claim result

  round_trips(Places0.units(units))
    and round_trips(Places1.units(units))
    and round_trips(Places2.units(units))
    and round_trips(Places3.units(units))
    and round_trips(Places4.units(units))
    and round_trips(Places5.units(units))
    and round_trips(Places6.units(units))
    and round_trips(Places7.units(units))
    and round_trips(Places8.units(units))
    and round_trips(Places9.units(units))
    and round_trips(Places10.units(units))
    and round_trips(Places11.units(units))
    and round_trips(Places12.units(units))
    and round_trips(Places13.units(units))
    and round_trips(Places14.units(units))
    and round_trips(Places15.units(units))
    and round_trips(Places16.units(units))
    and round_trips(Places17.units(units))
    and round_trips(Places18.units(units))
}

fn round_trips<D: Decimal>(number: D) -> Bool {
  claim result

  from_decimal(number).to_decimal<D>() == number and keeps_its_value_as_money(number)
}

// That "$" is accepted as a unit is only tested.
fn keeps_its_value_as_money<D: Decimal>(number: D) -> Bool {
  claim result

  money = from_decimal_in(number, "$") catch _ { return true }
  money.to_decimal<D>() == number
}
