// What the county sets for every pipe.
import ./digs { Gap }
import ./feet { Distance, Stretch, length_of }

pub type Usd = Decimal(2)

// What a homeowner pays for each private foot.
pub type Rate = Usd where 1 <= it <= 10_000, "Enter a price from $1 to $10,000."

// The least that a homeowner pays for a dig that has no county foot.
pub type Minimum = Usd where 0 <= it <= 10_000, "Enter dollars and whole cents, from $0 to $10,000."

pub data Terms { gap: Gap, rate: Rate, minimum: Minimum = 0 }

pub fn price(private_feet: Stretch, rate: Rate) -> Usd {
  claim result.units == rate.units * (private_feet.to - private_feet.from)

  rate * private_feet.length()
}

// What the homeowner pays for a dig. If it has a county foot, the county opens that hole anyway.
pub fn dig_price(dig: Stretch, county_line: Distance, rate: Rate, minimum: Minimum) -> Usd {
  spec by_the_foot = rate.units * length_of(dig.private_part(county_line))
  claim if dig.county_part(county_line) is none {
    result.units == max(by_the_foot, minimum.units)
  } else {
    result.units == by_the_foot
  }

  feet = dig.private_part(county_line) else return 0
  if dig.to > county_line { price(feet, rate) } else { max(price(feet, rate), minimum) }
}

// Only the minimum can make an amount more than its feet come to.
pub fn is_minimum_charge(amount: Usd, private_feet: Stretch, rate: Rate) -> Bool {
  amount > price(private_feet, rate)
}
