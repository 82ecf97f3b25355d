// What an offer says, in the types that the server and the page both use.
import fields
import json { Json }

pub type Money = Decimal(2)

// A form shows the message that follows each `where`.
pub type Price = Money where 0.01 <= it <= 1_000, "Enter a price from £0.01 to £1,000."

pub type Kilograms = Int
  where 1 <= it <= 10_000_000, "Enter a whole number of kilograms, from 1 to 10,000,000."

pub type Side = lease_out | take_on

pub table Side.label(self) -> Str {
  :lease_out => "Lease out"
  :take_on   => "Take on"
}

// `limit` is for one kilogram. It's the least that they'd lease out for, or the most that they'd
// pay to take on.
pub data Terms { side: Side, kilograms: Kilograms, limit: Price }

pub fn Terms.accepts(self, price: Price) -> Bool {
  match @side {
    :lease_out => price >= @limit
    :take_on => price <= @limit
  }
}

// Whether these two could trade with each other.
pub fn Terms.meets(self, other: Terms) -> Bool {
  claim result
    == (@side != other.side and any price: Price { @accepts(price) and other.accepts(price) })

  @side != other.side and @accepts(other.limit)
}

// The kilograms that these offers would lease out if they were all filled.
pub fn leased_out(offers: [Terms]) -> Int {
  claim result == offers.filter(offer => offer.side is :lease_out).sum(offer => offer.kilograms)

  offers.sum(offer => if offer.side is :lease_out { offer.kilograms } else { 0 })
}

// Why less of an offer stood at closing than was offered. An officer's or a disabled owner's
// lapses.
pub type Cut = not_held(stood: Int) | officer | disabled

pub table Cut.reason(self) -> Str {
  :not_held(_) => "The boat held too little at closing"
  :officer     => "Lapsed: the owner was an officer at closing"
  :disabled    => "Lapsed: the owner's account was disabled at closing"
}

// The kilograms that stood. An offer with no cut stood in full.
pub fn Terms.stood(self, cut: Cut?) -> Int {
  match cut {
    none => @kilograms
    some(:not_held(stood)) => stood
    some(:officer | :disabled) => 0
  }
}

// The kilograms that all the owners together would lease out, and take on, at one price.
pub data Level { price: Price, supply: Int, demand: Int }
pub Level is fields.Fields
pub Level is Json  // All of it is public.

pub fn Level.tradable(self) -> Int { min(@supply, @demand) }
