// How weights and money are written, on the page and in the server's messages.
import ./terms { Money, Terms }

pub fn kg(kilograms: Int) -> Text { "{kilograms.with_commas()} kg" }

pub fn signed_kg(kilograms: Int) -> Text {
  if kilograms < 0 { "−{kg(-kilograms)}" } else { "+{kg(kilograms)}" }
}

pub fn held_or_owed(balance: Int) -> Text {
  if balance < 0 { "{kg(-balance)} owed" } else { kg(balance) }
}

pub fn pounds(amount: Money) -> Text { "£{amount.text().with_commas()}" }

pub fn describe(terms: Terms) -> Text {
  match terms.side {
    :lease_out => "Lease out {kg(terms.kilograms)} at {pounds(terms.limit)} or more"
    :take_on => "Take on {kg(terms.kilograms)} at {pounds(terms.limit)} or less"
  }
}

expect kg(12_500) == "12,500 kg" and signed_kg(-40) == "−40 kg" and signed_kg(40) == "+40 kg"
expect held_or_owed(-300) == "300 kg owed" and held_or_owed(0) == "0 kg"
expect pounds(1234.5) == "£1,234.50"
