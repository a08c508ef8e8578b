import ./fixtures { day_of, example_directory, this_year }

// Says where the example's page for a town sends a reader on a date.
fn sent_to(town: Str, date: Str) -> Text {
  directory = example_directory()
  at = directory.towns.find_where(each => each.id == town) else panic("it's in the example")
  referrals = match Survey.new(directory, this_year).facts(at) {
    :listings(listings) => listings.flat_map(listing => listing.closed_days)
    :no_pharmacy(all_year) => all_year
  }

  advice = (referrals.first_where(each => each.days.has(day_of(date))) else return "open").advice
  [advice.nearest, advice.other_times]
    .filter_map(found => found)
    .map(found => "{directory.pharmacies[found.pharmacy].id} {found.minutes}")
    .join(", then ")
}

test sent_to {
  "chur", "05-09"       => "calanda 0"  // A Sunday.
  "ilanz", "05-10"      => "open"
  "ilanz", "05-09"      => "calanda 35"
  "ilanz", "02-07"      => "oberalp 33"                // It opens on Sundays in winter.
  "disentis", "05-27"   => "rein 33"                   // A holiday in this town alone.
  "disentis", "11-10"   => "rein 33"                   // Its autumn closure.
  "disentis", "07-04"   => "rein 33, then calanda 68"  // Night duty begins that evening.
  "domat", "05-10"      => "calanda 9"                 // It has no pharmacy.
  "bellinzona", "08-01" => "open"                      // It's on duty.
  "thusis", "01-17"     => "calanda 26"
  "ilanz", "07-03"      => "calanda 35"  // It's shut between two nights of duty.
  "ilanz", "07-04"      => "calanda 35"
}

test "a town lists its own pharmacies, and measures the way there and not the way back" {
  directory = example_directory([
    :add_row("pharmacies.csv", "late,ilanz,Late,,"),
    :add_row("travel.csv", "domat,chur,12"),
  ])
  survey = Survey.new(directory, this_year)

  :listings(in_ilanz) = survey.facts(2) else panic("Ilanz has pharmacies")
  expect in_ilanz.map(listing => directory.pharmacies[listing.pharmacy].id) == ["rein", "late"]
  expect in_ilanz[1].closed_days.sum(referral => referral.days.size) == 365

  :no_pharmacy(from_domat) = survey.facts(1) else panic("Domat has none")
  monday = from_domat.first_where(referral => referral.days.has(day_of("05-10")))
  expect monday?.advice.nearest?.minutes == 12
}
