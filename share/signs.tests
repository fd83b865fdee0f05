test trim {
  "Margin (%)"     => "Margin"
  "(total) %"      => "total"
  "risk() %"       => "risk() %"
  "Price (in €)."  => "Price (in €)"
  "[dbo].[Orders]" => "[dbo].[Orders]"
  "(0 to 1]"       => "0 to 1"
  "Amount (USD"    => "Amount (USD"
  "%off"           => "off"
  "(#)"            => ""
}

// The page reads every name in a field again whenever one is added.
test "a name that's trimmed again stays as it is" (picks: List<u8>) {
  pieces: [Str] = ["a", "é", "(", ")", "[", "]", "#", "%", " ", "\"", "$"]
  name = trim(picks.map(pick => pieces[Int(pick) % pieces.size]).join(""))
  expect trim(name) == name
}
