fn is_same_name(a: Str, b: Str) -> Bool { Name(a).key == Name(b).key }

test is_same_name {
  "Jo Ann", "JOANN"                  => true
  "Queen St .", "queen st"           => true
  "Bo'ness", "Bo’ness"               => true
  "Bo'ness", "Boness"                => false
  "J. Smith", "J Smith"              => false
  "Stoke-on-Trent", "Stoke on Trent" => false
  "Zoë", "Zoe"                       => false
}
