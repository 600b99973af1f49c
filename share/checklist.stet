// The questions that every visitor answers, and what a finding costs.

pub table Question | title: Str             | prompt: Str {
  cold_storage     | "Cold storage"         | "Are fridges at 5 °C or below, and freezers at −18 °C or below?"
  cooking          | "Cooking and cooling"  | "Are core temperatures probed and recorded, and is hot food cooled within 90 minutes?"
  separation       | "Raw and ready-to-eat" | "Are they stored and prepared apart, with their own boards and knives?"
  allergens        | "Allergens"            | "Is the allergen chart up to date, and does it match what's being cooked today?"
  dates            | "Labels and dates"     | "Is all food covered, labeled and within its date?"
  handwashing      | "Handwashing"          | "Is the basin clear, with hot water, soap and towels, and is it being used?"
  cleaning         | "Cleaning"             | "Are surfaces and equipment clean, and is the cleaning schedule signed?"
  pests            | "Pests and waste"      | "Is the kitchen free of signs of pests, and are the bins closed?"
  staff            | "Staff"                | "Are clothes clean, cuts covered, and anyone who is ill kept away from food?"
  transport        | "Transport"            | "Are vans and boxes clean, and do they hold food at a safe temperature?"
}

// `lots` is what a finding adds to its kitchen's lots in each draw, until it's fixed. It's due
// `days_to_fix` after the day that its visit is logged.
pub table Severity | label: Str | lots: Size | days_to_fix: Size | meaning: Str {
  minor            | "Minor"    | 1          | 28                | "poor practice, with no food at risk"
  major            | "Major"    | 2          | 14                | "could make food unsafe"
  critical         | "Critical" | 4          | 2                 | "food is unsafe now"
}

pub table Grade  | label: Str | severity: Severity? {
  pass           | "Pass"     | none
  minor          | "Minor"    | some(:minor)
  major          | "Major"    | some(:major)
  critical       | "Critical" | some(:critical)
  not_applicable | "N/A"      | none
}

// What a visitor says of a finding from an earlier visit.
pub table Verdict | label: Str {
  put_right       | "Put right"
  still_there     | "Still there"
}
