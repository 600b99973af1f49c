// The kinds of conflict that a member can declare.

pub table Tie     | label: Str {
  former_employer | "I used to work there"
  former_employee | "Their chef used to work for me"
  personal        | "Family or a close friend"
  business        | "We do business together"
  dispute         | "We've had a dispute"
  other           | "Something else"
}
