// The people who work here. A case uses a few of them, and gives them new ranges each time.
import random
import ./rules/level { CaseId }

pub table Coworker | first_name: Str | job: Str | skin: Literal | hair: Literal
    | has_glasses: Bool {
  ada  | "Ada"  | "Payroll"    | "#8d5a3b" | "#241a17" | false
  ben  | "Ben"  | "Sales"      | "#f3c9a5" | "#b5562a" | false
  cleo | "Cleo" | "Legal"      | "#e2b088" | "#1f2230" | true
  dev  | "Dev"  | "IT"         | "#b97f56" | "#2a1f1b" | false
  eva  | "Eva"  | "Design"     | "#f6d5b8" | "#d9a036" | false
  finn | "Finn" | "Post room"  | "#74492f" | "#1c1614" | true
  gus  | "Gus"  | "Facilities" | "#eebd9b" | "#8d8a86" | false
  hana | "Hana" | "Accounts"   | "#edc79f" | "#5b5560" | true
}

pub fn cast_of(id: CaseId) -> List<Coworker> {
  var rng = random.new(id.number)
  rng.sample(Coworker.all, id.level.headcount).sorted_by(coworker => Int(coworker))
}
