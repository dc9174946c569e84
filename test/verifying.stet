// How the scripts here report a rule that doesn't hold.

pub data Broken { rule: Text }

pub fn verify(holds: Bool, rule: Str) {
  if not holds { fail Broken { rule } }
}
