// Says why a plan can't be used, and where in it the fault is.

pub data BadPlan { message: Text }

pub fn BadPlan.inside(self, place: Str) -> BadPlan { BadPlan { message: "{place}: {@message}" } }

pub fn ensure(is_valid: Bool, message: Str) {
  if not is_valid { fail BadPlan { message } }
}
