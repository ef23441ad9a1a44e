// The standard that a weak spot has to meet, on whichever cases it's judged by.
import ./cases { Goal }
import ./chance
import ./options { Gap }
import ./rules
import ./tally { Tally }

pub data Evidence {
  goal: Goal,
  // These take in the cases of other spots.
  group: Tally,
  parts: List<Tally> = [],
  // The cases that no earlier spot has set aside, and those of them that are in the group.
  uncovered: Tally,
  new: Tally,
}

// Whether each tally includes the cases of the one that's compared with it, as it has to.
pub spec fn Evidence.is_nested(self) -> Bool {
  @uncovered.includes(@new) and every part in @parts { part.includes(@group) }
}

// Whether the new cases are worse by `gap` than those left, and the group than each part. A
// regression also has to have lost that much, which keeps out a group that stood still while the
// others improved.
pub fn Evidence.shows_gap(self, gap: Gap) -> Bool {
  proved require @is_nested()

  @new.exceeds(@uncovered.without(@new), gap)
    and @parts.all(part => @group.exceeds(part, gap))
    and (@goal == :failures or (@group.reaches(gap) and @new.reaches(gap)))
}

// Returns the p-value of the least convincing comparison, since all of them have to hold.
pub fn Evidence.p_value(self) -> F64 {
  proved require @is_nested()

  claim @has_p_value(result)

  var weakest = @chance_of_new()
  if @goal == :regressions { weakest = max(weakest, chance.of_worsening(@group)) }
  for at, part in @parts {
    invariant weakest.is_nan()
      or rules.is_largest_chance(weakest, @group, @parts[..at], @new, @uncovered, @goal)
    invariant every largest: F64 {
      if rules.is_largest_chance(largest, @group, @parts, @new, @uncovered, @goal) {
        weakest <= largest
      }
    }

    weakest = max(weakest, chance_against(@group, part, @goal))
  }

  weakest
}

// It's the largest of the chances. It can only be NaN if there's no largest.
pub spec fn Evidence.has_p_value(self, p_value: F64) -> Bool {
  (p_value.is_nan() or rules.is_largest_chance(p_value, @group, @parts, @new, @uncovered, @goal))
    and every largest: F64 {
      if rules.is_largest_chance(largest, @group, @parts, @new, @uncovered, @goal) {
        p_value == largest
      }
    }
}

// Returns the p-value of just the comparison between the new cases and those left.
pub fn Evidence.chance_of_new(self) -> F64 {
  proved require @is_nested()

  chance_against(@new, @uncovered, @goal)
}

fn chance_against(group: Tally, whole: Tally, goal: Goal) -> F64 {
  proved require whole.includes(group)

  claim result.is_nan()
    or (rules.is_above_chances(result, group, whole, goal)
      and rules.is_one_of_chances(result, group, whole, goal))
  claim every bound: F64 {
    if rules.is_above_chances(bound, group, whole, goal) { result <= bound }
  }

  exact = chance.of_standing_out(group, whole)
  match goal {
    :failures => exact
    :regressions => max(max(exact, chance.of_outpacing(group, whole)), chance.of_worsening(group))
  }
}
