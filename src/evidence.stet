// The standard that a weak spot has to meet, on whichever cases it's judged by.
import ./cases { Goal }
import ./chance
import ./options { Gap }
import ./rules
import ./tally { Tally }

pub data Evidence { goal: Goal, group: Tally, everyone: Tally, parts: List<Tally> = [] }

// Whether `everyone` and each of the simpler `parts` include the cases in `group`, as they have to.
pub spec fn Evidence.is_nested(self) -> Bool {
  @everyone.includes(@group) and every part in @parts { part.includes(@group) }
}

// Whether the group is worse by `gap` than the rest, than each part, and than no harm at all. The
// last keeps out a group that stood still while the rest improved.
pub fn Evidence.shows_gap(self, gap: Gap) -> Bool {
  proved require @is_nested()

  @group.reaches(gap)
    and @group.exceeds(@everyone.without(@group), gap)
    and @parts.all(part => @group.exceeds(part, gap))
}

// Returns the p-value of the least convincing comparison, since all of them have to hold.
pub fn Evidence.p_value(self) -> F64 {
  proved require @is_nested()

  claim result.is_nan() or rules.is_largest_chance(result, @group, [@everyone] + @parts, @goal)

  var weakest = @chance_against(@everyone)
  for at, part in @parts {
    invariant weakest.is_nan()
      or rules.is_largest_chance(weakest, @group, [@everyone] + @parts[..at], @goal)

    weakest = max(weakest, @chance_against(part))
  }

  weakest
}

fn Evidence.chance_against(self, whole: Tally) -> F64 {
  proved require whole.includes(@group)

  claim result.is_nan() or rules.is_largest_chance(result, @group, [whole], @goal)

  exact = chance.of_standing_out(@group, whole)
  match @goal {
    :failures => exact
    :regressions => max(max(exact, chance.of_outpacing(@group, whole)), chance.of_worsening(@group))
  }
}
