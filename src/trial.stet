// Holds all that judging a search's proposals needs to know, apart from the cases themselves.
import ./cases { Case, Goal }
import ./conditions { Condition }
import ./counts { Counts, Group, Sheet }
import ./marks { Marker }
import ./options { Options }
import ./rules
import ./spots { Spot }

pub data Trial {
  goal: Goal,
  options: Options,
  everyone: Group,
  sheet: Sheet,
  marker: Marker,
  proposal_count: Size,
}

pub fn Trial.new(cases: [Case], proposals: [Condition], goal: Goal, options: Options) -> Trial {
  proved require rules.have_different_ids(cases)

  claim result.is_for(cases) and result.proposal_count == proposals.size
  claim result.goal == goal and identical(result.options, options)

  (sheet, marker) = (Sheet.new(cases, options), Marker.new(cases, proposals))
  everyone = sheet.group(cases, Condition { terms: [] }, List.filled(cases.size, true), options)
  Trial { goal, options, everyone, sheet, marker, proposal_count: proposals.size }
}

pub spec fn Trial.is_for(self, cases: [Case]) -> Bool {
  rules.have_different_ids(cases)
    and @everyone.condition.terms.is_empty()
    and @everyone.is_exact(cases, @options)
    and @sheet.is_for(cases, @options)
    and @marker.is_for(cases)
}

// Each of these is the rule of the same name in rules.stet, as it applies in this trial.

pub spec fn Trial.are_sound(self, spots: [Spot], cases: [Case]) -> Bool {
  rules.are_sound(spots, cases, @proposal_count, @goal, @options)
}

pub spec fn Trial.stands_below(self, spot: Spot, above: [Spot], cases: [Case]) -> Bool {
  rules.stands_below(spot, above, cases, @proposal_count, @goal, @options)
}

pub spec fn Trial.could_be_shown(self, condition: Condition, above: [Spot], cases: [Case]) -> Bool {
  rules.could_be_shown(condition, above, cases, @proposal_count, @goal, @options)
}

pub spec fn Trial.is_in_its_place(
  self,
  condition: Condition,
  counts: Counts,
  above: [Spot],
  cases: [Case],
) -> Bool {
  rules.is_in_its_place(condition, counts, above, cases, @proposal_count, @goal, @options)
}
