// Decides which further leads are worth following, once the search has plenty.
import ./crowding { is_broad }
import ./options { Gap, Positive }
import ./table { Clause, Table }
import ./tally { Tally, as_rate }

// What a group needs to be followed. `everyone` has the rows that are in no lead so far.
pub type Bar { pub readonly everyone: Tally, extra_harm: F64, or_rate: F64? }

pub fn Bar.is_cleared_by(self, group: Tally) -> Bool {
  group.extra_harm(@everyone.rate_without(group)) > @extra_harm
    or (@or_rate is some(rate) and group.rate() >= rate)
}

// What the bar depends on, from the leads so far.
pub type SetAside {
  // The rows that each lead set aside.
  tallies: List<Tally>,
  // Once a lead may be broad, this is the rate at which another could be shown without it.
  rival_rate: F64?,
}

pub fn SetAside.new() -> SetAside { SetAside { tallies: [], rival_rate: none } }

// Notes a lead that was found among these rows.
pub fn SetAside.add(edit self, table: Table, lead: [Clause], rows: [Size], gap: Gap) {
  proved require table.has_rows(rows) and table.has_clauses(lead)

  @tallies.push(table.tally_where(rows, lead))
  if @rival_rate is none and may_be_broad(table, lead) {
    @rival_rate = table.tally(rows).rate() + as_rate(gap)
  }
}

// Some leads won't be confirmed, so there's no bar until the search has twice as many as can be
// reported. The strongest needn't be the largest, so after that it goes on with any that would be
// among those with the most extra harm. While a broad lead would still get a place, it also goes on
// with any that rival it. `left` has the rows that are in none of the leads.
pub fn SetAside.bar(self, left: Tally, max_spots: Positive) -> Bar? {
  extra_harms = @tallies.map(lead => lead.extra_harm(left.rate())).sorted_by(extra => -extra)
  lacks_rivals =
    @rival_rate is some(rate) and @tallies.count(lead => lead.rate() >= rate) < max_spots
  Bar {
    everyone: left,
    extra_harm: try extra_harms.get(2 * max_spots - 1),
    or_rate: if lacks_rivals { @rival_rate } else { none },
  }
}

fn may_be_broad(table: Table, lead: [Clause]) -> Bool {
  proved require table.has_clauses(lead)

  // The held-back cases count too, and may raise its share by about this many rows.
  margin = table.all_rows.size.isqrt()
  is_broad(table.tally_where(table.all_rows, lead).cases + margin, table.all_rows.size)
}
