// Where a question cuts a measurement in two, and how much that tells.
import ./features { Feature }
import ./matrix { Group }
import ./ranges { Amount, Range }
import ./traits { Answer, FeatureId, number_fits }

// Gains are counted in sixtieths of a group, here and in advice.stet, so that they're whole
// numbers.
pub const parts = 60

// The best question about a measurement. With no `cut`, all its numbers share one lead. `gain` is
// what a feature would gain that had the question's leads as its values.
pub data Split { cut: Cut?, has_not_applicable: Bool, gain: Int }

pub type Cut = Amount where it > 0

// How many groups have a range that's wholly `under` a cut, `across` it or wholly `over` it, and
// how many record "not applicable".
data Sides { under: Int, across: Int, over: Int, not_applicable: Int }

pub fn best(feature: FeatureId, groups: [Group]) -> Split {
  claim every group in groups {
    if group.row.answers(feature).has(:not_applicable) { result.has_not_applicable }
  }

  var lows = List<Amount>(), tops = List<Amount>(), not_applicable = 0
  for group in groups {
    match group.row.answers(feature) {
      [] => {}
      [:range(range)] => {
        lows.push(range.low)
        tops.push(range.top())
      }
      else => not_applicable += 1
    }
  }

  lows.sort()
  tops.sort()

  // Any cut gains more than none, and a later one has to beat the best so far.
  var cut: Cut? = none, under = 0
  var most = gain(Sides { under: 0, across: 0, over: lows.size, not_applicable })
  for begun, low in lows {
    while tops[under] < low { under += 1 }

    // There's a gap below `low` if a range has ended there, and none has begun since.
    if under == 0 or lows[begun - 1] > tops[under - 1] { continue }

    here = gain(Sides { under, across: begun - under, over: lows.size - begun, not_applicable })
    if here > most {
      cut = (tops[under - 1] + low) / 2
      most = here
    }
  }

  Split { cut, has_not_applicable: not_applicable > 0, gain: most }
}

// Takes each group in turn to be the specimen, and adds up how many others its lead rules out. One
// that's across the cut is as likely to take one lead as the other.
fn gain(sides: Sides) -> Int {
  Sides { under, across, over, not_applicable } = sides
  (out_if_under, out_if_over) = (over + not_applicable, under + not_applicable)
  parts * (under * out_if_under + over * out_if_over + not_applicable * (under + across + over))
    + parts / 2 * across * (out_if_under + out_if_over)
}

// The answer that each lead is taken for. "Under" ends at the last amount before the cut.
pub fn Split.leads(self) -> List<Answer> {
  claim every number: Amount { result.count(lead => number_fits(number, [lead])) == 1 }
  claim result.has(:not_applicable) == @has_not_applicable

  var leads = List<Answer>()
  if @cut is some(cut) { leads.push(:range(Range { low: 0, high: cut - 1 })) }
  leads.push(:range(Range { low: @cut else 0 }))
  if @has_not_applicable { leads.push(:not_applicable) }
  leads
}

// Puts a lead into words, as in "under 3.75 mm", if it's for some of a measurement's numbers.
pub fn describe(answers: [Answer], feature: Feature) -> Text? {
  [:range(lead)] = answers else return none
  unit = try feature.unit
  if lead.high is some(last) { return "under {ranges.write_number(last + 1)} {unit}" }
  if lead.low > 0 { "at least {ranges.write_number(lead.low)} {unit}" } else { "any" }
}
