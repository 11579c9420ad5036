// Explains why no order can fit a store exactly. If every mix obeys an arithmetic rule then so does
// every order, and a demand that breaks the rule can't be met.

import big { Integer }
import ./demand { Units }
import ./lattice { Rule }
import ./mixes { Mixes, is_multiple, multiples_add, units_in }

spec fn weighted_sum(weights: [Integer], units: [Int]) -> Int {
  weight = weights.last() else return 0
  last = weights.size - 1
  weighted_sum(weights[..last], units) + weight.value() * (units.get(last) else 0)
}

pub fn weigh(weights: [Integer], units: [Int]) -> Integer {
  proved require weights.size == units.size
  claim result.value() == weighted_sum(weights, units)

  var sum = Integer.from_int(0)
  for flavor, weight in weights { sum = sum.add(weight.mul_int(units[flavor])) }

  sum
}

spec fn holds(rule: Rule, units: [Int]) -> Bool {
  is_multiple(weighted_sum(rule.weights, units), rule.step.value())
}

fn obeys(units: [Int], rule: Rule) -> Bool {
  proved require rule.weights.size == units.size
  claim result == holds(rule, units)

  sum = weigh(rule.weights, units)
  division = sum.div_rem_truncated(rule.step) else return sum.is_zero()
  division.remainder.is_zero()
}

spec fn holds_for_all(rule: Rule, recipes: [List<Units>]) -> Bool {
  every recipe in recipes { holds(rule, recipe) }
}

pub type Subject = carton_size | flavor(Size) | several_flavors
pub data Reason { subject: Subject, rule: Rule }

// The report words a plain reason from its subject, so its rule has to be about just that.
spec fn Reason.matches_subject(self, carton_size: Int) -> Bool {
  match @subject {
    :carton_size => @rule.step.value() == carton_size
      and every weight in @rule.weights { weight.value() == 1 }
    :flavor(flavor) => flavor < @rule.weights.size and every at, weight in @rule.weights {
      weight.value() == if at == flavor { 1 } else { 0 }
    }
    :several_flavors => true
  }
}

pub type Rulebook { pub readonly mixes: Mixes, pub readonly reasons: List<Reason> }
  claim every reason in @reasons { holds_for_all(reason.rule, @mixes.recipes) }
  claim every reason in @reasons { reason.rule.weights.size == @mixes.packing.flavor_count }
  claim every reason in @reasons { reason.matches_subject(@mixes.packing.carton_size) }

pub fn Rulebook.of(take mixes: Mixes) -> Rulebook {
  claim result.mixes == mixes

  flavor_count = mixes.packing.flavor_count
  total = Rule {
    weights: List.filled(flavor_count, Integer.from_int(1)),
    step: Integer.from_int(mixes.packing.carton_size),
  }

  var reasons: List<Reason> = [Reason { subject: :carton_size, rule: total }]
  for flavor in 0..flavor_count {
    invariant every reason in reasons { reason.matches_subject(mixes.packing.carton_size) }

    weights = lattice.only_flavor(flavor, flavor_count)
    step = Integer.from_int(mixes.step_of(flavor))
    reasons.push(Reason { subject: :flavor(flavor), rule: Rule { weights, step } })
  }

  for rule in lattice.rules_of(mixes.recipes, flavor_count) {
    invariant every reason in reasons { reason.matches_subject(mixes.packing.carton_size) }

    reasons.push(Reason { subject: :several_flavors, rule })
  }

  prove every reason in reasons { reason.rule.weights.size == flavor_count }
  if not reasons.all(reason => mixes.recipes.all(recipe => obeys(recipe, reason.rule))) {
    panic("a recipe breaks a rule that was derived from the recipes")
  }

  Rulebook { mixes, reasons }
}

// Returns positions in `reasons`: every plain rule that the demand breaks, or failing that, the
// simplest one about several flavors.
pub fn Rulebook.broken_by(self, wanted: [Int]) -> List<Size> {
  proved require wanted.size == @mixes.packing.flavor_count
  claim every at in result { at < @reasons.size and not holds(@reasons[at].rule, wanted) }
  claim result.is_empty() == every reason in @reasons { holds(reason.rule, wanted) }

  var broken = List<Size>()
  for at, reason in @reasons {
    if reason.subject is :several_flavors and not broken.is_empty() { break }
    if not obeys(wanted, reason.rule) { broken.push(at) }
  }

  broken
}

// A demand that some order meets exactly is never called impossible.
pub proof fn no_reason_is_false(book: Rulebook, cartons: [Size], wanted: [Int]) {
  require book.mixes.are_contents(cartons, wanted)
  claim book.broken_by(wanted).is_empty()

  prove every reason in book.reasons { holds(reason.rule, wanted) } by {
    orders_obey(reason.rule, book.mixes.recipes, cartons, wanted)
  }
}

// By induction on the mixes: the last one's cartons add a multiple of the step.
proof fn orders_obey(rule: Rule, recipes: [List<Units>], cartons: [Size], units: [Int]) {
  require holds_for_all(rule, recipes)
  require every recipe in recipes { recipe.size == units.size }
  require every flavor in 0..units.size { units[flavor] == units_in(recipes, cartons, flavor) }
  claim holds(rule, units)

  if recipes.last() is some(recipe) {
    earlier = recipes[..recipes.size - 1]
    times = cartons.get(earlier.size) else 0
    rest = range_list(0, units.size).map(flavor => units_in(earlier, cartons, flavor))
    orders_obey(rule, earlier, cartons, rest)
    weighing_is_linear(rule.weights, units, rest, times, recipe)
    multiples_add(
      weighted_sum(rule.weights, rest),
      times,
      weighted_sum(rule.weights, recipe),
      rule.step.value(),
    )
  } else {
    weighing_is_linear(rule.weights, units, units, 1, units)
  }
}

proof fn weighing_is_linear(weights: [Integer], sum: [Int], a: [Int], times: Int, b: [Int]) {
  require a.size == sum.size and b.size == sum.size
  require every at in 0..sum.size { sum[at] == a[at] + times * b[at] }
  claim weighted_sum(weights, sum) == weighted_sum(weights, a) + times * weighted_sum(weights, b)

  if weights.size > 0 {
    weighing_is_linear(weights[..weights.size - 1], sum, a, times, b)
  }
}
