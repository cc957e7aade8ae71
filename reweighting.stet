// Direct standardization: what a rate would be if its groups had a standard population's sizes.

part of rates

// Why a rate couldn't be reweighted. Carrying on would mean making up a group's rate, or dropping
// a group without being asked to.
pub type ReweightError<Group: Owned> =
  | negative_size(Group)
  | no_rate(Group)
  | not_in_standard(Group)
  | empty_standard

pub ReweightError<Group: Owned + Shown> is Shown {
  fn text(self) -> Text {
    match self {
      :negative_size(group) => "the standard gives {group} a negative size"
      :no_rate(group) => "the standard includes {group}, whose rate is undefined"
      :not_in_standard(group) => "the standard has no size for {group} (0 would leave it out)"
      :empty_standard => "the standard's sizes add up to 0"
    }
  }
}

// Returns the groups' denominators, for use as a standard population. A group like 3 out of 0 isn't
// listed, since a size of 0 would ask `reweighted` to leave it out.
pub fn Rate.sizes(self) -> Map<Group, Int> {
  claim never panics
  claim every group: Group { result.has(group) == (@counts(group).denominator > 0) }
  claim every group, size in result { size == @counts(group).denominator }

  var sizes = Map<Group, Int>()
  for group, counts in @groups {
    if counts.denominator > 0 { sizes.set(group, counts.denominator) }
  }

  sizes
}

// Returns the average of the groups' rates, weighted by their sizes in the standard. Only the
// proportions of those sizes matter, and a size of 0 leaves a group out.
//
// The result is a number and not a Rate, since nobody counted it, and so it mustn't be pooled.
pub fn Rate.reweighted(self, standard: Map<Group, Int>) -> Fraction fails ReweightError<Group> {
  claim never panics except [fraction.wrong_gcd, "deep recursion"]
  claim succeeds == @fits_standard(standard)
  claim if succeeds { result.value().equals(@mean_rate(standard.entry_list())) }

  // A refusal gives a true reason, and names a group that's at fault.
  claim if fails :negative_size(group) { standard.get(group) is some(size) and size < 0 }
  claim if fails :no_rate(group) {
    standard.get(group) is some(size) and size > 0 and @counts(group).denominator == 0
  }

  claim if fails :not_in_standard(group) { @groups.has(group) and not standard.has(group) }
  claim if fails :empty_standard {
    every _, size in standard { size == 0 }
  }

  for group, _ in @groups {
    if not standard.has(group) { fail :not_in_standard(group) }
  }

  var expected = List<Fraction>(), population = Integer.from_int(0)
  for group, size in standard {
    spec done = standard.entry_list()[..standard.size - _rest.size()]

    invariant population.value() == done.sum(entry => entry.value)
    invariant sum_of(expected, term => term.value()).equals(@expected_total(done))

    if size < 0 { fail :negative_size(group) }
    if size == 0 { continue }
    rate = @counts(group).value() else fail :no_rate(group)
    count = rate.mul(Fraction.from_int(size))
    proof {
      exact = @counts(group).rate().times(whole(size))
      rationals.replace_factor(count.value(), rate.value(), @counts(group).rate(), whole(size))
      rationals.equals_add(
        sum_of(expected, term => term.value()),
        @expected_total(done),
        count.value(),
        exact,
      )
    }

    expected.push(count)
    population = population.add_int(size)
  }

  if population.is_zero() { fail :empty_standard }
  total = fraction.sum(expected)
  mean = fraction.reduced(total.numerator, total.denominator.mul(population))
  proof {
    exact = @expected_total(standard.entry_list())
    rationals.equals_chain(total.value(), sum_of(expected, term => term.value()), exact)
    rationals.replace_factor(mean.value(), total.value(), exact, quotient(1, population.value()))
  }

  mean
}

// Whether the standard has a size for every group, has someone in it, and only needs known rates.
pub spec fn Rate.fits_standard(self, standard: Map<Group, Int>) -> Bool {
  (every group, _ in @groups { standard.has(group) })
    and (any _, size in standard { size > 0 })
    and every group, size in standard { size == 0 or (size > 0 and @counts(group).denominator > 0) }
}

// The mean of the groups' rates, weighted by these sizes.
internal spec fn Rate.mean_rate(self, sizes: [MapEntry<Group, Int>]) -> Rational {
  rationals.weighted_mean(sizes, entry => @counts(entry.key).rate(), entry => entry.value)
}

// The numerator that groups of these sizes would have.
spec fn Rate.expected_total(self, sizes: [MapEntry<Group, Int>]) -> Rational {
  rationals.weighted_sum(sizes, entry => @counts(entry.key).rate(), entry => entry.value)
}
