// Ranks codes against the others of their rate.
import parallel
import ./code { Code, Rate }
import ./measure { Profile, WeightCount, measure, stays_silent }
import ./runaway { Runaway }
import ./score { Score, is_an_order, is_in_line }
import ./silence { is_safe }

pub data Candidate { name: Text, code: Code }
pub data Contender { name: Text, profile: Profile }
pub data Reject { name: Text, code: Code, example: Runaway }

pub spec fn Contender.candidate(self) -> Candidate {
  Candidate { name: @name, code: @profile.code }
}

pub spec fn Reject.candidate(self) -> Candidate { Candidate { name: @name, code: @code } }

pub fn Contender.score(self) -> Score {
  claim result.closest == @profile.closest and result.period == @profile.code.schedule[0].size
  claim result.states == 1 << (@profile.code.window - 1)

  Score(@profile.code, @profile.closest)
}

// The results for one rate.
pub type Standings {
  pub readonly rate: Rate,

  // The best is first, and is the one to recommend.
  pub readonly ranked: List<Contender>,
  pub readonly rejected: List<Reject>,
}
  claim is_in_order(@ranked)
  claim every each in @rejected {
    not is_safe(each.code) and stays_silent(each.code, each.example)
  }

// The candidates that are ranked, and then those that are rejected.
pub spec fn Standings.entries(self) -> [Candidate] {
  @ranked.map(each => each.candidate()) + @rejected.map(each => each.candidate())
}

// Tests that it has just the candidates of its rate, each as often as it was given.
pub spec fn Standings.is_of(self, candidates: [Candidate]) -> Bool {
  is_permutation(@entries(), candidates.filter(each => each.code.rate() == @rate))
}

spec fn is_in_order(ranked: [Contender]) -> Bool {
  every i in 0..ranked.size {
    every j in 0..i {
      protects_as_well(ranked[j].profile, ranked[i].profile)
        and not ranked[i].score().is_ahead_of(ranked[j].score())
    }
  }
}

// The spec's rule: a greater distance, or the same with no more closest paths per message bit.
spec fn protects_as_well(a: Profile, b: Profile) -> Bool {
  a.closest.weight > b.closest.weight
    or (a.closest.weight == b.closest.weight
      and a.closest.paths * b.code.period() <= b.closest.paths * a.code.period())
}

// Tests that each rate among the candidates has one Standings, which has all of its candidates.
pub spec fn is_ranking_of(all: [Standings], candidates: [Candidate]) -> Bool {
  (every standings in all { standings.is_of(candidates) })
    and (every each in candidates {
      any standings in all { standings.rate == each.code.rate() }
    })
    and every i in 0..all.size {
      every j in 0..i { all[j].rate != all[i].rate }
    }
}

// Tests that if a number of weights was asked for, each code has counts for just that many.
spec fn have_weights(ranked: [Contender], weights: WeightCount?) -> Bool {
  if weights is some(asked) {
    every each in ranked { 1 + each.profile.heavier.size == asked }
  } else {
    true
  }
}

// Returns the standings for each rate, in the order that the rates first appear.
pub fn rank(candidates: [Candidate], weights: WeightCount?) -> List<Standings> {
  claim if succeeds { is_ranking_of(result, candidates) }
  claim if succeeds {
    every standings in result { have_weights(standings.ranked, weights) }
  }

  candidates
    .group_by(each => each.code.rate())
    .map((rate, group) => Standings(rate, group, weights))
}

// A safe candidate is never left out or rejected, and the first of its rate protects as well.
pub proof fn safe_candidate_is_ranked(all: [Standings], candidates: [Candidate], safe: Candidate) {
  require is_ranking_of(all, candidates), candidates.has(safe), is_safe(safe.code)
  require every each in candidates { each.code.rate() returns _ }
  claim any standings in all {
    standings.rate == safe.code.rate() and any each in standings.ranked {
      each.candidate() == safe and protects_as_well(standings.ranked[0].profile, each.profile)
    }
  }

  if all.first_where(each => each.rate == safe.code.rate()) is some(standings) {
    prove standings.entries().has(safe)
    prove any each in standings.ranked { each.candidate() == safe }
  }
}

fn Standings.new(rate: Rate, candidates: [Candidate], weights: WeightCount?) -> Standings {
  claim if succeeds {
    result.rate == rate and is_permutation(result.entries(), candidates)
  }

  claim if succeeds { have_weights(result.ranked, weights) }

  var contenders = List<Contender>(), rejected = List<Reject>()
  for index, verdict in take parallel.map(candidates, each => measure(each.code, weights)) {
    invariant every each in rejected {
      not is_safe(each.code) and stays_silent(each.code, each.example)
    }

    invariant have_weights(contenders, weights)
    invariant is_permutation(
      contenders.map(each => each.candidate()) + rejected.map(each => each.candidate()),
      candidates[..index],
    )

    Candidate { name, code } = candidates[index]
    match take verdict {
      :safe(profile) => contenders.push(Contender { name, profile })
      :catastrophic(example) => rejected.push(Reject { name, code, example })
    }
  }

  Standings { rate, ranked: best_first(contenders), rejected }
}

// Codes that tie in every way stay in the order that they were given.
fn best_first(take contenders: List<Contender>) -> List<Contender> {
  claim is_permutation(result, old contenders)
  claim is_in_order(result)

  proof scores_can_be_sorted(contenders)
  contenders.sort_with((a, b) => a.score().beats(b.score()))
  contenders
}

proof fn scores_can_be_sorted(contenders: [Contender]) {
  claim is_strict_weak_order(contenders, (a, b) => a.score().is_ahead_of(b.score()))

  // The sort only promises an order if the comparison is one.
  prove every a in contenders {
    every b in contenders {
      every c in contenders { is_in_line(a.score(), b.score(), c.score()) }
    }
  } by {
    // That holds of any three scores.
    is_an_order(a.score(), b.score(), c.score())
  }
}

// Tests whether this is the code to choose if the decoder can be no larger than its own.
pub fn Standings.is_best_for_its_size(self, place: Int) -> Bool {
  claim result == every better in @ranked[..place] {
    better.profile.code.states() > @ranked[place].profile.code.states()
  }

  states = @ranked[place].profile.code.states()

  // Looking backward stops at the last code of this size, so a long table doesn't take square time.
  @ranked[..place].find_last_where(better => better.profile.code.states() <= states) is none
}

// Gathers the ranked codes that are alike. Each group is in the order of its ranks, and the groups
// are in the order of their first codes.
pub fn Standings.alike_groups(self) -> List<List<Contender>> {
  // No code is lost or repeated.
  claim every each in @ranked {
    result.sum(group => group.count_of(each)) == @ranked.count_of(each)
  }

  // A group has all of the codes that are like its first, and no others.
  claim every group in result {
    group.size > 0 and group == @ranked.filter(each => are_alike(each.profile, group[0].profile))
  }

  // Codes whose counts differ never share a group.
  claim every group in result {
    every each in group { each.profile.spectrum() == group[0].profile.spectrum() }
  }

  groups = @ranked.group_by(each => each.profile.likeness())
  prove every each in @ranked {
    groups.values().sum(group => group.count_of(each)) == @ranked.count_of(each)
  } by {
    sum_by_groups(
      @ranked,
      other => other.profile.likeness(),
      groups,
      other => Int(identical(other, each)),
    )
  }

  groups.values()
}

// The rule for two codes of one rate.
spec fn are_alike(a: Profile, b: Profile) -> Bool {
  a.code.states() == b.code.states()
    and a.code.period() == b.code.period()
    and a.closest == b.closest
    and a.heavier == b.heavier
}
