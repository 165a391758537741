// Ranks codes against the others of their rate.
import parallel
import ./code { Code, Rate }
import ./measure { Profile, WeightCount, measure }
import ./runaway { Runaway }
import ./score { Score, is_an_order, is_in_line }

pub data Candidate { name: Text, code: Code }
pub data Contender { name: Text, profile: Profile }
pub data Reject { name: Text, code: Code, example: Runaway }

pub fn Contender.score(self) -> Score { Score(@profile.code, @profile.closest) }

// The results for one rate.
pub type Standings {
  pub readonly rate: Rate,

  // The best is first, and is the one to recommend.
  pub readonly ranked: List<Contender>,
  pub readonly rejected: List<Reject>,
}
  claim is_in_order(@ranked)

spec fn is_in_order(ranked: [Contender]) -> Bool {
  every i in 0..ranked.size {
    every j in 0..i { protects_as_well(ranked[j].profile, ranked[i].profile) }
  }
}

// The spec's rule: a greater distance, or the same with no more closest paths per message bit.
spec fn protects_as_well(a: Profile, b: Profile) -> Bool {
  a.closest.weight > b.closest.weight
    or (a.closest.weight == b.closest.weight
      and a.closest.paths * b.code.period() <= b.closest.paths * a.code.period())
}

// Returns the standings for each rate, in the order that the rates first appear.
pub fn rank(candidates: [Candidate], weights: WeightCount?) -> List<Standings> {
  candidates
    .group_by(each => each.code.rate())
    .map((rate, group) => Standings(rate, group, weights))
}

fn Standings.new(rate: Rate, candidates: [Candidate], weights: WeightCount?) -> Standings {
  var contenders = List<Contender>(), rejected = List<Reject>()
  for index, verdict in take parallel.map(candidates, each => measure(each.code, weights)) {
    Candidate { name, code } = candidates[index]
    match take verdict {
      :sound(profile) => contenders.push(Contender { name, profile })
      :catastrophic(example) => rejected.push(Reject { name, code, example })
    }
  }

  Standings { rate, ranked: best_first(contenders), rejected }
}

// Codes that tie in every way stay in the order that they were given.
fn best_first(take contenders: List<Contender>) -> List<Contender> {
  claim is_permutation(result, old contenders)
  claim is_in_order(result)

  proof scores_can_be_sorted(contenders)
  contenders.sort_with((a, b) => a.score().beats(b.score()))
  contenders
}

proof fn scores_can_be_sorted(contenders: [Contender]) {
  claim is_strict_weak_order(contenders, (a, b) => a.score().is_ahead_of(b.score()))

  prove every a in contenders {
    every b in contenders {
      every c in contenders { is_in_line(a.score(), b.score(), c.score()) }
    }
  } by {
    is_an_order(a.score(), b.score(), c.score())
  }
}

// Tests whether this is the code to choose if the decoder can be no larger than its own.
pub fn Standings.is_best_for_its_size(self, place: Int) -> Bool {
  states = @ranked[place].profile.code.states()

  // Looking backward stops at the last code of this size, so a long table doesn't take square time.
  @ranked[..place].find_last_where(better => better.profile.code.states() <= states) is none
}
