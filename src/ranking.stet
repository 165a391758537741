// Ranks codes against the others of their rate.
import parallel
import ./code { Code, Rate }
import ./measure { Profile, WeightCount, measure }
import ./runaway { Runaway }
import ./score { Score }

pub data Candidate { name: Text, code: Code }
pub data Contender { name: Text, profile: Profile }
pub data Reject { name: Text, code: Code, example: Runaway }

pub fn Contender.score(self) -> Score { Score(@profile.code, @profile.closest) }

// The results for one rate.
pub type Standings {
  pub readonly rate: Rate,

  // The best is first, and is the one to recommend.
  pub readonly ranked: List<Contender>,
  pub readonly rejected: List<Reject>,
}

// Returns the standings for each rate, in the order that the rates first appear.
pub fn rank(candidates: [Candidate], weights: WeightCount) -> List<Standings> {
  candidates
    .group_by(each => each.code.rate())
    .map((rate, group) => Standings(rate, group, weights))
}

fn Standings.new(rate: Rate, candidates: [Candidate], weights: WeightCount) -> Standings {
  var contenders = List<Contender>(), rejected = List<Reject>()
  for index, verdict in take parallel.map(candidates, each => measure(each.code, weights)) {
    Candidate { name, code } = candidates[index]
    match take verdict {
      :sound(profile) => contenders.push(Contender { name, profile })
      :catastrophic(example) => rejected.push(Reject { name, code, example })
    }
  }

  Standings { rate, ranked: best_first(contenders), rejected }
}

// Codes that tie in every way stay in the order that they were given.
fn best_first(take contenders: List<Contender>) -> List<Contender> {
  contenders.sort_with((a, b) => a.score().beats(b.score()))
  contenders
}

// Tests whether this is the code to choose if the decoder can be no larger than its own.
pub fn Standings.is_best_for_its_size(self, place: Int) -> Bool {
  states = @ranked[place].profile.code.states()
  @ranked[..place].all(better => better.profile.code.states() > states)
}
