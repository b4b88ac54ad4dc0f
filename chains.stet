// Learns which symbols follow which from examples, and draws new sequences that meet demands on
// their length, their positions, their endings and the runs that they have.

pub module

import ./src/demands
import ./src/model
import ./src/probability
import ./src/sampler

pub type Chain<Symbol: Key + Copy + Owned> = model.Chain<Symbol>
pub type Settings = model.Settings
pub type Evidence = model.Evidence
pub type NotLearned = model.NotLearned
pub type Probability = probability.Probability
pub type Demands<Symbol: Key + Copy + Owned> = demands.Demands<Symbol>
pub type Position = demands.Position
pub type Sampler<Symbol: Key + Copy + Owned> = sampler.Sampler<Symbol>
pub type Impossible = sampler.Impossible
pub type Draw<Symbol: Owned> = sampler.Draw<Symbol>
