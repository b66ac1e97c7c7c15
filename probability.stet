// Probabilities that keep their digits close to 0 and close to 1.

pub module

import ./point

pub type Probability = point.Probability
