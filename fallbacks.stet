// Rewrites a rich record into what a particular receiver supports, by the cheapest chain of
// declared substitutes for each part.

pub module

import ./src/account
import ./src/receiver
import ./src/record
import ./src/substitute

pub type Part = record.Part
pub type Receiver = receiver.Receiver
pub type Support = receiver.Support
pub type Substitute = substitute.Substitute
pub type Change = substitute.Change
pub type Flattening = substitute.Flattening
pub type Shortening = substitute.Shortening
pub type Loss = account.Loss
