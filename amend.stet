// Amends translators' purchase orders and deadlines when a document is revised mid-job. Build or
// decode a Job, and pass it to `orders`.
pub module

import ./src/amendment
import ./src/changes
import ./src/deadlines
import ./src/distance
import ./src/job
import ./src/pricing
import ./src/report
import ./src/similar
import ./src/tariff

// Returns each language's amended order. It does no input or output.
pub fn orders(revision: Job) -> Amendment fails Problem { amendment.amend(revision) }

// Returns the orders as the command prints them, for people to read.
pub fn printed(amended: Amendment) -> Text { report.text(amended) }

// What a caller supplies.
pub type Job = job.Job
pub type Passage = job.Passage
pub type Assignment = job.Assignment
pub type Relay = job.Relay
pub type Discount = tariff.Discount
pub type Rate = tariff.Rate
pub type MinimumCharge = tariff.MinimumCharge
pub type LengthPercent = tariff.LengthPercent
pub type Percent = distance.Percent
pub type Threshold = similar.Threshold
pub type WordsPerDay = deadlines.WordsPerDay

// What comes back.
pub type Amendment = amendment.Amendment
pub type Order = amendment.Order
pub type Extension = amendment.Extension
pub type Fee = pricing.Fee
pub type Charge = pricing.Charge
pub type Band = pricing.Band
pub type Money = tariff.Money
pub type Change = changes.Change
pub type Kind = changes.Kind
pub type OldPassage = changes.OldPassage
pub type BandWords = changes.BandWords

// Why a job is refused.
pub type Problem = job.Problem
pub type LanguageProblem = job.LanguageProblem
