// Redistributes past streaming royalties after a song's ownership is corrected. Give `reconcile` a
// Case, and it returns a Report or fails with a Refusal.
pub module

import ./src/royalties/amount
import ./src/royalties/chain
import ./src/royalties/correction
import ./src/royalties/flow
import ./src/royalties/forecast
import ./src/royalties/fraction
import ./src/royalties/line
import ./src/royalties/money
import ./src/royalties/ownership
import ./src/royalties/payout
import ./src/royalties/period
import ./src/royalties/plan
import ./src/royalties/ratio
import ./src/royalties/reach
import ./src/royalties/reconcile as cases
import ./src/royalties/refusal
import ./src/royalties/schedule
import ./src/royalties/skipped
import ./src/royalties/statement
import ./src/royalties/statement_file
import ./src/royalties/terms
import ./src/royalties/unmatched

pub fn reconcile(case: Case) -> Report fails Refusal {
  // So every claim in src/royalties/reconcile.stet holds of this too.
  claim same as cases.reconcile

  cases.reconcile(case)
}

// The exact sum of the statements' amounts, as for checking a file against a remittance.
pub fn total_of(statements: [Statement]) -> Amount {
  claim result.units() == statements.sum(statement => statement.amount.units())

  statement.total_of(statements)
}

// A case and its parts
pub type Case = cases.Case
pub type Terms = terms.Terms
pub type Split = terms.Split
pub type Deal = terms.Deal
pub type Scope = terms.Scope
pub type Statement = statement.Statement
pub type Period = period.Period
pub type Payments = statement.Payments
pub type Income = forecast.Income
pub type Name = terms.Name
pub type Territory = terms.Territory
pub type Fraction = fraction.Fraction
pub type Share = fraction.Share
pub type Amount = amount.Amount
pub type Money = money.Money

// A distributor's file. `statements` turns its text into a case's statements.
pub type StatementFile = statement_file.StatementFile
pub type Headers = statement_file.Headers
pub type SimilarTitles = statement.SimilarTitles
pub type Rate = amount.Rate
pub type FileError = statement_file.FileError
pub type FileProblem = statement_file.FileProblem

// A report and its parts
pub type Report = cases.Report
pub type SkippedSong = skipped.SkippedSong
pub type SongCorrection = correction.SongCorrection
pub type Line = line.Line
pub type Account = ownership.Account
pub type Plan = plan.Plan
pub type Round = plan.Round
pub type Payout = payout.Payout
pub type Earnings = payout.Earnings
pub type Balance = plan.Balance
pub type Unmatched = unmatched.Unmatched

// A refusal and its parts
pub type Refusal = refusal.Refusal
pub type Side = refusal.Side
pub type Flaw = ownership.Flaw
pub type Payee = ownership.Payee
pub type Occasion = schedule.Occasion
pub type Unowned = flow.Unowned

// For the claims on the types above
pub type Link = chain.Link
pub type Point = reach.Point
pub type Ratio = ratio.Ratio
pub type Recipients = reach.Recipients
