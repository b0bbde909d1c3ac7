// The text that `status` prints.
import ./amounts { credits_text, rate_text }
import ./ledger { Account }

pub fn account_lines(account: Account) -> Text {
  plan = account.plan
  """
    Balance  {credits_text(account.balance)} of {credits_text(plan.cap)} credits
    Earning  {rate_text(plan.rate)} an hour
    Reserve  {credits_text(plan.reserve)}
    """
}
