# Notes

## Open questions about the spec
SPEC.md is a short brief. Each of these has the answer that the program gives today.

- **What happens when the plan changes after an approval?** An edit that would break one of rules 1
  to 3 is refused, even if it reports a fact such as a late delivery. The refusal names the
  changeover. Someone reopens that, records the fact, and has it signed again. So the planner's
  instructions never change unnoticed.
- **Whose stock does a changeover answer for?** That of each part which it removes or adds, across
  all modules and all planned batches. A shortage of some other part doesn't hold it up. Once its
  first batch is built it can't be undone, so a later shortage is accepted, and shown in the part's
  projection.
- **Does an affected customer sign if their contract asks for nothing?** No. They can read about the
  change, but aren't waited for, and can't block it.
- **Does a new customer consent to changes from before their contract?** Yes, if the contract asks
  for consent, since that's the safe reading.
- **What is "whole-unit stock"?** Every count is a whole number of parts. No allowance is made for
  parts that are lost in assembly.

## Rules that must always hold
1. No customer is assigned a changed module before giving the consent that their contract requires.
2. Changes that accompany one another start together, and none starts before one that it depends on.
3. An approved changeover never leaves a part's projected stock below zero.
4. Nothing is approved until purchasing and quality have both signed that very proposal.
5. Only a customer's own people answer for it, and no customer sees another's business, or the
   maker's stock and costs.
6. A module's parts change only through an approved changeover.
