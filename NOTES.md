# Notes

## Open questions about the spec
- **How does trust fade?** A check keeps its full strength for the first half of its shelf life, and
  then falls in a straight line to nothing. If it fell from the start, the first of two requested
  checks would be too weak by the time the user had finished the second.
- **Which device does a password go through?** Whichever the verifier reports. So a password typed on
  a phone and a code from that phone count as one check, and a user who has only that phone can't
  meet a demand for two kinds. That's the strict reading of "never".
- **What is "confirmed"?** An elevation's details are fixed when the action is asked about. By
  default, any trust that the session has can back them. An action can also demand that the user
  pass a check for those very details.
- **Who removes "a method"?** An administrator can remove it for everyone, and an app can remove one
  user's enrollment. Both cancel trust.
- **How many are "few"?** A user has at most 8 enrollments, so every combination can be compared.

## Rules that must always hold
1. Nothing is allowed in my name on less proof than the action demands, or on proof that has gone stale.
2. Two checks that I made through one device never count as two.
3. I'm never asked for more bother than the action needs, nor turned away when my methods would do.
4. My elevation works once, and only for my session, that action and exactly those details.
5. Once a method is removed, nothing that was proved with it works, even if it's added again.
6. Only an administrator sets the policy, and only a verifier of a method can say that I passed it.
