# Notes

## Open questions about the spec
- **What happens when a correction would lower a released grade?** Dropping a question can lower a percentage. Refusing the correction would let one candidate block it for everyone, so it's published, the candidate is shown their true new percentage, and their grade is *held*.
- **Is a grade decided by the exact percentage or by the rounded one?** By the rounded one, so that the figure on a result never disagrees with its grade. It has one decimal place, and a half rounds up, so 69.95% is 70.0% and reaches a boundary of 70%.
- **Does dropping a question give everyone its marks?** No. It leaves both the candidate's marks and the total.
- **Can corrections come before the first release?** Yes. No grade has been released then, so none is held, and the preview shows who would go down.
- **Can a misread answer be changed after its result is out?** No. The brief's corrections are to the key only.

## Rules that must always hold
Who may see and do what:
- A visitor sees only the forms for signing in. Anyone who joins is a candidate.
- A candidate sees only their own results, and only once they've been released.
- A candidate sees nothing of a correction until it's published, not even that there is one.
- Only examiners see the desk, enter keys, boundaries and answers, and draft corrections.
- Only its author or a chief examiner can reword or withdraw a draft.
- Only a chief examiner publishes, and gives out roles.
- Nobody examines an exam that they sat. A candidate who becomes an examiner still sees only their own result for it.

Marks and grades:
- A percentage is worked out from whole marks, and rounded once.
- No correction lowers a grade that has been released.
- Accepting another choice costs nobody a mark.
- The key and the results are released together: every candidate gets the result that the new key gives them, or nothing is released.
- What's published is what the chief examiner previewed.
- What has been released is never rewritten or deleted. That covers the original key, the boundaries, the answers, the corrections and the results.
- Every candidate has one answer or blank for each question, and is entered for an exam only once.
- At least one question always counts.

## Other rules that a user would notice
- A result belongs to whoever has confirmed the email address that the examiners entered, in capitals or not. They can join before or after it's released.
