# Notes

## Open questions about the spec
- **What is "anyone's only requested friend"?** Here a suggestion never leaves a child who has a
  requested friend in their class with none. It may exchange one requested friend for another, since
  otherwise hardly any child could be moved.
- **What does "balanced" cover?** Only what the spec names: sizes, language support and friendships.
  Gender and attainment aren't recorded.
- **Do parents see a child who hasn't arrived yet?** Not here. A kept place counts toward its class's
  size, but is on no list for parents until the child is marked as enrolled.

## Rules that must always hold
1. Each child is in exactly one class, or is visibly unplaced.
2. A suggested swap never joins children who must be separated.
3. A suggested swap never takes away anyone's only requested friend.
4. When my move leaves someone without a friend, I'm told who.
5. Lists for parents never include friendship choices, support needs or staff notes.
6. What I've typed is still there tomorrow, or I'm told that it wasn't saved.
