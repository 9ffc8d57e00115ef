# Notes

## Open questions
- **Which comes first, the nearest to running out or the fewest chances?** SPEC.md names both. The
  first plan goes by who runs out first. Every plan after a lost pass, or after a contact that fell
  short, goes by who has the fewest chances. Each order breaks its ties by the other.
- **Should a satellite that can't be reached in time give way to one that can?** It doesn't. With no
  chances left it goes first, so that its gap is short, even if that opens a gap for another.

## Rules that must always hold
1. An antenna serves one satellite at a time, and always gets its turning time between contacts.
2. A schedule is activated only after the satellite has confirmed every block.
3. No exchange begins unless it fits in what remains of the pass.
4. A scarce antenna goes to the satellite nearest to running out, and after a lost pass to the one
   with the fewest chances left.
5. The report never calls a satellite covered at a moment when it has no instructions.
