# A Heap That Runs Backwards

A billiard-ball simulation on a reversible allocator. SPEC.md describes it.
