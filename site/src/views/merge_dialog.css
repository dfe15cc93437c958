/* The question and its buttons stay in sight, however many clashes there are. */
.notes { max-height: 40dvh; overflow-y: auto }
