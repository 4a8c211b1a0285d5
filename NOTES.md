# Notes

## Open questions about the spec
- **How are shortcuts marked?** The spec doesn't say. They're read from `<kbd>` elements, which
  Markdown and HTML tutorials both use.
- **How far does "both held and tapped" reach?** It's taken to cover all that's pressed for one
  combination, even a key that's released before the tap. A later combination of a sequence may tap
  a key that was held for an earlier one, once it's released. Otherwise `Ctrl+X, A` couldn't be
  typed where holding A gives Ctrl.
- **What does the computer make of the keys?** It's taken to use the US layout, so `+` is Shift and
  `=`, and either a `+` key or those two will type it.

## Rules that must always hold
1. I'm never asked to tap a key that I'm holding, or that I held for the same combination.
2. If I press the keys in the order given, my keyboard types exactly the shortcut.
3. No fingering with fewer presses exists, and I'm told that I can't type a shortcut only if there's
   no fingering at all.
4. A plus sign or a comma that's a key is never taken for a separator, nor the other way around.
5. A shortcut with a name that the program doesn't know stays as it is, and gets no guess.
6. Every byte of my tutorial comes back, in order. The program only adds to it.
7. Every shortcut that I can't type is in the list at the end.
