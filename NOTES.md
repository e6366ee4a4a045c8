# Notes

## Open questions
- **Does "could select" mean that a variant fits a device, or that it wins there?** We take it to
  mean that it wins, since the order of preferences is fixed. A variant that fits a listed device,
  but always loses to a better one, is dropped.
- **What should a phone that isn't listed see?** The spec promises it nothing. So that it has
  something to show, the base keeps every default variant, even one that no listed device selects.
- **What is a "screen type"?** We take it to be a screen's size class and its density.

## Rules that must always hold
1. Every listed device gets the same value for every resource from its pieces as from the whole
   table, even through references.
2. Resource numbers never change, and no piece has a variant that the whole table doesn't.
3. A variant is dropped only when no listed device selects it.
4. A phone chooses by the fixed order of preferences, and never by the order in a file. It's never
   given a variant for another language or region.
5. No device downloads an optional piece that it takes nothing from.
6. A table or a piece reads back as it was written, using only its own string pool.
