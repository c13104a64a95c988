# Notes

## Open questions
- **Does embedding count as "outside types could reach it"?** Another package can implement even an
  interface that has an unexported method, by embedding one of its exported types, and such a value
  would then get the embedded type's method where it used to get the default. We say that it counts,
  so a library that exports its family keeps its switches unless the user passes `--trust-importers`.
- **Must a switch be "repeated" to move?** We say no: a family's only switch moves too. `--only`
  chooses among them.

## Rules that must always hold
1. Each type keeps exactly the case that would have matched it first.
2. nil does what it did before.
3. A switch stays put if a type that isn't in the grid could reach it.
4. Nothing is written unless the new package passes type checking.
5. Nothing is written without `--write`, or before the grid has been shown.
6. The program that is rewritten does what it did before.
7. Nobody's edit is overwritten, and a rewrite that is cut short can be finished.
