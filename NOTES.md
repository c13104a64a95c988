# Notes

## Open questions
- **Does embedding count as "outside types could reach it"?** Another package can implement even an
  interface that has an unexported method, by embedding one of its exported types, and such a value
  would then get the embedded type's method where it used to get the default. We say that it counts,
  so a library that exports its family keeps its switches unless the user passes `--trust-importers`.
- **Must a switch be "repeated" to move?** We say no: a family's only switch moves too. `--only`
  chooses among them.
- **Should a switch stay if it relies on an order that Go doesn't promise?** In `fmt.Println(t, f())`,
  where `f` changes `t`, Go may read `t` before the call or after, and its compiler can choose
  differently in the new method. We move it. To be safe we'd have to keep most clauses that read a
  shared variable beside a call.
- **Should a switch stay because of code that we can't see into?** Another package's reflection could
  fill the interface, so could `unsafe`, and a logger's `runtime.Caller` sees one more frame. We move
  it. The alternative keeps any family whose slices or structs are passed as `any`, even to `fmt`.
- **Should external tests and importers be checked?** They aren't, so `--trust-importers` covers the
  folder's own `_test` package too. Checking them would mean loading the whole module.

## Rules that must always hold
1. Each type keeps exactly the case that would have matched it first.
2. nil does what it did before.
3. A switch stays put if a type that isn't in the grid could reach it.
4. Nothing is written unless the new package passes type checking.
5. Nothing is written without `--write`, or before the grid has been shown.
6. The program that is rewritten does what it did before.
7. Nobody's edit is overwritten, and a rewrite that is cut short can be finished.

## Other rules
- A family is an interface declared at the top level of the package, without type parameters. A
  switch over anything else, such as `any` or `error`, is listed without a grid, and stays.
- A type is in the grid as `T` or `*T`, whichever the package puts in the interface. If it uses both,
  the family's switches stay, since Go would give the two the same method. If it uses neither, it's
  `T`, unless only `*T` fits, or `*T` is put in another of the package's interfaces.
- In a library, an exported family counts as using each type that its grid shows and importers can
  name. So another family that those values can get to has the type in that form too.
- An unexported type that is only there to be embedded isn't in the grid, and gets no methods.
- A family's switches stay if a foreign, local, anonymous or generic type gets into the interface, or
  if a file for another platform has to do with the family.
- If the package itself calls `gob.Register`, or fills values by `reflect`, every family counts as
  asserted from `any`. So does each part of a value that it could take back out of `reflect`.
- A switch stays if a case matches other types, or a variable that a clause uses has another type, in
  any other build: without the tests, with other tags, or on another platform. All switches stay if
  there are more than 64 such sets of files, or more than 8 tags besides the platforms.
- An interface with no unexported method is safe only if no other package can see it, and nothing is
  asserted to it from an interface that doesn't embed it, even one with the same methods. Nobody can
  see into package main, unless it has external tests.
- A switch stays if it has a label, or if a clause that would move uses `defer`, `recover`, a local
  type or constant, a dot import, or a variable whose type the package couldn't name. It also stays
  if such a clause jumps out, except by `return`, `break`, or `continue` where the switch ends its loop.
- Generated files are never edited. Their types get their methods beside the interface.
- A switch stays if it or its interface is in a generated file, or one with build constraints.
- A switch inside one that moves goes along as it is, and can move in the next run.
- A move that fails type checking, or changes the order in which the package's variables are
  initialized, in any build, is given up, and the others are still made.
- The package's own tests are type-checked too, and their types get methods, but their switches are
  left alone and aren't listed. External tests and importers aren't checked.
- A method is named after its function, with the receiver's name or a number added if that's taken.
- A shared case or a default is copied into the method of each type that takes it.
- Comments are kept, apart from those of a case that can never run.
- A method gets a pointer to a variable if a copy would behave differently, or have over 256 bytes.
- An import that loses its last use becomes a blank one, unless it's known to have no effect.
- A package that doesn't type-check to begin with, or that uses cgo, is refused.
- Imports are compiled by `go list`, with downloads and edits to go.mod turned off.
- The grid is for the build with no tags, whatever GOFLAGS says.
- If a file that has to change is read-only or a link, nothing is written. A .go file that's a link to
  outside the folder is refused even for a preview.
- A rewrite that was cut short leaves `.transpose-journal` in the folder. The next run starts from
  the text that it found, and follows its own options, so it may undo a move. It refuses if one of the
  journal's files has been edited since. If all of them have their new text, or none, the journal is ignored.
