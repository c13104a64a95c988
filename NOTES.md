# Notes

## Open questions
None.

## Rules that must always hold
1. Each type keeps exactly the case that would have matched it first.
2. nil does what it did before.
3. A switch stays put if a type that isn't in the grid could reach it, whatever name is chosen.
4. Nothing is written unless the new package passes type checking.
5. Nothing is written without `--write`, or before the grid has been shown.
6. The program that is rewritten still compiles, and does what it did before, with any tags. That doesn't
   cover allocations, or a caller's line in a log.
7. Nobody's edit is overwritten, and a rewrite that is cut short can be finished.
8. After `--whole-module --write`, every program and test in the module still builds, and does what it
   did before.
9. With `--whole-module`, a switch stays if any importer can bring it a type that isn't in its grid.
10. No file outside FOLDER is ever changed.
11. A chosen name is used exactly as given, or its switch stays. It never changes what the program does,
    and no option waives that.
12. Without `--name`, a method is named after its function, with the receiver's name or a number added
    if that's taken, and is unexported.
13. No comment is lost, apart from those of a case that can never run.

README.md's limits give the known cases that break these.

## Other rules
- Embedding counts as a way in, so a library that exports its family keeps its switches, unless the
  user passes `--whole-module` or `--trust-importers`.
- A family's only switch moves too.
- A family is an interface declared at the top level of the package, without type parameters. A
  switch over anything else, such as `any` or `error`, is listed without a grid, and stays.
- A type is in the grid as `T` or `*T`, whichever the package puts in the interface. If it uses both,
  the family's switches stay, since Go would give the two the same method. If it uses neither, it's
  `T`, unless only `*T` fits, or `*T` is put in another of the package's interfaces.
- In a library, an exported family counts as using each type that its grid shows and importers can
  name. So another family that those values can get to has the type in that form too.
- An unexported type that is only there to be embedded isn't in the grid, and gets no methods.
- A family's switches stay if a foreign, local, anonymous or generic type gets into the interface, or
  if a file for another platform has to do with the family.
- If a family has no unexported method, an unnamed interface counts as foreign if a package that isn't
  read could hand over the same type: in something of its own that's used, or through an assertion.
- If the package itself calls `gob.Register`, or fills values by `reflect`, every family counts as
  asserted from `any`. So does each part of a value that it could take back out of `reflect`.
- A switch stays if a case matches other types, or a variable that a clause uses has another type, in
  any other build: without the tests, with other tags, or on another platform. All switches stay if
  there are more than 64 such sets of files, or more than 8 tags besides the platforms.
- A variable has another type if that, or the type of any field or element that's copied with it, is
  defined differently, or if the function changes it or takes its address differently, as by a pointer
  receiver. Other differences behind a pointer, a slice or a map don't count. A bare `return` uses the results.
- An interface with no unexported method is safe only if no other package can see it, and nothing is
  asserted to it from an interface that doesn't embed it, even one with the same methods. Nobody can
  see into package main, unless it has external tests.
- A switch stays if it has a label, or if a clause that would move uses `defer`, `recover`, a local
  type or constant, a dot import, or a variable whose type the package couldn't name. It also stays
  if such a clause jumps out, except by `return`, `break`, or `continue` where the switch ends its loop.
- A method's signature can't name an unnamed interface that embeds the method's own family, even by an
  alias or inside another type. If it takes two moves to close such a circle, the later is given up.
- A switch stays if a clause that would move declares a type, even in a closure, and either it's in
  generic code, or another type or nil takes that clause too. An alias or `_` doesn't count. Another
  obstacle in a clause is given first.
- Generated files are never edited. Their types get their methods beside the interface.
- A switch stays if it or its interface is in a generated file, or one with build constraints.
- A switch inside one that moves goes along as it is, and can move in the next run.
- A move that fails type checking, or changes the order in which the package's variables are
  initialized, in any build, is given up, and the others are still made.
- The package's own tests are type-checked too, and their types get methods, but their switches are
  left alone and aren't listed. External tests and importers are only checked with `--whole-module`.
- A shared case or a default is copied into the method of each type that takes it.
- A dropped case's comments are those directly above it, inside it, or indented below it. Others around
  it go above the call. An import's comments stay where it was.
- A move is given up if go/format would make a `//go:generate` line start or stop running, or put a
  directive where the compiler refuses it.
- A method gets a pointer to a variable if a copy would behave differently, or have over 256 bytes.
- An import that loses its last use becomes a blank one, unless it's known to have no effect. A group that
  would be emptied has blank ones too, if there's an indented `//go:generate` in it.
- A package that doesn't type-check to begin with, or that uses cgo, is refused.
- Imports are compiled by `go list`, with downloads and edits to go.mod turned off.
- The grid is for the build with no tags, whatever GOFLAGS says.
- If a file that has to change is read-only or a link, nothing is written. A .go file that's a link to
  outside the folder is refused even for a preview.
- A rewrite that was cut short leaves `.transpose-journal` in the folder. The next run starts from
  the text that it found, and follows its own options, so it may undo a move. It refuses if one of the
  journal's files has been edited since. If all of them have their new text, or none, the journal is ignored.

## Other rules, with `--name`
- The name is for the function's switch in a grid that's on the earliest line, even if that one stays.
  If functions share a name, as `init` may, FOLDER's own come first, then the lowest line in any file.
- No other method gets a chosen name, even if its switch stays or has no grid.
- That a name is taken, or could change what the program does, is only given if there's no other reason.
- A name is taken if one of the family's types has a field or a method of that name, at any depth of
  embedding, with either receiver, in the tests or in any other build.
- A switch stays if its method would hide, or make ambiguous, a field or a method of a type that embeds
  one of the family's, or the interface.
- A switch stays if its method could change the answer of a type assertion or a case. In code that isn't
  type-checked, which is all that's imported and the files for other builds, any interface that a type
  might come to match counts. Importers that weren't read are taken to use the likes of `fmt` and `json`.
- A switch stays if its family has no unexported method, and is filled from an interface that has the name.
- If there are any tests, a switch also stays if the interface is asserted to or from another that has the
  name. `go test` refuses that if the signatures differ.
- Assertions from other interfaces, templates and `reflect`'s lists of methods only count if the family's
  values get into another interface, or to an importer that wasn't read.
- It exits with 2 for no `=`, no FUNCTION, a METHOD that Go doesn't allow, or a FUNCTION or a METHOD that's
  given twice. It exits with 1 if FUNCTION has no type switch. Either way it prints only the reason.

## Other rules, with `--whole-module`
- The importers are FOLDER's external tests, and the module's packages that depend on FOLDER's, in any
  build or only in tests. Nested modules, `vendor`, `testdata` and folders that begin with `.` or `_`
  are skipped, but such a folder's package is read, without its tests, if the module imports it. Other
  packages may be broken, but one that can't be read at all is a failure.
- No family is kept just for being visible or having no unexported method, and none counts as using a
  type that the code doesn't. What importers do counts as FOLDER's own code does, and
  `--trust-importers` changes nothing.
- An importer's interface that embeds the family isn't itself a foreign type. What's put in it counts.
- A family's switches stay if a file for another build, here or in an importer, has to do with the family, or may
  fill values by reflection. That includes a generator marked `//go:build ignore`, if it imports the
  package or an importer.
- An importer's switches over FOLDER's families come after FOLDER's own, by their places' paths and then
  lines, and never move. Each gets its own verdict, unless a reason keeps the whole family. One whose
  cases use a type parameter has no single row, and is listed without a grid.
- A move that breaks an importer or its tests is given up, and the others are still made.
- Nothing is written if go.mod or an importer has changed meanwhile, or if there's a new importer.
- If FOLDER is in no module, or is vendored, or an importer would be refused as FOLDER, it exits with 1
  and prints only the reason. But an importer may have only tests, or only files for other builds.
  Tests that need such files count as files for other builds too.
