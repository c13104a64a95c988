# Notes

## Open questions
None.

## Rules that must always hold
1. Each type keeps exactly the case that would have matched it first, and nil does what it did before.
2. A switch stays put if a type that isn't in its grid could reach it, whatever name is chosen. With
   `--whole-module`, that includes any type that an importer can bring.
3. The rewritten program still builds, and does what it did before, with any tags. With `--whole-module`,
   so does every program and test in the module. That doesn't cover allocations, or a caller's line in a log.
4. A chosen name is used exactly as given, or its switch stays. No option lets it break rule 3.
5. Nothing is written without `--write`, before the grid has been shown, or unless the new package passes
   type checking.
6. No file outside FOLDER is ever changed.
7. Nobody's edit is overwritten, and a rewrite that is cut short can be finished.
8. No comment is lost, apart from those of a case that can never run.

README.md's limits give the known cases that break these.

## Other rules
These add to what SPEC.md and README.md say.

### Families and their types
- A family is an interface declared at the top level of the package, without type parameters. A
  switch over anything else, such as `any` or `error`, is listed without a grid, and stays.
- A type is in the grid as `T` or `*T`, whichever the package puts in the interface. If it uses both,
  the family's switches stay, since Go would give the two the same method. If it uses neither, it's
  `T`, unless only `*T` fits, or `*T` is put in another of the package's interfaces.
- In a library, an exported family counts as using each type that its grid shows and importers can
  name. So another family that those values can get to has the type in that form too.
- An unexported type that is only there to be embedded isn't in the grid, and gets no methods.
- A family's only switch moves too.
- The grid is for the build with no tags, whatever GOFLAGS says.
- The types in the package's own tests get methods, but the switches there are left alone and aren't listed.

### Types from outside the grid
- A family's switches stay if a foreign, local, anonymous or generic type gets into the interface, or
  if a file for another platform has to do with the family.
- An interface with no unexported method is safe only if no other package can see it, and nothing is
  asserted to it from an interface that doesn't embed it, even one with the same methods. Nobody can
  see into package main, unless it has external tests.
- If a family has no unexported method, an unnamed interface counts as foreign if a package that isn't
  read could hand over the same type: in something of its own that's used, or through an assertion.
- If the package itself calls `gob.Register`, or fills values by `reflect`, every family counts as
  asserted from `any`. So does each part of a value that it could take back out of `reflect`.

### Other builds
- A switch stays if a case matches other types, or a variable that a clause uses has another type, in
  any other build: without the tests, with other tags, or on another platform. All switches stay if
  there are more than 64 such sets of files, or more than 8 tags besides the platforms.
- A variable has another type if that, or the type of any field or element that's copied with it, is
  defined differently, or if the function changes it or takes its address differently, as by a pointer
  receiver. Other differences behind a pointer, a slice or a map don't count. A bare `return` uses the results.
- A switch stays if it or its interface is in a generated file, or one with build constraints.
- Each move is tried in every build, and with the package's own tests, both for type checking and for the
  order in which variables are initialized.

### Code that can't move
- A switch stays if it has a label, or if a clause that would move uses `defer`, `recover`, a local
  type or constant, a dot import, or a variable whose type the package couldn't name. It also stays
  if such a clause jumps out, except by `return`, `break`, or `continue` where the switch ends its loop.
- A method's signature can't name an unnamed interface that embeds the method's own family, even by an
  alias or inside another type. If it takes two moves to close such a circle, the later switch stays.
- A clause declares a type even if it does so in a closure, but an alias or `_` doesn't count. If a clause
  has another reason not to move, that one is given first.
- A switch inside one that moves goes along as it is, and can move in the next run.
- A switch stays if go/format would put a directive where the compiler refuses it.

### The code that's written
- A shared case or a default is copied into the method of each type that takes it.
- A method gets a pointer to a variable if a copy would behave differently, or have over 256 bytes.
- Generated files are never edited. Their types get their methods beside the interface.
- An import that loses its last use becomes a blank one, unless it's known to have no effect. A group that
  would be emptied has blank ones too, if there's an indented `//go:generate` in it.
- A dropped case's comments are those directly above it, inside it, or indented below it. Others around
  it go above the call. An import's comments stay where it was.

### Reading and writing files
- A package that doesn't type-check to begin with, or that uses cgo, is refused.
- Imports are compiled by `go list`, with downloads and edits to go.mod turned off.
- If a file that has to change is read-only or a link, nothing is written. A .go file that's a link to
  outside the folder is refused even for a preview.
- A rewrite that was cut short leaves `.transpose-journal` in the folder. The next run starts from
  the text that it found, and follows its own options, so it may undo a move. It refuses if one of the
  journal's files has been edited since. If all of them have their new text, or none, the journal is ignored.

### With `--name`
- A chosen name doesn't pass to another switch, even if its own stays or has no grid.
  If functions share a name, as `init` may, FOLDER's own come first, then the lowest line in any file.
- That a name is taken, or could change what the program does, is only given if there's no other reason.
- A name counts as taken at any depth of embedding, with either receiver, in the tests or in any other build.
- A method mustn't hide, or make ambiguous, a field or a method of a type that embeds one of the family's,
  or the interface.
- A case counts as a type assertion, whose answer a method mustn't change. In code that isn't
  type-checked, which is all that's imported and the files for other builds, any interface that a type
  might come to match counts.
- A switch stays if its family has no unexported method, and is filled from an interface that has the name.
- If there are any tests, a switch also stays if the interface is asserted to or from another that has the
  name. `go test` refuses that if the signatures differ.
- Assertions from other interfaces, templates and `reflect`'s lists of methods only count if the family's
  values get into another interface, or to an importer that wasn't read.
- If a `--name` is refused, only the reason is printed.

### With `--whole-module`
- A package is an importer if it depends on FOLDER's in any build. One in a skipped folder is read without its
  tests. Any package that can't be read at all is a failure.
- No family is kept just for being visible or having no unexported method, and none counts as using a
  type that the code doesn't.
- An importer's interface that embeds the family isn't itself a foreign type. What's put in it counts.
- A family's switches stay if a file for another build, here or in an importer, has to do with the family, or may
  fill values by reflection. That includes a generator marked `//go:build ignore`, if it imports the
  package or an importer.
- An importer's switches come after FOLDER's own, by their paths and then their lines. Each gets its own
  verdict, unless a reason keeps the whole family. One whose cases use a type parameter has no single row,
  and is listed without a grid.
- If FOLDER is in no module, or is vendored, or an importer would be refused as FOLDER, it exits with 1
  and prints only the reason. But an importer may have only tests, or only files for other builds.
  Tests that need such files count as files for other builds too.
