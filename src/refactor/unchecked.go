package refactor

import (
	"go/ast"
	"go/types"
	"slices"
	"strings"
)

// An uncheckedFile is one that the survey has no types for, so we go by all that its words could stand
// for. It's an unbuilt file, or an external test when there's no --whole-module.
//
// Three functions read such files. They differ in these ways, and each changes some verdict:
//
//	              which files                    a word may mean            constraints  asked about
//	readPackage   the package's unbuilt ones     any of its names           left out     outside types
//	readFolder    those, and the external tests  any of its names           followed     chosen names
//	readModule    the importers' unbuilt too     what the file can see      followed     both
//
// readPackage is always used, and --whole-module uses readModule in place of readFolder. That
// readPackage leaves out the constraints of type parameters is one of the limits in README.md.
type uncheckedFile struct {
	*source
	words   []string
	reaches []types.Type // all the types that the words could lead to
}

// readWords is given what a word could stand for, and the types that each such thing leads to.
func readWords(file *source, meanings func(word string) []types.Object, typesOf func(types.Object) []types.Type) uncheckedFile {
	words := identifiersIn(file.Source)
	var meant []types.Type
	for _, word := range words {
		for _, object := range meanings(word) {
			meant = append(meant, typesOf(object)...)
		}
	}
	return uncheckedFile{file, words, slices.Collect(reachableTypes(meant...))}
}

func typeAlone(object types.Object) []types.Type { return []types.Type{object.Type()} }

// typeAndConstraints returns the object's type, and the constraint of each of its type parameters.
func typeAndConstraints(object types.Object) []types.Type {
	found := []types.Type{object.Type()}
	if generic, ok := object.Type().(interface{ TypeParams() *types.TypeParamList }); ok {
		for parameter := range generic.TypeParams().TypeParams() {
			found = append(found, parameter.Constraint())
		}
	}
	return found
}

// A glossary lists what each word could stand for in one package: something at its top level, or any
// type's method.
type glossary map[string][]types.Object

func (g glossary) meanings(word string) []types.Object { return g[word] }

func (c *compilation) findGlossary() glossary {
	found := glossary{}
	for _, object := range c.info.Defs {
		function, _ := object.(*types.Func)
		isMethod := function != nil && function.Signature().Recv() != nil
		if isMethod || object != nil && c.isTopLevel(object) {
			found[object.Name()] = append(found[object.Name()], object)
		}
	}
	return found
}

// readPackage reads the package's own unbuilt files.
func (v *version) readPackage() []uncheckedFile { return v.readOwn(v.contents.ownUnbuilt(), typeAlone) }

// readFolder reads those and the external tests. Any other file in the folder is a program of its own.
func (v *version) readFolder() []uncheckedFile {
	unbuiltTests := slices.DeleteFunc(slices.Clone(v.contents.unbuilt), func(file *source) bool { return v.contents.isInPackage(file) || !file.isTest() })
	return v.readOwn(slices.Concat(v.contents.ownUnbuilt(), v.contents.externalTests, unbuiltTests), typeAndConstraints)
}

// readOwn takes each word to stand for anything of that name in the package.
func (v *version) readOwn(files []*source, typesOf func(types.Object) []types.Type) []uncheckedFile {
	if len(files) == 0 {
		return nil
	}
	own := v.findGlossary()
	var read []uncheckedFile
	for _, file := range files {
		read = append(read, readWords(file, own.meanings, typesOf))
	}
	return read
}

// readModule reads the unbuilt files of the package and its importers.
func (m *program) readModule() []uncheckedFile {
	folders := slices.Concat([]*folder{m.own}, m.importers)
	declared := map[string][]declaration{}
	for _, f := range folders {
		for _, u := range f.units {
			for word, objects := range u.findGlossary() {
				for _, object := range objects {
					declared[word] = append(declared[word], declaration{object, f})
				}
			}
		}
	}
	var read []uncheckedFile
	for _, f := range folders {
		for _, file := range f.unbuilt {
			meanings := func(word string) (objects []types.Object) {
				for _, d := range declared[word] {
					if m.canSee(f, file, d) {
						objects = append(objects, d.Object)
					}
				}
				return objects
			}
			if !m.standsAlone(f, file) {
				read = append(read, readWords(file, meanings, typeAndConstraints))
			}
		}
	}
	return read
}

// A declaration is an entry in the glossary of one of a folder's packages.
type declaration struct {
	types.Object
	folder *folder
}

// canSee reports whether a file in the folder f could mean d. A method needs no import.
func (m *program) canSee(f *folder, file *source, d declaration) bool {
	if f == m.own && f.isInPackage(file) && !isOwn(d.Pkg()) {
		return false // Our package can't depend on its importers.
	}
	isBeside := d.folder == f && d.Pkg().Name() == file.syntax.Name.Name
	return isBeside || d.Exported() && (d.Parent() == nil || file.imports(d.folder.path))
}

// standsAlone reports whether a file is a program of its own, such as a generator, that imports none
// of these packages. If none of the package's code is built here, a file has to be marked as one.
func (m *program) standsAlone(f *folder, file *source) bool {
	if len(f.released()) == 0 && !file.isIgnored() {
		return false
	}
	isInvolved := func(spec *ast.ImportSpec) bool { return m.folders[importPath(spec)] != nil }
	return !file.isTest() && !f.isInPackage(file) && !slices.ContainsFunc(file.syntax.Imports, isInvolved)
}

// isUsedInPackage reports whether a file from readPackage has to do with the family. Such a file could
// declare even an unexported method of the family, so naming any of its marks counts.
func (family *Family) isUsedInPackage(file uncheckedFile) bool {
	implements := func(t types.Type) bool {
		return isOwnNamed(t) && (family.includes(t) || family.includes(types.NewPointer(t)))
	}
	mayDeclare := func(mark *types.Func) bool { return file.hasWord(mark.Name()) }
	return slices.ContainsFunc(file.reaches, implements) || slices.ContainsFunc(family.marks(), mayDeclare)
}

// isUsedInModule reports the same of a file from readModule, which may be in another package. It goes by
// the names of the family's marks alone, since that package could add the other methods. Unlike
// isUsedInPackage, it also counts any interface that embeds the family, and filling values by reflection.
func (family *Family) isUsedInModule(file uncheckedFile) bool {
	marks := family.marks()
	isMarked := func(t types.Type) bool {
		lacks := func(mark *types.Func) bool {
			found, _, _ := types.LookupFieldOrMethod(t, true, mark.Pkg(), mark.Name())
			return found == nil
		}
		return isOwnNamed(t) && !slices.ContainsFunc(marks, lacks) || family.isEmbeddedIn(t)
	}
	mayDeclare := func(mark *types.Func) bool { return mark.Exported() && file.hasWord(mark.Name()) }
	return slices.ContainsFunc(file.reaches, isMarked) || slices.ContainsFunc(marks, mayDeclare) ||
		file.mayCall(slices.Concat(reflectiveFillers, gobRegistrars))
}

func isOwnNamed(t types.Type) bool {
	named, ok := t.(*types.Named)
	return ok && isOwn(named.Obj().Pkg())
}

func (file uncheckedFile) hasWord(word string) bool { return slices.Contains(file.words, word) }

func (file uncheckedFile) mayCall(functions []string) bool {
	return slices.ContainsFunc(functions, func(function string) bool {
		path, _, _ := strings.Cut(strings.TrimLeft(function, "(*"), ".")
		return file.imports(path) && file.hasWord(function[strings.LastIndex(function, ".")+1:])
	})
}
