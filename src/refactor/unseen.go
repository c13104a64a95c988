package refactor

import (
	"go/ast"
	"go/types"
	"slices"
	"strings"
)

// An unseenFile is one of the module's files for other builds. We can't type-check it, so we go by
// all that its words could stand for.
type unseenFile struct {
	*source
	names   []string
	reaches []types.Type
}

// A meaning is something at a package's top level, or any type's method.
type meaning struct {
	object types.Object
	folder *folder
}

func (m *program) findUnseen() []unseenFile {
	folders := slices.Concat([]*folder{m.own}, m.importers)
	meanings := map[string][]meaning{}
	for _, f := range folders {
		for _, u := range f.units {
			for name, objects := range u.findMeanings() {
				for _, object := range objects {
					meanings[name] = append(meanings[name], meaning{object, f})
				}
			}
		}
	}
	var unseen []unseenFile
	for _, f := range folders {
		for _, file := range slices.Concat(f.unbuilt, f.unbuiltApart) {
			if m.standsAlone(f, file) {
				continue
			}
			names, isOurs := identifiersIn(file.Source), slices.Contains(m.own.unbuilt, file)
			var used []types.Type
			for _, name := range names {
				for _, found := range meanings[name] {
					isBeside := found.folder == f && found.object.Pkg().Name() == file.syntax.Name.Name
					if (isBeside || found.isVisibleTo(file)) && (!isOurs || isOwn(found.object.Pkg())) {
						used = append(used, typeAndConstraints(found.object)...)
					}
				}
			}
			unseen = append(unseen, unseenFile{file, names, slices.Collect(reachableTypes(used...))})
		}
	}
	return unseen
}

// standsAlone reports whether a file is a program of its own, such as a generator, that imports none
// of these packages. If none of the package's code is built here, a file has to be marked as one.
func (m *program) standsAlone(f *folder, file *source) bool {
	if len(f.released()) == 0 && !file.isIgnored() {
		return false
	}
	isInvolved := func(spec *ast.ImportSpec) bool { return m.folders[importPath(spec)] != nil }
	return !file.isTest() && slices.Contains(f.unbuiltApart, file) && !slices.ContainsFunc(file.syntax.Imports, isInvolved)
}

// isVisibleTo reports whether a file in another package could mean this. A method needs no import.
func (m meaning) isVisibleTo(file *source) bool {
	return m.object.Exported() && (m.object.Parent() == nil || file.imports(m.folder.path))
}

// typeAndConstraints returns the object's type, and the constraint of each of its type parameters.
func typeAndConstraints(object types.Object) []types.Type {
	found := []types.Type{object.Type()}
	if generic, ok := object.Type().(interface{ TypeParams() *types.TypeParamList }); ok {
		for parameter := range generic.TypeParams().TypeParams() {
			found = append(found, parameter.Constraint())
		}
	}
	return found
}

// unseenUses finds such a file that has to do with the family, and so might bring it another type.
func (p *Package) unseenUses(family *Family) []Finding {
	marks := p.marks(family)
	concerns := func(t types.Type) bool {
		lacks := func(mark *types.Func) bool {
			found, _, _ := types.LookupFieldOrMethod(t, true, mark.Pkg(), mark.Name())
			return found == nil
		}
		named, ok := t.(*types.Named)
		return ok && isOwn(named.Obj().Pkg()) && !slices.ContainsFunc(marks, lacks) || family.isEmbeddedIn(t)
	}
	for _, file := range p.unseen {
		mayDeclare := func(mark *types.Func) bool { return mark.Exported() && slices.Contains(file.names, mark.Name()) }
		if slices.ContainsFunc(file.reaches, concerns) || slices.ContainsFunc(marks, mayDeclare) || file.mayFill() {
			return []Finding{p.finding("unbuilt", file.Name, family.named.Obj().Pos())}
		}
	}
	return nil
}

// mayFill reports whether the file could put any type in any interface, without naming either.
func (file unseenFile) mayFill() bool {
	return file.mayCall(slices.Concat(reflectiveFillers, gobRegistrars))
}

func (file unseenFile) mayCall(functions []string) bool {
	return slices.ContainsFunc(functions, func(function string) bool {
		path, _, _ := strings.Cut(strings.TrimLeft(function, "(*"), ".")
		return file.imports(path) && slices.Contains(file.names, function[strings.LastIndex(function, ".")+1:])
	})
}
