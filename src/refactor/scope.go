package refactor

import "go/types"

// A scope is what we know of the code that uses our package. It holds all that --whole-module changes.
type scope struct {
	program *program     // the importers that were read
	exposed []types.Type // what any others can name, or get a value of

	moduleUnchecked []uncheckedFile        // the module's files that could bring a family another type
	nameFinders     func() []uncheckedFile // the files that could notice a chosen name
	checkImporters  func(after *version) error
}

// findScope is given a module if the whole of that is to be checked.
func (v *version) findScope(module *Module) (scope, error) {
	if module == nil {
		return v.folderScope(), nil
	}
	return v.moduleScope(module)
}

// folderScope reads no importers, so it has to allow for any.
func (v *version) folderScope() scope {
	return scope{
		program:        &program{own: &folder{}},
		exposed:        v.findExposed(),
		nameFinders:    v.readFolder,
		checkImporters: func(*version) error { return nil },
	}
}

// moduleScope takes the module's importers to be all that there are, so nothing is exposed.
func (v *version) moduleScope(module *Module) (scope, error) {
	m, err := v.loadImporters(module)
	if err != nil {
		return scope{}, err
	}
	unchecked := m.readModule()
	return scope{
		program:         m,
		moduleUnchecked: unchecked,
		nameFinders:     func() []uncheckedFile { return unchecked },
		checkImporters:  func(after *version) error { return after.recheckImporters(module) },
	}, nil
}

// findExposed lists the types that another package can name or get a value of.
func (v *version) findExposed() []types.Type {
	if v.types.Name() == "main" && !v.contents.hasExternalTests {
		return nil
	}
	var exposed []types.Type
	seen := map[types.Type]bool{}
	expose := func(t types.Type, owner types.Object) {
		field, isField := owner.(*types.Var)
		if !seen[t] && (owner == nil || owner.Exported() || isField && field.Embedded()) {
			seen[t] = true
			exposed = append(exposed, t)
		}
	}
	for _, object := range v.topLevel() {
		expose(object.Type(), object)
	}
	for i := 0; i < len(exposed); i++ {
		for part, owner := range partsOf(exposed[i]) {
			expose(part, owner)
		}
		// An importer chooses the type arguments, even those that no parameter or field shows.
		if generic, ok := exposed[i].(interface{ TypeParams() *types.TypeParamList }); ok {
			for parameter := range generic.TypeParams().TypeParams() {
				expose(parameter, nil)
			}
		}
		switch t := exposed[i].(type) {
		case *types.Alias:
			expose(t.Rhs(), nil)
		case *types.TypeParam:
			expose(t.Constraint(), nil)
		case *types.Named:
			if t.Obj().Pkg() != v.types {
				continue
			}
			for method := range t.Origin().Methods() {
				expose(method.Type(), method)
			}
			for part, owner := range partsOf(t.Origin().Underlying()) {
				expose(part, owner)
			}
		}
	}
	return exposed
}
