package refactor

import (
	"go/types"
	"iter"
	"slices"
)

// partsOf yields the types that are written directly inside t. For a field or a method it yields
// that object too, and otherwise nil.
func partsOf(t types.Type) iter.Seq2[types.Type, types.Object] {
	return func(yield func(types.Type, types.Object) bool) {
		going := true
		part := func(t types.Type, owner types.Object) { going = going && yield(t, owner) }
		switch t := t.(type) {
		case *types.Map:
			part(t.Key(), nil)
			part(t.Elem(), nil)
		case interface{ Elem() types.Type }:
			part(t.Elem(), nil)
		case interface{ TypeArgs() *types.TypeList }:
			for argument := range t.TypeArgs().Types() {
				part(argument, nil)
			}
		case *types.Signature:
			part(t.Params(), nil)
			part(t.Results(), nil)
		case *types.Tuple:
			for variable := range t.Variables() {
				part(variable.Type(), nil)
			}
		case *types.Struct:
			for field := range t.Fields() {
				part(field.Type(), field)
			}
		case *types.Interface:
			for method := range t.ExplicitMethods() {
				part(method.Type(), method)
			}
			for embedded := range t.EmbeddedTypes() {
				part(embedded, nil)
			}
		case *types.Union:
			for term := range t.Terms() {
				part(term.Type(), nil)
			}
		}
	}
}

// reachableTypes yields these types and all that they're made of, once each, looking through their names.
func reachableTypes(roots ...types.Type) iter.Seq[types.Type] {
	return func(yield func(types.Type) bool) {
		seen := map[types.Type]bool{}
		for queue := slices.Clone(roots); len(queue) > 0; queue = queue[1:] {
			next := queue[0]
			if seen[next] {
				continue
			}
			seen[next] = true
			if !yield(next) {
				return
			}
			queue = append(queue, types.Unalias(next), next.Underlying())
			for part := range partsOf(next) {
				queue = append(queue, part)
			}
		}
	}
}

// selectorsOf lists the fields and methods of t, which may be nil, and of all that it embeds. That
// includes any that are hidden or ambiguous.
func selectorsOf(t types.Type) []types.Object {
	var found []types.Object
	seen := map[*types.Named]bool{}
	var search func(types.Type)
	search = func(t types.Type) {
		switch t := types.Unalias(t).(type) {
		case *types.Pointer:
			search(t.Elem())
		case *types.Named:
			if seen[t.Origin()] {
				return
			}
			seen[t.Origin()] = true
			for method := range t.Methods() {
				found = append(found, method)
			}
			search(t.Underlying())
		case *types.Interface:
			for method := range t.Methods() {
				found = append(found, method)
			}
		case *types.Struct:
			for field := range t.Fields() {
				if found = append(found, field); field.Embedded() {
					search(field.Type())
				}
			}
		}
	}
	search(t)
	return found
}

// declarationOf returns the name of the type T, given T or *T. It returns nil for any other type.
func declarationOf(t types.Type) *types.TypeName {
	if pointer, ok := types.Unalias(t).(*types.Pointer); ok {
		t = pointer.Elem()
	}
	if named, ok := types.Unalias(t).(*types.Named); ok {
		return named.Obj()
	}
	return nil
}

// counterpart returns T or *T as another version of the package declares it, or nil if it doesn't.
func counterpart(version *types.Package, t types.Type) types.Type {
	name := version.Scope().Lookup(declarationOf(t).Name())
	if name == nil {
		return nil
	}
	if _, ok := types.Unalias(t).(*types.Pointer); ok {
		return types.NewPointer(name.Type())
	}
	return name.Type()
}
