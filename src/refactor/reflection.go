package refactor

import (
	"go/ast"
	"go/types"
	"slices"
)

// These can put a value in an interface of any type, with no conversion to show for it.
var reflectiveFillers = []string{
	"reflect.Append", "reflect.MakeFunc", "reflect.Select",
	"(reflect.Value).Call", "(reflect.Value).CallSlice", "(reflect.Value).Convert", "(reflect.Value).Send",
	"(reflect.Value).Set", "(reflect.Value).SetIterKey", "(reflect.Value).SetIterValue",
	"(reflect.Value).SetMapIndex", "(reflect.Value).TrySend",
}

// gob's decoder does that with the types that are passed to these.
var gobRegistrars = []string{"encoding/gob.Register", "encoding/gob.RegisterName"}

// These hand back what reflection has found inside a value.
var reflectiveReaders = []string{"(reflect.Value).Interface", "reflect.TypeAssert"}

// These make *T from T.
var reflectivePointers = []string{"reflect.New", "reflect.NewAt", "reflect.PointerTo", "reflect.PtrTo", "(reflect.Value).Addr"}

// allowForReflection adds what the package's own use of reflection can do with the values that it
// has put in interfaces.
func (f *trafficFinder) allowForReflection() {
	if filler := f.firstUse(slices.Concat(reflectiveFillers, gobRegistrars)); filler != nil {
		f.found.assertions = append(f.found.assertions, flow{anyType, nil, filler.Pos()})
	}
	reader := f.firstUse(slices.Concat(reflectiveReaders, reflectiveFillers))
	if reader == nil {
		return
	}
	pointerMaker := f.firstUse(reflectivePointers)
	seen := map[types.Type]bool{}
	for _, conversion := range f.found.conversions {
		if seen[conversion.from] {
			continue
		}
		for part := range reachableTypes(conversion.from) {
			if !seen[part] && !types.IsInterface(part) && declarationOf(part) != nil {
				f.add(part, anyType, reader.Pos())
				if pointerMaker != nil {
					f.add(types.NewPointer(part), anyType, pointerMaker.Pos())
				}
			}
			seen[part] = true
		}
	}
}

// firstUse finds where the package first names one of these functions.
func (p *Package) firstUse(functions []string) *ast.Ident {
	var first *ast.Ident
	for id, object := range p.info.Uses {
		function, ok := object.(*types.Func)
		if ok && slices.Contains(functions, function.FullName()) && (first == nil || id.Pos() < first.Pos()) {
			first = id
		}
	}
	return first
}
