package refactor

import (
	"go/ast"
	"go/types"
	"slices"
)

// These can put a value in an interface of any type, with no conversion to show for it.
var reflectiveFillers = []string{
	"reflect.Append", "reflect.MakeFunc", "reflect.Select",
	"(reflect.Value).Call", "(reflect.Value).CallSlice", "(reflect.Value).Convert", "(reflect.Value).Send",
	"(reflect.Value).Set", "(reflect.Value).SetIterKey", "(reflect.Value).SetIterValue",
	"(reflect.Value).SetMapIndex", "(reflect.Value).TrySend",
}

// gob's decoder does that with the types that are passed to these.
var gobRegistrars = []string{"encoding/gob.Register", "encoding/gob.RegisterName"}

// These hand back what reflection has found inside a value.
var reflectiveReaders = []string{"(reflect.Value).Interface", "reflect.TypeAssert"}

// These make *T from T.
var reflectivePointers = []string{"reflect.New", "reflect.NewAt", "reflect.PointerTo", "reflect.PtrTo", "(reflect.Value).Addr"}

// These can find an exported method that no interface in the source asks for.
var methodFinders = []string{
	"(reflect.Type).Method", "(reflect.Type).MethodByName", "(reflect.Type).Methods", "(reflect.Type).NumMethod",
	"(reflect.Value).Method", "(reflect.Value).MethodByName", "(reflect.Value).Methods", "(reflect.Value).NumMethod",
	"(reflect.Type).AssignableTo", "(reflect.Type).Implements",
	"(*text/template.Template).Execute", "(*text/template.Template).ExecuteTemplate",
	"(*html/template.Template).Execute", "(*html/template.Template).ExecuteTemplate",
	"net/rpc.Register", "net/rpc.RegisterName", "(*net/rpc.Server).Register", "(*net/rpc.Server).RegisterName",
}

// allowForReflection adds what the use of reflection in any of the packages can do with the values
// that any of them has put in interfaces.
func (f *trafficFinder) allowForReflection(packages []*compilation) {
	if filler := firstUse(packages, slices.Concat(reflectiveFillers, gobRegistrars)); filler != nil {
		f.found.assertions = append(f.found.assertions, flow{anyType, nil, filler.Pos()})
	}
	reader := firstUse(packages, slices.Concat(reflectiveReaders, reflectiveFillers))
	if reader == nil {
		return
	}
	pointerMaker := firstUse(packages, reflectivePointers)
	seen := map[types.Type]bool{}
	for _, conversion := range f.found.conversions {
		if seen[conversion.from] {
			continue
		}
		for part := range reachableTypes(conversion.from) {
			if !seen[part] && !types.IsInterface(part) && declarationOf(part) != nil {
				f.add(part, anyType, reader.Pos())
				if pointerMaker != nil {
					f.add(types.NewPointer(part), anyType, pointerMaker.Pos())
				}
			}
			seen[part] = true
		}
	}
}

// firstUse finds where the packages first name one of these functions.
func firstUse(packages []*compilation, functions []string) *ast.Ident {
	var first *ast.Ident
	for i := 0; i < len(packages) && first == nil; i++ {
		for id, object := range packages[i].info.Uses {
			function, ok := object.(*types.Func)
			if ok && slices.Contains(functions, function.FullName()) && (first == nil || id.Pos() < first.Pos()) {
				first = id
			}
		}
	}
	return first
}
