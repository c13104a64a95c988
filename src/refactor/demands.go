package refactor

import (
	"go/types"
	"slices"
)

// A demand has the methods that an interface asks for, by types.Id.
type demand map[string]sketch

// A sketch has a word for each of a signature's parameters and results. Identical signatures have
// the same words, even in two versions of a package.
type sketch []string

const (
	resultsFollow = "->"
	unknownType   = "?"
	unnamedType   = "..."
)

func (s sketch) mayBe(known sketch) bool {
	return slices.EqualFunc(s, known, func(word, other string) bool {
		return word == other || word == unknownType && other != resultsFollow
	})
}

// demandOf returns no methods for a type that isn't an interface.
func demandOf(t types.Type) demand {
	found := demand{}
	if iface, ok := t.Underlying().(*types.Interface); ok {
		for method := range iface.Methods() {
			found[method.Id()] = sketchOf(method.Signature())
		}
	}
	return found
}

func sketchOf(signature *types.Signature) sketch {
	words := func(list *types.Tuple) (found sketch) {
		for variable := range list.Variables() {
			found = append(found, wordFor(variable.Type()))
		}
		return found
	}
	return slices.Concat(words(signature.Params()), sketch{resultsFollow}, words(signature.Results()))
}

func wordFor(t types.Type) string {
	switch t := types.Unalias(t).(type) {
	case *types.Basic:
		return types.Typ[t.Kind()].Name() // byte is uint8.
	case *types.Named:
		return t.Obj().Name()
	case *types.TypeParam:
		return unknownType
	}
	return unnamedType
}
