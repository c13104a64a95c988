package refactor

import (
	"go/ast"
	"go/parser"
	"go/token"
	"go/types"
	"slices"
)

// A demand has the methods that an interface asks for, by types.Id.
type demand map[string]sketch

// A sketch has a word for each of a signature's parameters and results. Identical signatures have
// the same words, even in two versions of a package.
type sketch []string

const (
	resultsFollow = "->"
	unknownType   = "?"
	unnamedType   = "..."
)

func (s sketch) mayBe(known sketch) bool {
	return slices.EqualFunc(s, known, func(word, other string) bool {
		return word == other || word == unknownType && other != resultsFollow
	})
}

// demandOf returns no methods for a type that isn't an interface.
func demandOf(t types.Type) demand {
	found := demand{}
	if iface, ok := t.Underlying().(*types.Interface); ok {
		for method := range iface.Methods() {
			found[method.Id()] = sketchOf(method.Signature())
		}
	}
	return found
}

func sketchOf(signature *types.Signature) sketch {
	words := func(list *types.Tuple) (found sketch) {
		for variable := range list.Variables() {
			found = append(found, wordFor(variable.Type()))
		}
		return found
	}
	return slices.Concat(words(signature.Params()), sketch{resultsFollow}, words(signature.Results()))
}

func wordFor(t types.Type) string {
	switch t := types.Unalias(t).(type) {
	case *types.Basic:
		return types.Typ[t.Kind()].Name() // byte is uint8.
	case *types.Named:
		return t.Obj().Name()
	case *types.TypeParam:
		return unknownType
	}
	return unnamedType
}

// An outsideDemand is an interface whose uses we can't see. Its finder says who may use it.
type outsideDemand struct {
	demand
	finder string
}

// An importer that we haven't read may hand a value to any of these packages, and panic needs no import.
const usualDemands = `package usual
type (
	_ interface{ Error() string }
	_ interface{ String() string }
	_ interface{ GoString() string }
	_ interface{ Format(fmt.State, rune) }
	_ interface{ Unwrap() errorOrErrors }
	_ interface{ Is(error) bool }
	_ interface{ As(any) bool }
	_ interface{ IsZero() bool }
	_ interface{ MarshalJSON() ([]byte, error) }
	_ interface{ MarshalText() ([]byte, error) }
	_ interface{ MarshalBinary() ([]byte, error) }
	_ interface{ GobEncode() ([]byte, error) }
	_ interface{ UnmarshalJSON([]byte) error }
	_ interface{ UnmarshalText([]byte) error }
	_ interface{ UnmarshalBinary([]byte) error }
	_ interface{ GobDecode([]byte) error }
	_ interface{ LogValue() slog.Value }
	_ interface{ Value() (driver.Value, error) }
	_ interface{ Scan(any) error }
)`

// demandsIn lists the interfaces that are written in a file that we don't type-check, each without
// those that it embeds. Their unexported methods are taken to be those of the package `owner`.
func demandsIn(file File, owner *types.Package) []outsideDemand {
	syntax, _ := parser.ParseFile(token.NewFileSet(), file.Name, file.Source, parser.SkipObjectResolution)
	var found []outsideDemand
	for node := range ast.Preorder(syntax) {
		if iface, ok := node.(*ast.InterfaceType); ok {
			methods := demand{}
			for _, field := range iface.Methods.List {
				if signature, ok := field.Type.(*ast.FuncType); ok && len(field.Names) > 0 {
					words := slices.Concat(writtenWords(signature.Params), sketch{resultsFollow}, writtenWords(signature.Results))
					methods[types.Id(owner, field.Names[0].Name)] = words
				}
			}
			found = append(found, outsideDemand{methods, file.Name})
		}
	}
	return found
}

func writtenWords(list *ast.FieldList) (found sketch) {
	if list == nil {
		return nil
	}
	for _, field := range list.List {
		word := unnamedType
		switch written := ast.Unparen(field.Type).(type) {
		case *ast.Ident:
			word = unknownType // It may be an alias.
			if name, ok := types.Universe.Lookup(written.Name).(*types.TypeName); ok {
				word = wordFor(name.Type())
			}
		case *ast.SelectorExpr, *ast.IndexExpr, *ast.IndexListExpr:
			word = unknownType
		}
		found = append(found, slices.Repeat(sketch{word}, max(len(field.Names), 1))...)
	}
	return found
}

// findImportedDemands reads imports' source, since export data leaves out what's inside their functions.
func findImportedDemands(files []File) []outsideDemand {
	var found []outsideDemand
	for _, file := range files {
		found = append(found, demandsIn(file, nil)...)
	}
	return found
}

// outsideDemands lists the interfaces that code we don't type-check could look for.
func (p *Package) outsideDemands(unchecked []uncheckedFile) []outsideDemand {
	found := slices.Concat(demandsIn(File{"the standard library", usualDemands}, nil), p.importedDemands)
	for _, u := range p.program.units {
		if !p.program.isSurveyed(u.types) { // A test imports it, and it had to be compiled from its source.
			for _, file := range u.files {
				found = append(found, demandsIn(file.File, nil)...)
			}
		}
	}
	for _, file := range unchecked {
		found = append(found, demandsIn(file.File, p.types)...)
		for _, t := range file.reaches {
			if types.IsInterface(t) {
				found = append(found, outsideDemand{demandOf(t), file.Name})
			}
		}
	}
	return found
}
