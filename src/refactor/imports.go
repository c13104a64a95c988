package refactor

import (
	"fmt"
	"go/ast"
	"go/token"
	"go/types"
	"slices"
	"strconv"
	"strings"
)

// An imported is one import of a file that is being edited.
type imported struct {
	name, path string
	line       string // how it's written, without comments
	isNew      bool
	isUsed     bool
}

// Importing any other package may have an effect, such as registering a driver.
var inertPackages = []string{"encoding", "errors", "fmt", "io", "sort", "strconv", "strings", "time", "unsafe"}

// A file can only use each of these directives if it has the import.
var directiveNeeding = map[string]string{"embed": "//go:embed", "unsafe": "//go:linkname"}

func importLine(spec *ast.ImportSpec) string {
	if spec.Name != nil {
		return spec.Name.Name + " " + strconv.Quote(importPath(spec))
	}
	return strconv.Quote(importPath(spec))
}

func (c *compilation) newEditor(file *source) *editor {
	e := &editor{compilation: c, file: file, removed: map[ast.Node]bool{}}
	for _, spec := range file.syntax.Imports {
		name := c.info.PkgNameOf(spec).Name()
		e.imported = append(e.imported, &imported{
			name: name, path: importPath(spec), line: importLine(spec), isUsed: name == "_" || name == ".",
		})
	}
	return e
}

// nameFor returns what this file calls a package, and imports it if need be. It avoids the names
// that are hidden in the place where it's needed.
func (e *editor) nameFor(other *types.Package, wanted string, isHidden func(string) bool) string {
	for _, known := range e.imported {
		if known.path == other.Path() && known.name != "_" && known.name != "." && !isHidden(known.name) {
			known.isUsed = true
			return known.name
		}
	}
	isTaken := func(name string) bool {
		_, object := e.types.Scope().LookupParent(name, token.NoPos)
		return object != nil || isHidden(name) ||
			slices.ContainsFunc(e.imported, func(known *imported) bool { return known.name == name })
	}
	name := wanted
	for n := 2; isTaken(name); n++ {
		name = fmt.Sprint(wanted, n)
	}
	line := strconv.Quote(other.Path())
	if name != other.Name() {
		line = name + " " + line
	}
	e.imported = append(e.imported, &imported{name, other.Path(), line, true, true})
	return name
}

// spell writes a type for this file.
func (e *editor) spell(t types.Type, isHidden func(string) bool) string {
	return types.TypeString(t, func(other *types.Package) string {
		if other == e.types {
			return ""
		}
		return e.nameFor(other, other.Name(), isHidden)
	})
}

func nothingIsHidden(string) bool { return false }

// markRemainingUses notes the imports that are used by the code that stays in the file.
func (e *editor) markRemainingUses() {
	ast.Inspect(e.file.syntax, func(node ast.Node) bool {
		id, _ := node.(*ast.Ident)
		if name, ok := e.info.Uses[id].(*types.PkgName); ok {
			for _, known := range e.imported {
				known.isUsed = known.isUsed || known.name == name.Name()
			}
		}
		return !e.removed[node]
	})
}

// keepEffects adds a blank import in place of each unused one that has an effect of its own.
func (e *editor) keepEffects(editors map[*source]*editor) {
	for _, lost := range e.imported {
		stillImports := func(file *source) bool {
			if file.isTest() || file.isConstrained() {
				return false
			}
			if other := editors[file]; other != nil {
				return slices.ContainsFunc(other.imported, func(known *imported) bool {
					return known.isUsed && known.path == lost.path
				})
			}
			return file.imports(lost.path)
		}
		if lost.isUsed {
			continue
		}
		directive, enablesOne := directiveNeeding[lost.path]
		if enablesOne && strings.Contains(e.file.Source, directive) ||
			!slices.Contains(inertPackages, lost.path) && !slices.ContainsFunc(e.files, stillImports) {
			e.imported = append(e.imported, &imported{"_", lost.path, "_ " + strconv.Quote(lost.path), true, true})
		}
	}
}
