package refactor

import (
	"go/ast"
	"go/token"
	"go/types"
)

// A compilation is a set of files that have been type-checked together, in our package or an importer.
type compilation struct {
	fset  *token.FileSet
	files []*source
	types *types.Package
	info  *types.Info
}

// compile type-checks the files as the package that has this path, and records what info asks for.
func compile(config types.Config, path string, fset *token.FileSet, files []*source, info *types.Info) (*compilation, error) {
	checked, err := config.Check(path, fset, syntaxOf(files), info)
	return &compilation{fset, files, checked, info}, err
}

func newInfo() *types.Info {
	return &types.Info{
		Types:        map[ast.Expr]types.TypeAndValue{},
		Instances:    map[*ast.Ident]types.Instance{},
		Defs:         map[*ast.Ident]types.Object{},
		Uses:         map[*ast.Ident]types.Object{},
		Implicits:    map[ast.Node]types.Object{},
		Selections:   map[*ast.SelectorExpr]*types.Selection{},
		Scopes:       map[ast.Node]*types.Scope{},
		FileVersions: map[*ast.File]string{},
	}
}

func syntaxOf(files []*source) []*ast.File {
	var syntax []*ast.File
	for _, file := range files {
		syntax = append(syntax, file.syntax)
	}
	return syntax
}
