package refactor

import (
	"fmt"
	"go/ast"
	"go/token"
	"go/types"
	"slices"
)

// A compilation is a set of files that have been type-checked together, in our package or an importer.
type compilation struct {
	fset  *token.FileSet
	files []*source
	types *types.Package
	info  *types.Info
}

// compile type-checks the files as the package that has this path, and records what info asks for.
func compile(config types.Config, path string, fset *token.FileSet, files []*source, info *types.Info) (*compilation, error) {
	checked, err := config.Check(path, fset, syntaxOf(files), info)
	return &compilation{fset, files, checked, info}, err
}

func newInfo() *types.Info {
	return &types.Info{
		Types:        map[ast.Expr]types.TypeAndValue{},
		Instances:    map[*ast.Ident]types.Instance{},
		Defs:         map[*ast.Ident]types.Object{},
		Uses:         map[*ast.Ident]types.Object{},
		Implicits:    map[ast.Node]types.Object{},
		Selections:   map[*ast.SelectorExpr]*types.Selection{},
		Scopes:       map[ast.Node]*types.Scope{},
		FileVersions: map[*ast.File]string{},
	}
}

func syntaxOf(files []*source) []*ast.File {
	var syntax []*ast.File
	for _, file := range files {
		syntax = append(syntax, file.syntax)
	}
	return syntax
}

func (c *compilation) fileAt(pos token.Pos) *source {
	return c.files[slices.IndexFunc(c.files, func(file *source) bool {
		return file.syntax.FileStart <= pos && pos <= file.syntax.FileEnd
	})]
}

func (c *compilation) declAt(pos token.Pos) ast.Decl {
	decls := c.fileAt(pos).syntax.Decls
	return decls[slices.IndexFunc(decls, func(decl ast.Decl) bool { return pos < decl.End() })]
}

func (c *compilation) typeSpec(name *types.TypeName) *ast.TypeSpec {
	for node := range ast.Preorder(c.declAt(name.Pos())) {
		if spec, ok := node.(*ast.TypeSpec); ok && spec.Name.Pos() == name.Pos() {
			return spec
		}
	}
	panic("no declaration of " + name.Name())
}

func (c *compilation) receiverOf(decl ast.Decl) *types.TypeName {
	if method, ok := decl.(*ast.FuncDecl); ok && method.Recv != nil {
		return declarationOf(c.info.TypeOf(method.Recv.List[0].Type))
	}
	return nil
}

// enclosingFunction returns the innermost function or literal among a node's ancestors.
func (c *compilation) enclosingFunction(stack []ast.Node) (*ast.BlockStmt, *types.Signature) {
	for _, node := range slices.Backward(stack) {
		switch node := node.(type) {
		case *ast.FuncLit:
			return node.Body, c.info.TypeOf(node).(*types.Signature)
		case *ast.FuncDecl:
			return node.Body, c.info.Defs[node.Name].Type().(*types.Signature)
		}
	}
	panic("a statement is outside every function")
}

// topLevel returns the package's own objects, in the order of their declarations.
func (c *compilation) topLevel() []types.Object {
	var objects []types.Object
	for _, name := range c.types.Scope().Names() {
		objects = append(objects, c.types.Scope().Lookup(name))
	}
	slices.SortFunc(objects, func(a, b types.Object) int { return int(a.Pos() - b.Pos()) })
	return objects
}

func (c *compilation) isTopLevel(object types.Object) bool { return object.Parent() == c.types.Scope() }

// isLocal reports whether object is declared inside one of this package's functions.
func (c *compilation) isLocal(object types.Object) bool {
	if _, isImport := object.(*types.PkgName); object == nil || isImport {
		return false
	}
	return object.Pkg() == c.types && object.Parent() != nil && !c.isTopLevel(object)
}

func (c *compilation) finding(reason, subject string, pos token.Pos) Finding {
	return Finding{Reason: reason, Subject: subject, At: c.at(pos)}
}

func (c *compilation) at(pos token.Pos) string {
	position := c.fset.PositionFor(pos, false)
	return fmt.Sprintf("%s:%d", position.Filename, position.Line)
}

// show writes a type for a person to read.
func (c *compilation) show(t types.Type) string {
	return types.TypeString(t, func(other *types.Package) string {
		if isOwn(other) {
			return ""
		}
		return other.Name()
	})
}
